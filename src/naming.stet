// The rules for an animal's name, and for the file name that's saved with a sighting.
import unicode

// What a catalog may hold.
pub type Name = Text where is_name(it)

pub fn is_name(text: Str) -> Bool {
  not text.is_empty()
    and text.trim() == text
    and not text.char_list().any(c => c.is_unsafe_to_print())
}

// What an animal may be named today. A file is only held to `Name`, since earlier releases let
// through the blanks that aren't ASCII, and invisible marks.
pub type NewName = Text where is_new_name(it), "has to be printable, with no space at either end"

// NewName's message, for `move --new`. A `where` can't take its message from a constant.
pub const name_rule = "has to be printable, with no space at either end"

fn is_new_name(text: Str) -> Bool {
  chars = text.char_list()
  last = chars.last_where(c => not is_variation_selector(c)) else return false
  is_name(text) and is_visible(chars[0]) and is_visible(last)
}

// One of these only picks how the character before it is drawn, as in a red heart.
fn is_variation_selector(c: Char) -> Bool {
  c is '\u{180b}'..='\u{180d}' | '\u{180f}' | '\u{fe00}'..='\u{fe0f}' | '\u{e0100}'..='\u{e01ef}'
}

const blank_braille = '\u{2800}'

fn is_visible(c: Char) -> Bool {
  not c.is_space() and not unicode.is_default_ignorable(c) and c != blank_braille
}

// Two names read the same if they have the same reading.
pub fn reading(name: Str) -> Text {
  var shown = ""
  for c in name.chars {
    if not unicode.is_default_ignorable(c) {
      shown.push_char(if c.is_space() { ' ' } else { c })
    }
  }

  unicode.nfc(shown)
}

// A picture's file name as it's saved, which can't break a line or a field that it's printed in.
pub type FileName = Text where is_file_name(it)

pub fn is_file_name(text: Str) -> Bool { not text.chars.any(is_control) }

fn is_control(c: Char) -> Bool { c is '\u{0}'..='\u{1f}' | '\u{7f}'..='\u{9f}' }

// An argument has one of these in place of each byte that isn't UTF-8.
fn is_stray_byte(c: Char) -> Bool { c is '\u{10fe80}'..='\u{10feff}' }

pub fn file_name(given: Str) -> FileName {
  var shown = ""
  for c in given.chars {
    shown.push_char(if is_control(c) or is_stray_byte(c) { '?' } else { c })
  }

  shown
}
