import system

test "a file name has a ? for each control character, and each byte that isn't UTF-8" {
  expect file_name("a\tb\r\n\u{1b}\u{1f} \u{7f}\u{85}\u{9f}\u{a0}é.pgm") == "a?b???? ???\u{a0}é.pgm"
  expect file_name(system.decode_file_name(['a', 0x80, 0xff])) == "a??"
}

test "a name has to show up on a line of its own" {
  expect Name.of(each("", " ", "Ada ", " Ada", "A\nda", "A\tda", "\u{1b}[2J")) is none
}

// The characters that have a property, by Unicode's own tables.
fn having(property: Str) -> Set<Char> {
  ranges = unicode.property_ranges(property) else panic("Unicode has that property")
  var all = Set<Char>()
  for i in 0..ranges.size by 2 {
    for code in ranges[i]..=ranges[i + 1] { all.add(Char.of(u32(code)) else panic("it's a Char")) }
  }

  all
}

fn expect_new_name(name: Str, is_allowed: Bool) {
  if is_allowed { expect NewName.of(name) == name } else { expect NewName.of(name) is none }
}

test "any character that shows may be at a new name's ends, and no other" {
  set_time_limit(120s)
  selectors = having("Variation_Selector")
  var blanks = having("White_Space").union(having("Default_Ignorable_Code_Point"))
  blanks.add('\u{2800}')
  for code in 0..=0x10_ffff {
    c = Char.of(u32(code)) else continue
    is_printable = not c.is_unsafe_to_print()
    shows = is_printable and not blanks.has(c)
    expect_new_name("{c}a", shows)
    expect_new_name("a{c}", shows or selectors.has(c))
    if shows and code > 255 { continue }

    // Selectors at the end don't cover for a blank, and a saved name is only held to the old rule.
    expect_new_name("{c}", shows)
    expect_new_name("a {c}\u{fe0f}\u{e0100}", shows)
    expect_new_name("a{c}\u{fe0f}\u{e0100}", shows or selectors.has(c))
    expect_new_name("{c}\u{301}a", shows)
    expect_new_name("a{c}a", is_printable)
    expect is_name("{c}") == (is_printable and c != ' ')
  }
}
