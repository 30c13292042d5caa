// The rules for `move`. They give a catalog's new file, which main saves.
import cli
import system
import ./catalog { Catalog }
import ./catalog_file { decode_existing, find_animal }
import ./layout
import ./naming { Name, NewName, name_rule }
import ./trouble { Trouble }

// Checks a name as `add` would.
fn new_animal(file: cli.File, known: Catalog, asked: Str) -> Name {
  name = NewName.of(asked)
    else fail cli.invalid("tortoise", "a new name {system.unquoted_line(name_rule)}")
  known.check_free([name[..]]) catch _ {
    fail Trouble { file: file.text(), message: "the name {name} is taken, so nothing was moved" }
  }

  name
}

// Whether both files are undamaged catalogs, and differ by just this move, which the rules allow.
pub spec fn is_moved(
  saved: [u8]?,
  updated: [u8],
  asked: Str,
  numbers: [Int],
  is_new: Bool,
) -> Bool {
  saved is some(contents)
    and layout.sightings_in(contents) is some(was)
    and layout.sightings_in(updated) is some(now)
    and catalog.are_kept(was, now)
    and any name: Name {
      now == catalog.moved(name, numbers, was)
        and catalog.can_move(name, numbers, was)
        and if is_new {
          name == asked and catalog.are_free([name[..]], was)
        } else {
          catalog.means(asked, name, was)
        }
    }
}

// A catalog's new file, and what to say once that has been saved.
pub data Moved { contents: List<u8>, news: Text }

// Gives some of a saved catalog's sightings to the animal that `asked` means, or to a new one.
pub fn with_moved(file: cli.File, saved: [u8]?, asked: Str, numbers: [Int], is_new: Bool) -> Moved {
  claim if succeeds { is_moved(saved, result.contents, asked, numbers, is_new) }

  var known = decode_existing(file, saved)
  name = if is_new { new_animal(file, known, asked) } else { find_animal(file, known, asked) }
  known.move(name, numbers) catch bad {
    message = match bad {
      :unknown(number) => "there's no sighting {number}"
      :twice(number) => "sighting {number} was given twice"
      :already(number) => "sighting {number} already belongs to {name}"
    }

    fail Trouble { file: file.text(), message: "{message}, so nothing was moved" }
  }

  moved = numbers.size.with_noun("sighting")
  news = "Moved {moved} to {name}. The catalog has {known.animals().size.with_noun("animal")}."
  Moved { contents: layout.encode(known), news }
}
