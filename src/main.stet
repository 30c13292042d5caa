// The `tortoise` command. Only this module changes any file.
import cli
import cores
import io
import time { Date }
import ./catalog { Catalog, Label, Name, NewName, Patterns }
import ./catalog_file { decode_catalog, decode_existing, find_animal, read_catalog }
import ./hamming
import ./history
import ./identifying { is_ranking_for, rank_picture }
import ./invent
import ./latest { Herd }
import ./pattern { Pattern }
import ./picture_file { read_pattern, read_patterns }
import ./recording
import ./report
import ./trouble { Trouble, exit_trouble }

// Tells whether a tortoise has been seen before, from a picture of its shell.
type Command =
  | identify(catalog: cli.File, picture: cli.File, Identify)  // print the likeliest known animals
  | add(catalog: cli.File, pictures: Pictures, Add)           // add a new animal for each picture
  // save another sighting of a known animal
  | record(catalog: cli.File, name: Text, picture: cli.File, Record)
  // give some sightings to another animal
  | move(catalog: cli.File, name: Text, numbers: Numbers, Move)
  | list(catalog: cli.File)              // print the known animals' names
  | history(catalog: cli.File, History)  // print the sightings, for a spreadsheet
  | invent(folder: cli.File, Invent)     // save pictures of invented shells in a folder

type Pictures = List<cli.File> where it.size > 0
type Numbers = List<Int> where it.size > 0

data Identify {
  top: Positive = 5,  // the most animals to print
}

data Add {
  name: NewName?,  // the animal's name, in place of its picture's file name
  // the day of the sightings, as YYYY-MM-DD. An animal is matched by its five latest, and an
  // undated sighting is earlier than any dated one
  date: Date?,
}

data Record {
  // the day of the sighting, as YYYY-MM-DD. An animal is matched by its five latest, and an
  // undated sighting is earlier than any dated one
  date: Date?,
  anyway: Bool,  // save it even if it doesn't look close to that animal
}

data Move {
  new: Bool,  // give them to a new animal
}

data History {
  name: Text?,  // print just this animal's
}

data Invent {
  animals: Positive = 10,  // how many animals to picture
  first: Positive = 1,     // the number of the first one
  sighting: Positive = 1,  // another number shows the same animals on another day
} where Int(first) + animals - 1 <= u32.max_value(), "the last animal's number is too large"

type Positive = u32 where it >= 1

Command is cli.Cli

const exit_none_close: u8 = 1

// Whether all that has been printed is the report on a picture's ranking, and `is_any_close` is
// what that says.
spec fn has_identified(file: cli.File, shell: cli.File, top: Size, is_any_close: Bool) -> Bool {
  any report.text(ranked) returned text {
    io.printed() == text.bytes + ['\n']
      and is_any_close == (ranked.close > 0)
      and is_any_close != text.starts_with("No known animal looks close")
      and is_ranking_for(ranked, file, shell, top)
  }
}

// Prints the likeliest animals, and returns whether any looks close.
fn identify(file: cli.File, shell: cli.File, options: Identify) -> Bool {
  claim if succeeds {
    has_identified(file, shell, options.top, result)
  } else {
    Console.print never called
  }

  ranked = rank_picture(file, shell, options.top)
  Console.print(report.text(ranked))
  ranked.close > 0
}

fn without_folder(path: Str) -> Str { path.cut_last('/').1 else path }

// Returns the file's name, without its folder or its extension.
fn name_after(file: cli.File) -> NewName {
  path = file.text()
  (stem, _) = without_folder(path).cut_last('.')
  NewName.of(stem) else fail Trouble { file: path, message: "its name won't do, so give a --name" }
}

fn label_for(shell: cli.File, name: Name, date: Date?) -> Label {
  Label { name, date, picture: catalog.file_name(without_folder(shell.text())) }
}

fn name_is_taken(file: cli.File, name: Str) -> Trouble {
  Trouble { file: file.text(), message: "the name {name} is taken, so nothing was added" }
}

// Returns a saved catalog with some animals added, and how many it then has.
fn with_added(
  file: cli.File,
  saved: [u8]?,
  labels: [Label],
  patterns: Patterns,
) -> (List<u8>, Size) {
  require labels.size == patterns.ends.size
  spec had = if saved is some(contents) { catalog.sightings_in(contents) } else { some([]) }

  // Those that were there stay as they were, and a damaged catalog isn't written over.
  claim if succeeds {
    had is some(sightings)
      and catalog.sightings_in(result.0) == sightings + catalog.labeled(labels, patterns)
      and result.1 == catalog.animals_of(sightings).size + labels.size
      and catalog.are_free(labels, sightings)
  }

  var known = if saved is some(contents) { decode_catalog(file, contents) } else { Catalog() }
  known.check_free(labels) catch taken { fail name_is_taken(file, taken.name) }
  total = known.animals().size + labels.size
  spec before = known.sightings()
  for i, label in labels {
    invariant known.sightings() == before + catalog.labeled(labels, patterns)[..i]

    known.add(label, patterns.get(i))
  }

  (known.encode(), total)
}

fn add_to_saved(file: cli.File, labels: [Label], patterns: Patterns) -> Size {
  require labels.size == patterns.ends.size
  claim before io.update(path, _, _, _) { path == file.path() }
  claim if succeeds { io.update returned _ }

  var total: Size = 0
  io.update(file.path(), saved => {
    claim if succeeds and saved is some(contents) {
      catalog.sightings_in(contents) is some(sightings)
        and catalog.sightings_in(result) == sightings + catalog.labeled(labels, patterns)
        and catalog.are_free(labels, sightings)
    }

    claim if succeeds and saved is none {
      catalog.sightings_in(result) == catalog.labeled(labels, patterns)
        and catalog.are_free(labels, [])
    }

    (updated, count) = with_added(file, saved, labels, patterns)
    total = count
    updated
  })

  total
}

// Adds all of the animals or none, and starts the catalog if there's no such file. Returns how many
// it then has.
fn save_animals(file: cli.File, labels: [Label], take patterns: Patterns) -> Size {
  require labels.size == patterns.ends.size
  spec wanted = catalog.labeled(labels, old patterns)
  claim never uses files except [files.read, add_to_saved, io.save_new]
  claim before io.save_new(path, contents) {
    path == file.path()
      and catalog.sightings_in(contents) == wanted
      and catalog.are_free(labels, [])
  }

  claim before add_to_saved(to, new_labels, new_patterns) {
    to == file and catalog.labeled(new_labels, new_patterns) == wanted
  }

  claim if succeeds { io.save_new returned _ or add_to_saved returned _ }

  if io.exists(file.path()) { return add_to_saved(file, labels, patterns) }

  Catalog().check_free(labels) catch taken { fail name_is_taken(file, taken.name) }

  // A new catalog is made in the patterns' own memory, which an update would have to copy.
  contents = Catalog.of(labels, patterns).encode()
  io.save_new(file.path(), contents) catch io.Error { reason: :exists, .. } {
    // A colleague has just started it.
    return add_to_saved(file, labels, decode_catalog(file, contents).patterns)
  }

  labels.size
}

fn add_animals(file: cli.File, pictures: Pictures, options: Add) {
  // Each picture's pattern goes in under that picture's name, and that's only said once it's saved.
  claim before save_animals(to, labels, patterns) {
    to == file
      and (any read_patterns(from) returned made { from == pictures and identical(made, patterns) })
      and labels.size == pictures.size
      and every i, shell in pictures {
        labels[i] == label_for(shell, options.name else name_after(shell), options.date)
      }
  }

  claim before Console.print(_) { save_animals returned _ }
  claim if succeeds { save_animals returned _ }
  claim never uses files except [files.read, save_animals]

  if options.name is not none and pictures.size > 1 {
    fail cli.invalid("tortoise", "--name is for one picture at a time")
  }

  labels =
    pictures.map(shell => label_for(shell, options.name else name_after(shell), options.date))
  total = save_animals(file, labels, read_patterns(pictures))
  Console.print(
    "Added {labels.size.with_noun("animal", "animals")}. The catalog has {total.with_commas()}."
  )
}

// Whether both files are undamaged catalogs, and the second has the first's sightings unchanged and
// then this one, which the rules allow.
spec fn is_recorded(
  saved: [u8]?,
  updated: [u8],
  asked: Str,
  seen: Pattern,
  options: Record,
) -> Bool {
  saved is some(contents)
    and catalog.sightings_in(contents) is some(was)
    and catalog.sightings_in(updated) is some(now)
    and now.last() is some(last)
    and now == was + [last]
    and last.descriptors == hamming.joined(seen)
    and last.date == options.date
    and catalog.means(asked, last.name, was)
    and recording.is_allowed(was, last.name, seen, options.anyway)
}

fn not_latest_warning(label: Label, number: Size) -> Text {
  why = if label.date is none {
    "an undated sighting is earlier than any dated one"
  } else {
    "at least five have later dates"
  }

  "tortoise: new pictures won't be matched against sighting {number}, "
    + "which isn't among {label.name}'s five latest, since {why}"
}

// Returns a saved catalog with another sighting, and what to say and to warn of once that has been
// saved.
fn with_recorded(
  file: cli.File,
  saved: [u8]?,
  asked: Str,
  shell: cli.File,
  seen: Pattern,
  options: Record,
) -> (List<u8>, Text, Text?) {
  claim if succeeds { is_recorded(saved, result.0, asked, seen, options) }
  claim if succeeds {
    catalog.sightings_in(result.0) is some(now)
      and (result.2 is none) == latest.is_among_latest(now, now.size - 1)
  }

  var known = decode_existing(file, saved)
  name = find_animal(file, known, asked)
  recording.check(known, name, seen, options.anyway) catch refusal {
    message = match refusal {
      :already(number) => "it's already in the catalog, as sighting {number}"
      :far => "it looks far from {name}, so check the name, or give --anyway"
    }

    fail Trouble { file: shell.text(), message }
  }

  label = label_for(shell, name, options.date)
  known.add(label, hamming.end_to_end(seen))
  number = known.labels.size
  is_latest = Herd.of_catalog(known).is_latest[number - 1]
  warning = if is_latest { none } else { some(not_latest_warning(label, number)) }
  (known.encode(), "Recorded {name} as sighting {number}.", warning)
}

// The catalog is checked inside the update, so that no colleague can change it in between.
fn record_sighting(file: cli.File, asked: Str, shell: cli.File, options: Record) {
  claim before io.update(path, _, _, _) { path == file.path() and read_pattern(shell) returned _ }
  claim before Console.print(_) { io.update returned _ }
  claim before io.print_error(_) { io.update returned _ }
  claim if succeeds { io.update returned _ }

  seen = read_pattern(shell)
  var news = "", warning: Text? = none
  io.update(file.path(), saved => {
    claim if succeeds { is_recorded(saved, result, asked, seen, options) }

    (updated, done, caveat) = with_recorded(file, saved, asked, shell, seen, options)
    news = done
    warning = caveat
    updated
  })

  Console.print(news)
  if warning is some(line) { io.print_error(line) }
}

// Checks a name as `add` would.
fn new_animal(file: cli.File, known: Catalog, asked: Str) -> Name {
  name = NewName.of(asked)
    else fail cli.invalid("tortoise", "a new name has to be printable, with no space at either end")
  known.check_free([Label { name }]) catch _ {
    fail Trouble { file: file.text(), message: "the name {name} is taken, so nothing was moved" }
  }

  name
}

// Whether both files are undamaged catalogs, and differ by just this move, which the rules allow.
spec fn is_moved(saved: [u8]?, updated: [u8], asked: Str, numbers: [Int], options: Move) -> Bool {
  saved is some(contents)
    and catalog.sightings_in(contents) is some(was)
    and catalog.sightings_in(updated) is some(now)
    and catalog.are_kept(was, now)
    and any name: Name {
      now == catalog.moved(name, numbers, was)
        and catalog.can_move(name, numbers, was)
        and if options.new {
          name == asked and catalog.are_free([Label { name }], was)
        } else {
          catalog.means(asked, name, was)
        }
    }
}

// Returns a saved catalog with some sightings moved, and what to say once that has been saved.
fn with_moved(
  file: cli.File,
  saved: [u8]?,
  asked: Str,
  numbers: [Int],
  options: Move,
) -> (List<u8>, Text) {
  claim if succeeds { is_moved(saved, result.0, asked, numbers, options) }

  var known = decode_existing(file, saved)
  name = if options.new { new_animal(file, known, asked) } else { find_animal(file, known, asked) }
  known.move(name, numbers) catch bad {
    message = match bad {
      :unknown(number) => "there's no sighting {number}"
      :twice(number) => "sighting {number} was given twice"
      :already(number) => "sighting {number} already belongs to {name}"
    }

    fail Trouble { file: file.text(), message: "{message}, so nothing was moved" }
  }

  moved = numbers.size.with_noun("sighting")
  news = "Moved {moved} to {name}. The catalog has {known.animals().size.with_noun("animal")}."
  (known.encode(), news)
}

fn move_sightings(file: cli.File, asked: Str, numbers: [Int], options: Move) {
  claim before io.update(path, _, _, _) { path == file.path() }
  claim before Console.print(_) { io.update returned _ }
  claim if succeeds { io.update returned _ }

  var news = ""
  io.update(file.path(), saved => {
    claim if succeeds { is_moved(saved, result, asked, numbers, options) }

    (updated, done) = with_moved(file, saved, asked, numbers, options)
    news = done
    updated
  })

  Console.print(news)
}

fn list_animals(file: cli.File) {
  for name in read_catalog(file).animals().sorted() { Console.print(name) }
}

fn print_history(file: cli.File, options: History) {
  known = read_catalog(file)
  only = options.name.map(name => find_animal(file, known, name))
  Console.print(history.text(known.labels, only))
}

// Never replaces a file, since the folder may hold real pictures.
fn save_invented(folder: Path, options: Invent) {
  io.make_folders(folder)
  animals = List.filled_by(options.animals, offset => u32(offset + options.first))
  _ = cores.map(animals, animal => {
    file = invent.photograph(animal, options.sighting).encode()
    io.save_new("{folder}/shell-{animal.zero_pad(4)}.pgm", file)
  })

  Console.print("Saved {animals.size.with_noun("picture", "pictures")}.")
}

fn run(command: Command) -> u8 {
  // Only `add`, `record` and `move` can change a file, and `invent` only makes new ones.
  claim never uses files except [files.read, io.update, io.make_folders, io.save_new]
  claim if command is not :add(_, _, _) | :record(_, _, _, _) | :move(_, _, _, _) {
    io.update never called
  }

  claim if command is not :invent(_, _) { io.make_folders never called }
  claim if command is not :add(_, _, _) | :invent(_, _) { io.save_new never called }

  claim never uses io.update except [add_to_saved, record_sighting, move_sightings]

  // `identify` exits with 0 if an animal looks close, and 1 if none does.
  claim if succeeds and command is :identify(file, shell, options) {
    result <= 1 and has_identified(file, shell, options.top, result == 0)
  }

  // `add` only exits with 0 once it has added the pictures that it was given.
  claim if succeeds and command is :add(file, pictures, options) {
    add_animals(file, pictures, options) returned _
  }

  claim if succeeds and command is :record(file, name, shell, options) {
    record_sighting(file, name, shell, options) returned _
  }

  claim if succeeds and command is :move(file, name, numbers, options) {
    move_sightings(file, name, numbers, options) returned _
  }

  claim if succeeds and command is not :identify(_, _, _) { result == 0 }

  match command {
    :identify(file, shell, options) => if not identify(file, shell, options) {
      return exit_none_close
    }
    :add(file, pictures, options) => add_animals(file, pictures, options)
    :record(file, name, shell, options) => record_sighting(file, name, shell, options)
    :move(file, name, numbers, options) => move_sightings(file, name, numbers, options)
    :list(file) => list_animals(file)
    :history(file, options) => print_history(file, options)
    :invent(folder, options) => save_invented(folder.path(), options)
  }

  0
}

fn main() -> u8 {
  claim after cli.read<Command>(_) returned asked { run(asked) called }
  claim cli.read called
  claim every run(_) returned code { result == code }
  claim if run failed _ { result == 2 }

  command = cli.read<Command>("tortoise") catch e { return cli.report(e) }
  run(command) catch e { io.report(exit_trouble, "tortoise: {e}") }
}
