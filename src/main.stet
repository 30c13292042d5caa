// The `tortoise` command. Only this module changes any file.
import cli
import cores
import io
import time { Date }
import ./adding
import ./catalog { Label, Patterns }
import ./catalog_file { decode_catalog, find_animal, read_catalog }
import ./history
import ./identifying { is_ranking_for, rank_picture }
import ./invent
import ./labeling { label_for, name_after }
import ./layout
import ./moving
import ./naming { NewName }
import ./picture_file { read_pattern, read_patterns }
import ./recording
import ./report
import ./trouble { exit_trouble }

// Tells whether a tortoise has been seen before, from a picture of its shell.
type Command =
  | identify(catalog: cli.File, picture: cli.File, Identify)  // print the likeliest known animals
  | add(catalog: cli.File, pictures: Pictures, Add)           // add a new animal for each picture
  // save another sighting of a known animal
  | record(catalog: cli.File, name: Text, picture: cli.File, Record)
  // give some sightings to another animal
  | move(catalog: cli.File, name: Text, numbers: Numbers, Move)
  | list(catalog: cli.File)              // print the known animals' names
  | history(catalog: cli.File, History)  // print the sightings, for a spreadsheet
  | invent(folder: cli.File, Invent)     // save pictures of invented shells in a folder

type Pictures = List<cli.File> where it.size > 0
type Numbers = List<Int> where it.size > 0

data Identify {
  top: Positive = 5,  // the most animals to print
}

data Add {
  name: NewName?,  // the animal's name, in place of its picture's file name
  // the day of the sightings, as YYYY-MM-DD. An animal is matched by its five latest, and an
  // undated sighting is earlier than any dated one
  date: Date?,
}

data Record {
  // the day of the sighting, as YYYY-MM-DD. An animal is matched by its five latest, and an
  // undated sighting is earlier than any dated one
  date: Date?,
  anyway: Bool,  // save it even if it doesn't look close to that animal
}

data Move {
  new: Bool,  // give them to a new animal
}

data History {
  name: Text?,  // print just this animal's
}

data Invent {
  animals: Positive = 10,  // how many animals to picture
  first: Positive = 1,     // the number of the first one
  sighting: Positive = 1,  // another number shows the same animals on another day
} where Int(first) + animals - 1 <= u32.max_value(), "the last animal's number is too large"

type Positive = u32 where it >= 1

Command is cli.Cli

const exit_none_close: u8 = 1

// Whether all that has been printed is the report on a picture's ranking, and `is_any_close` is
// what that says.
spec fn has_identified(file: cli.File, shell: cli.File, top: Size, is_any_close: Bool) -> Bool {
  any report.text(ranked) returned text {
    io.printed() == text.bytes + ['\n']
      and is_any_close == (ranked.close > 0)
      and is_any_close != text.starts_with("No known animal looks close")
      and is_ranking_for(ranked, file, shell, top)
  }
}

// Prints the likeliest animals, and returns whether any looks close.
fn identify(file: cli.File, shell: cli.File, options: Identify) -> Bool {
  claim if succeeds {
    has_identified(file, shell, options.top, result)
  } else {
    Console.print never called
  }

  ranked = rank_picture(file, shell, options.top)
  Console.print(report.text(ranked))
  ranked.close > 0
}

fn add_to_saved(file: cli.File, labels: [Label], patterns: Patterns) -> Size {
  require labels.size == patterns.ends.size
  claim before io.update(path, _, _, _) { path == file.path() }
  claim if succeeds { io.update returned _ }

  var total: Size = 0
  io.update(file.path(), saved => {
    claim if succeeds and saved is some(contents) {
      layout.sightings_in(contents) is some(sightings)
        and layout.sightings_in(result) == sightings + catalog.labeled(labels, patterns)
        and catalog.are_free(adding.names_in(labels), sightings)
    }

    claim if succeeds and saved is none {
      layout.sightings_in(result) == catalog.labeled(labels, patterns)
        and catalog.are_free(adding.names_in(labels), [])
    }

    added = adding.with_added(file, saved, labels, patterns)
    total = added.animals
    added.contents
  })

  total
}

// Adds all of the animals or none, and starts the catalog if there's no such file. Returns how many
// it then has.
fn save_animals(file: cli.File, labels: [Label], take patterns: Patterns) -> Size {
  require labels.size == patterns.ends.size
  spec wanted = catalog.labeled(labels, old patterns)
  claim never uses files except [files.read, add_to_saved, io.save_new]
  claim before io.save_new(path, contents) {
    path == file.path()
      and layout.sightings_in(contents) == wanted
      and catalog.are_free(adding.names_in(labels), [])
  }

  claim before add_to_saved(to, new_labels, new_patterns) {
    to == file and catalog.labeled(new_labels, new_patterns) == wanted
  }

  claim if succeeds { io.save_new returned _ or add_to_saved returned _ }

  if io.exists(file.path()) { return add_to_saved(file, labels, patterns) }

  contents = adding.first_catalog(file, labels, patterns)
  io.save_new(file.path(), contents) catch io.Error { reason: :exists, .. } {
    // A colleague has just started it.
    return add_to_saved(file, labels, decode_catalog(file, contents).patterns)
  }

  labels.size
}

fn add_animals(file: cli.File, pictures: Pictures, options: Add) {
  // Each picture's pattern goes in under that picture's name, and that's only said once it's saved.
  claim before save_animals(to, labels, patterns) {
    to == file
      and (any read_patterns(from) returned made { from == pictures and identical(made, patterns) })
      and labels.size == pictures.size
      and every i, shell in pictures {
        labels[i] == label_for(shell, options.name else name_after(shell), options.date)
      }
  }

  claim before Console.print(_) { save_animals returned _ }
  claim if succeeds { save_animals returned _ }
  claim never uses files except [files.read, save_animals]

  if options.name is not none and pictures.size > 1 {
    fail cli.invalid("tortoise", "--name is for one picture at a time")
  }

  labels =
    pictures.map(shell => label_for(shell, options.name else name_after(shell), options.date))
  total = save_animals(file, labels, read_patterns(pictures))
  Console.print(
    "Added {labels.size.with_noun("animal", "animals")}. The catalog has {total.with_commas()}."
  )
}

// The catalog is checked inside the update, so that no colleague can change it in between.
fn record_sighting(file: cli.File, asked: Str, shell: cli.File, options: Record) {
  claim before io.update(path, _, _, _) { path == file.path() and read_pattern(shell) returned _ }
  claim before Console.print(_) { io.update returned _ }
  claim before io.print_error(_) { io.update returned _ }
  claim if succeeds { io.update returned _ }

  seen = read_pattern(shell)
  var news = "", warning: Text? = none
  io.update(file.path(), saved => {
    claim if succeeds {
      recording.is_recorded(saved, result, asked, seen, options.date, options.anyway)
    }

    recorded =
      recording.with_recorded(file, saved, asked, shell, seen, options.date, options.anyway)
    news = recorded.news
    warning = recorded.warning
    recorded.contents
  })

  Console.print(news)
  if warning is some(line) { io.print_error(line) }
}

fn move_sightings(file: cli.File, asked: Str, numbers: [Int], options: Move) {
  claim before io.update(path, _, _, _) { path == file.path() }
  claim before Console.print(_) { io.update returned _ }
  claim if succeeds { io.update returned _ }

  var news = ""
  io.update(file.path(), saved => {
    claim if succeeds { moving.is_moved(saved, result, asked, numbers, options.new) }

    moved = moving.with_moved(file, saved, asked, numbers, options.new)
    news = moved.news
    moved.contents
  })

  Console.print(news)
}

fn list_animals(file: cli.File) {
  for name in read_catalog(file).animals().sorted() { Console.print(name) }
}

fn print_history(file: cli.File, options: History) {
  known = read_catalog(file)
  only = options.name.map(name => find_animal(file, known, name))
  Console.print(history.text(known.labels, only))
}

// Never replaces a file, since the folder may hold real pictures.
fn save_invented(folder: Path, options: Invent) {
  io.make_folders(folder)
  animals = List.filled_by(options.animals, offset => u32(offset + options.first))
  _ = cores.map(animals, animal => {
    file = invent.photograph(animal, options.sighting).encode()
    io.save_new("{folder}/shell-{animal.zero_pad(4)}.pgm", file)
  })

  Console.print("Saved {animals.size.with_noun("picture", "pictures")}.")
}

fn run(command: Command) -> u8 {
  // Only `add`, `record` and `move` can change a file, and `invent` only makes new ones.
  claim never uses files except [files.read, io.update, io.make_folders, io.save_new]
  claim if command is not :add(_, _, _) | :record(_, _, _, _) | :move(_, _, _, _) {
    io.update never called
  }

  claim if command is not :invent(_, _) { io.make_folders never called }
  claim if command is not :add(_, _, _) | :invent(_, _) { io.save_new never called }

  claim never uses io.update except [add_to_saved, record_sighting, move_sightings]

  // `identify` exits with 0 if an animal looks close, and 1 if none does.
  claim if succeeds and command is :identify(file, shell, options) {
    result <= 1 and has_identified(file, shell, options.top, result == 0)
  }

  // `add` only exits with 0 once it has added the pictures that it was given.
  claim if succeeds and command is :add(file, pictures, options) {
    add_animals(file, pictures, options) returned _
  }

  claim if succeeds and command is :record(file, name, shell, options) {
    record_sighting(file, name, shell, options) returned _
  }

  claim if succeeds and command is :move(file, name, numbers, options) {
    move_sightings(file, name, numbers, options) returned _
  }

  claim if succeeds and command is not :identify(_, _, _) { result == 0 }

  match command {
    :identify(file, shell, options) => if not identify(file, shell, options) {
      return exit_none_close
    }
    :add(file, pictures, options) => add_animals(file, pictures, options)
    :record(file, name, shell, options) => record_sighting(file, name, shell, options)
    :move(file, name, numbers, options) => move_sightings(file, name, numbers, options)
    :list(file) => list_animals(file)
    :history(file, options) => print_history(file, options)
    :invent(folder, options) => save_invented(folder.path(), options)
  }

  0
}

pub fn main() -> u8 {
  claim after cli.read<Command>(_) returned asked { run(asked) called }
  claim cli.read called
  claim every run(_) returned code { result == code }
  claim if run failed _ { result == 2 }

  command = cli.read<Command>("tortoise") catch e { return cli.report(e) }
  run(command) catch e { io.report(exit_trouble, "tortoise: {e}") }
}
