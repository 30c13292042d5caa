// The `tortoise` command. Only this module reads or writes anything.
import cli
import cores
import io
import system
import ./catalog { Catalog, Name }
import ./hamming
import ./invent
import ./pattern { Pattern }
import ./picture
import ./ranking
import ./report

// Tells whether a tortoise has been seen before, from a picture of its shell.
type Command =
  | identify(catalog: cli.File, picture: cli.File, Identify)  // print the likeliest known animals
  | add(catalog: cli.File, pictures: Pictures, Add)  // add a new animal for each picture
  | list(catalog: cli.File)  // print the known animals' names
  | invent(folder: cli.File, Invent)  // save pictures of invented shells in a folder

type Pictures = List<cli.File> where it.size > 0

data Identify {
  top: Positive = 5,  // the most animals to print
}

data Add {
  name: Name?,  // the animal's name, in place of its picture's file name
}

data Invent {
  animals: Positive = 10,  // how many animals to picture
  first: Positive = 1,     // the number of the first one
  sighting: Positive = 1,  // another number shows the same animals on another day
} where Int(first) + animals - 1 <= u32.max_value(), "the last animal's number is too large"

type Positive = u32 where it >= 1

Command is cli.Cli

const exit_none_close: u8 = 1
const exit_trouble: u8 = 2

// Something that the user has to put right in a file that they named.
data Trouble { file: Text, message: Text }

Trouble is Shown {
  fn text(self) -> LogLine { "{@file}: {system.unquoted_line(@message)}" }
}

fn read_pattern(file: cli.File) -> Pattern {
  shell = picture.decode(io.read(file.path())) catch picture.Problem(problem) {
    fail Trouble { file: file.text(), message: problem.message }
  }

  pattern.of_picture(shell) catch e { fail Trouble { file: file.text(), message: e.message() } }
}

fn decode_catalog(file: cli.File, saved: [u8]) -> Catalog {
  catalog.decode(saved) catch problem {
    fail Trouble { file: file.text(), message: problem.message }
  }
}

fn read_catalog(file: cli.File) -> Catalog { decode_catalog(file, io.read(file.path())) }

// Prints the likeliest animals, and returns whether any looks close.
fn identify(file: cli.File, shell: cli.File, options: Identify) -> Bool {
  seen = read_pattern(shell)
  known = read_catalog(file)
  ranked = ranking.rank(known, seen)
  Console.print(report.text(ranked, options.top))
  ranked.any(candidate => candidate.is_close())
}

// Returns the file's name, without its folder or its extension.
fn name_after(file: cli.File) -> Name {
  path = file.text()
  (stem, _) = (path.cut_last('/').1 else path).cut_last('.')
  Name.of(stem) else fail Trouble { file: path, message: "its name won't do, so give a --name" }
}

// Adds all of the animals or none, and starts the catalog if there's no such file. Returns how many
// it then has.
fn save_animals(file: cli.File, names: [Name], patterns: [Pattern]) -> Size {
  require names.size == patterns.size

  var total: Size = 0
  io.update(file.path(), contents => {
    var known = if contents is some(saved) { decode_catalog(file, saved) } else { Catalog() }
    for i, name in names {
      known.add(name, hamming.end_to_end(patterns[i])) catch _ {
        fail Trouble {
          file: file.text(),
          message: "the name {name} is taken, so nothing was added",
        }
      }
    }

    total = known.names.size
    known.encode()
  })

  total
}

fn add_animals(file: cli.File, pictures: Pictures, options: Add) {
  if options.name is not none and pictures.size > 1 {
    fail cli.invalid("tortoise", "--name is for one picture at a time")
  }

  names = pictures.map(shell => options.name else name_after(shell))
  total = save_animals(file, names, cores.map(pictures, read_pattern))
  Console.print(
    "Added {names.size.with_noun("animal", "animals")}. The catalog has {total.with_commas()}."
  )
}

fn list_animals(file: cli.File) {
  for name in read_catalog(file).names.keys().sorted() { Console.print(name) }
}

// Never replaces a file, since the folder may hold real pictures.
fn save_invented(folder: Path, options: Invent) {
  io.make_folders(folder)
  animals = List.filled_by(options.animals, offset => u32(offset + options.first))
  _ = cores.map(animals, animal => {
    file = invent.photograph(animal, options.sighting).encode()
    io.save_new("{folder}/shell-{animal.zero_pad(4)}.pgm", file)
  })

  Console.print("Saved {animals.size.with_noun("picture", "pictures")}.")
}

fn run(command: Command) -> u8 {
  // Only `add` can change a file, and `invent` only makes new ones.
  claim never uses files except [files.read, io.update, io.make_folders, io.save_new]
  claim if command is not :add(_, _, _) { io.update never called }
  claim if command is not :invent(_, _) {
    io.make_folders never called and io.save_new never called
  }

  match command {
    :identify(file, shell, options) => if not identify(file, shell, options) {
      return exit_none_close
    }
    :add(file, pictures, options) => add_animals(file, pictures, options)
    :list(file) => list_animals(file)
    :invent(folder, options) => save_invented(folder.path(), options)
  }

  0
}

fn main() -> u8 {
  command = cli.read<Command>("tortoise") catch e { return cli.report(e) }
  run(command) catch e { io.report(exit_trouble, "tortoise: {e}") }
}
