// The `tortoise` command. Only this module reads or writes anything.
import cli
import cores
import io
import ./invent

// Tells whether a tortoise has been seen before, from a picture of its shell.
type Command =
  | invent(folder: cli.File, Invent)  // save pictures of invented shells in a folder

data Invent {
  animals: Positive = 10,  // how many animals to picture
  first: Positive = 1,     // the number of the first one
  sighting: Positive = 1,  // another number shows the same animals on another day
} where Int(first) + animals - 1 <= u32.max_value(), "the last animal's number is too large"

type Positive = u32 where it >= 1

Command is cli.Cli

const exit_trouble: u8 = 2

// Never replaces a file, since the folder may hold real pictures.
fn save_invented(folder: Path, options: Invent) {
  io.make_folders(folder)
  animals = List.filled_by(options.animals, offset => u32(offset + options.first))
  _ = cores.map(animals, animal => {
    file = invent.photograph(animal, options.sighting).encode()
    io.save_new("{folder}/shell-{animal.zero_pad(4)}.pgm", file)
  })

  Console.print("Saved {animals.size.with_noun("picture", "pictures")}.")
}

fn run(command: Command) -> u8 {
  match command {
    :invent(folder, options) => save_invented(folder.path(), options)
  }

  0
}

fn main() -> u8 {
  command = cli.read<Command>("tortoise") catch e { return cli.report(e) }
  run(command) catch e { io.report(exit_trouble, "tortoise: {e}") }
}
