// Gets the patterns of the pictures that the command line names.
import cli
import cores
import io
import ./catalog { Patterns }
import ./hamming
import ./large_picture
import ./pattern { Pattern }
import ./picture
import ./trouble { Trouble }

// A sound picture that shows too little to tell one animal from another.
pub data Refused { file: Text, lack: pattern.TooLittle }

pub Refused is Shown {
  fn text(self) -> LogLine { Trouble { file: @file, message: @lack.message() }.text() }
}

pub fn read_pattern(file: cli.File) -> Pattern {
  claim if succeeds { pattern.are_different(result) }

  {
    if large_picture.read_if_large(file.path()) is some(seen) { return seen }
    pattern.of_picture(picture.decode(io.read(file.path())))
  } catch e {
    match e {
      picture.Problem(problem) => fail Trouble { file: file.text(), message: problem.message }
      pattern.TooLittle(lack) => fail Refused { file: file.text(), lack }
      io.Error(error) => fail error
    }
  }
}

pub fn read_patterns(pictures: [cli.File]) -> Patterns {
  claim if succeeds {
    result.ends.size == pictures.size and every i, shell in pictures {
      any read_pattern(from) returned seen {
        from == shell and result.all()[i] == hamming.joined(seen)
      }
    }
  }

  cores.fold(
    pictures,
    :in_order,
    Patterns(room_for: pictures.size),
    shell => hamming.end_to_end(read_pattern(shell)),
    (edit patterns, take descriptors) => patterns.push(descriptors),
  )
}
