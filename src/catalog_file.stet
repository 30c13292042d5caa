// Opens the catalog that the command line names. What's wrong with it is worded for the user.
import cli
import io
import ./catalog { Catalog }
import ./catalog_pieces { rank_in_pieces }
import ./layout
import ./naming { Name }
import ./pattern { Pattern }
import ./piecewise { Unusual, is_file_over }
import ./ranking { Ranking }
import ./trouble { Trouble }

pub fn decode_catalog(file: cli.File, saved: [u8]) -> Catalog {
  layout.decode(saved) catch problem {
    fail Trouble { file: file.text(), message: problem.message }
  }
}

// Only `add` starts a catalog that's missing.
pub fn decode_existing(file: cli.File, saved: [u8]?) -> Catalog {
  decode_catalog(file, saved else fail io.error(file.path(), :missing))
}

pub fn read_catalog(file: cli.File) -> Catalog { decode_catalog(file, io.read(file.path())) }

pub fn find_animal(file: cli.File, known: Catalog, name: Str) -> Name {
  known.find_animal(name) catch why {
    message = match why {
      :nobody => "no animal is named {name}"
      :several => "several animals' names read the same as {name}, so copy one from `list`"
    }

    fail Trouble { file: file.text(), message }
  }
}

// Whether all that has been read of a file so far, whole or in pieces, agrees with `contents`.
pub spec fn has_only_read(path: Path, contents: [u8]) -> Bool {
  io.holds(path.display(), contents)
    and every io.read(from, _) returned whole { from != path or whole == contents }
}

// Reads the file in pieces if it can, and otherwise whole.
pub fn rank_catalog(file: cli.File, seen: Pattern, top: Size) -> Ranking {
  require top > 0
  claim never uses files except [files.read]
  claim every contents: List<u8> {
    if succeeds and has_only_read(file.path(), contents) { result.is_of_file(seen, contents, top) }
  }

  if is_file_over(file.path(), 0) {
    {
      return rank_in_pieces(io.open(file.path()), seen, top)
    } catch e {
      match e {
        io.Error(error) => fail error
        Unusual(_) | layout.Problem(_) => {}
      }
    }
  }

  ranking.rank(read_catalog(file), seen, top)
}
