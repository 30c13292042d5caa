// Ranks the animals in a catalog's file against a picture's file, for `identify`.
import cli
import io
import ./catalog_file { has_only_read, rank_catalog, read_catalog }
import ./layout
import ./picture_file { Refused, read_pattern }
import ./ranking { Ranking }
import ./trouble { exit_trouble }

// Whether a file is an undamaged catalog that has a refused picture, and this ranks just its
// entries.
spec fn is_found(refused: Refused, ranked: Ranking, file: [u8], top: Size) -> Bool {
  layout.sightings_in(file) is some(sightings)
    and ranked.is_of_own(refused.lack.once_saved(), sightings, top)
    and ranked.close > 0
}

// Ranks the entries that an earlier release made from a picture. Without any, it stays refused.
fn rank_refused(file: cli.File, refused: Refused, top: Size) -> Ranking {
  require top > 0
  claim never uses files except [files.read]
  claim every contents: List<u8> {
    if succeeds and has_only_read(file.path(), contents) {
      is_found(refused, result, contents, top)
    }
  }

  own = refused.lack.once_saved()
  if own.is_empty() { fail refused }
  known = read_catalog(file) catch e {
    // The user hears of both, since a sound catalog might have had the picture.
    _ = io.report(exit_trouble, "tortoise: {refused}")
    fail e
  }

  ranked = ranking.rank_own(known, own, top)
  if ranked.close == 0 { fail refused }
  ranked
}

// Whether this is the plain ranking of a picture's pattern against a catalog's file, or else the
// picture was refused, and this has just its own entries.
pub spec fn is_ranking_for(ranked: Ranking, file: cli.File, shell: cli.File, top: Size) -> Bool {
  (any read_pattern(from) returned seen {
    from == shell and every contents: List<u8> {
      if has_only_read(file.path(), contents) { ranked.is_of_file(seen, contents, top) }
    }
  })
    or any rank_refused(_, refused, _) returned _ {
      read_pattern(shell) failed _ and every contents: List<u8> {
        if has_only_read(file.path(), contents) { is_found(refused, ranked, contents, top) }
      }
    }
}

pub fn rank_picture(file: cli.File, shell: cli.File, top: Size) -> Ranking {
  require top > 0
  claim if succeeds { is_ranking_for(result, file, shell, top) }
  claim before rank_refused(_, refused, _) {
    any read_pattern(from) failed Refused(why) { from == shell and why == refused }
  }

  seen = read_pattern(shell) catch Refused(refused) { return rank_refused(file, refused, top) }
  rank_catalog(file, seen, top)
}
