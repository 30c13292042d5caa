// Ranks the animals in a catalog's file against a picture's file, for `identify`.
import cli
import ./catalog_file { has_only_read, rank_catalog }
import ./picture_file { Refused, read_pattern }
import ./ranking { Ranking }
import ./refused_picture { is_found, rank_refused }

// Whether this is the plain ranking of a picture's pattern against a catalog's file, or else the
// picture was refused, and this has just its own entries.
pub spec fn is_ranking_for(ranked: Ranking, file: cli.File, shell: cli.File, top: Size) -> Bool {
  (any read_pattern(from) returned seen {
    from == shell and every contents: List<u8> {
      if has_only_read(file.path(), contents) { ranked.is_of_file(seen, contents, top) }
    }
  })
    or any rank_refused(_, refused, _) returned _ {
      read_pattern(shell) failed _ and every contents: List<u8> {
        if has_only_read(file.path(), contents) { is_found(refused, ranked, contents, top) }
      }
    }
}

pub fn rank_picture(file: cli.File, shell: cli.File, top: Size) -> Ranking {
  require top > 0
  claim if succeeds { is_ranking_for(result, file, shell, top) }
  claim before rank_refused(_, refused, _) {
    any read_pattern(from) failed Refused(why) { from == shell and why == refused }
  }

  seen = read_pattern(shell) catch Refused(refused) { return rank_refused(file, refused, top) }
  rank_catalog(file, seen, top)
}
