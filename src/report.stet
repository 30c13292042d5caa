// Puts a ranking into words.
import ./ranking { Candidate, Ranking }
import ./scoring { cutoff }

fn verdict(ranking: Ranking) -> Text {
  claim result.starts_with("No known animal looks close") == (ranking.close == 0)
  claim if ranking.close > 0 {
    result.starts_with(decimal_with_commas(ranking.close) + " known animal")
  }

  close = match ranking.close {
    0 => "No known animal looks close"
    1 => "1 known animal looks close"
    else => "{ranking.close.with_commas()} known animals look close"
  }

  "{close} (distance {cutoff} or less), of {ranking.animals.with_commas()} in the catalog."
}

fn row(place: Int, candidate: Candidate) -> Text {
  claim result.ends_with(
    (if candidate.score <= 55 * 32 { "  close  " } else { "  far    " }).bytes
      + candidate.name.bytes
  )

  distance = candidate.distance().to_fixed(2).pad_start(8)
  looks = if candidate.is_close() { "close" } else { "far  " }
  "{"{place}".pad_start(4)}  {distance}  {looks}  {candidate.name}"
}

// Returns a verdict, and then a line for each of the likeliest animals. Those past the cutoff are
// shown too, since the gap between first and second says how sure a match is.
fn lines(ranking: Ranking) -> List<Text> {
  claim result.size > 0
    and result[0].starts_with("No known animal looks close") == (ranking.close == 0)
  claim if ranking.close > 0 {
    result[0].starts_with(decimal_with_commas(ranking.close) + " known animal")
  }

  claim if ranking.animals > 0 {
    result.size == 2 + ranking.likeliest.size
      and every i, candidate in ranking.likeliest { result[2 + i] == row(i + 1, candidate) }
  }

  if ranking.animals == 0 {
    return ["No known animal looks close, since the catalog is empty."]
  }

  var all: List<Text> = [verdict(ranking), "rank  distance  looks  animal"]
  for i, candidate in ranking.likeliest { all.push(row(i + 1, candidate)) }
  all
}

pub fn text(ranking: Ranking) -> Text {
  claim result == lines(ranking).join("\n")
  claim result.starts_with("No known animal looks close") == (ranking.close == 0)

  lines(ranking).join("\n")
}
