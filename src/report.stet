// Puts a ranking into words.
import ./ranking { Ranking, cutoff }

// Returns a verdict, and then a line for each of the likeliest animals. Those past the cutoff are
// shown too, since the gap between first and second says how sure a match is.
pub fn text(ranking: Ranking) -> Text {
  if ranking.animals == 0 {
    return "No known animal looks close, since the catalog is empty."
  }

  verdict = match ranking.close {
    0 => "No known animal looks close"
    1 => "1 known animal looks close"
    else => "{ranking.close.with_commas()} known animals look close"
  }

  var lines: List<Text> = [
    "{verdict} (distance {cutoff} or less), of {ranking.animals.with_commas()} in the catalog.",
    "rank  distance  looks  animal",
  ]

  for i, candidate in ranking.likeliest {
    place = "{i + 1}".pad_start(4)
    distance = candidate.distance().to_fixed(2).pad_start(8)
    looks = if candidate.is_close() { "close" } else { "far  " }
    lines.push("{place}  {distance}  {looks}  {candidate.name}")
  }

  lines.join("\n")
}
