// Reports on the animals from `first` on.
fn shown(top: Size, first: Size = 0) -> Text {
  names: List<Str> = ["Ada", "Old Bo", "Cy"]
  text(Ranking(names[first..], [1, 1760, 1761][first..], top))
}

test "each animal has a line, and a distance that isn't zero never shows as zero" {
  expect shown(5) == """
    2 known animals look close (distance 55 or less), of 3 in the catalog.
    rank  distance  looks  animal
       1      0.03  close  Ada
       2     55.00  close  Old Bo
       3     55.03  far    Cy
    """
}

test "the verdict counts close animals that aren't shown" {
  expect shown(1).lines() == shown(5).lines()[..3]
}

test "a note says when none looks close" {
  expect shown(5, first: 2).starts_with("No known animal looks close (distance 55 or less), of 1 ")
  expect shown(5, first: 3) == "No known animal looks close, since the catalog is empty."
}

test "every score is shown as its mean, to the nearest hundredth" {
  for score in 0..=32 * 256 {
    hundredths = (100 * score + 16) / 32
    shown_distance = row(1, Candidate { score, name: "Ada" }).words().get(1)
    expect shown_distance == "{hundredths / 100}.{(hundredths % 100).zero_pad(2)}"
  }
}
