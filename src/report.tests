const ranked = [
  Candidate { name: "Ada", score: 1 },
  Candidate { name: "Old Bo", score: 1760 },
  Candidate { name: "Cy", score: 1761 },
]

test "each animal has a line, and a distance that isn't zero never shows as zero" {
  expect text(ranked, 5) == """
    2 known animals look close (distance 55 or less), of 3 in the catalog.
    rank  distance  looks  animal
       1      0.03  close  Ada
       2     55.00  close  Old Bo
       3     55.03  far    Cy
    """
}

test "the verdict counts close animals that aren't shown" {
  expect text(ranked, 1).lines() == text(ranked, 5).lines()[..3]
}

test "a note says when none looks close" {
  expect text(ranked[2..], 5)
    .starts_with("No known animal looks close (distance 55 or less), of 1 ")
  expect text([], 5) == "No known animal looks close, since the catalog is empty."
}
