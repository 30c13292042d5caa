import time { Date }

test "rows go by the name's bytes, then by date with the undated first, and then by number" {
  labels = [
    Label { name: "ada", date: Date.of(2026, 1, 2), picture: "a.pgm" },
    Label { name: "ada", date: Date.of(1969, 12, 31) },
    Label { name: "Émile", picture: "é 1.pgm" },
    Label { name: "ada", date: Date.of(2026, 1, 2) },
    Label { name: "ada", date: Date.of(0, 1, 1) },
    Label { name: "ada" },
    Label { name: "Old Bo", date: Date.of(9999, 12, 31) },
  ]

  expect text(labels, none).lines() == [
    "sighting\tdate\tanimal\tpicture",
    "7\t9999-12-31\tOld Bo\t-",
    "6\t-\tada\t-",
    "5\t0000-01-01\tada\t-",
    "2\t1969-12-31\tada\t-",
    "1\t2026-01-02\tada\ta.pgm",
    "4\t2026-01-02\tada\t-",
    "3\t-\tÉmile\té 1.pgm",
  ]
}

test "one animal's sightings keep their numbers, which have no commas" {
  labels = List.filled(1233, Label { name: "ada" }) + [Label { name: "bo" }]
  expect text(labels, "bo") == "sighting\tdate\tanimal\tpicture\n1234\t-\tbo\t-"
}
