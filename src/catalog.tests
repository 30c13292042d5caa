import random
import ./plain

pub fn two_animals() -> Catalog {
  var known = Catalog(), rng = random.new(1)
  known.add(Label { name: "Zoë 2" }, hamming.end_to_end(plain.random_descriptors(edit rng, 32)))
  known.add(Label { name: "Ada" }, hamming.end_to_end(plain.random_descriptors(edit rng, 33)))
  label = Label { name: "Zoë 2", date: Date.of(2024, 2, 29), picture: "zoë.pgm" }
  known.add(label, hamming.end_to_end(plain.random_descriptors(edit rng, 32)))
  known
}

test "an animal is listed once, and its name is taken" {
  expect two_animals().animals() == ["Zoë 2", "Ada"]
  expect two_animals().check_free(["Ada"]) fails NameTaken { name: "Ada" }
}
