import random
import ./plain

fn two_animals() -> Catalog {
  var catalog = Catalog(), rng = random.new(1)
  catalog.add("Zoë 2", plain.random_descriptors(edit rng, 32))
  catalog.add("Ada", plain.random_descriptors(edit rng, 33))
  catalog
}

test "a catalog reads back as it was written" {
  catalog = each(Catalog(), two_animals())
  expect decode(catalog.encode()) == catalog
}

test "a name that's taken keeps its animal" {
  var catalog = two_animals()
  expect catalog.add("Ada", List.filled(32, [u8(7); 32])) fails NameTaken { name: "Ada" }
  expect catalog == two_animals()
}

test "a name has to show up on a line of its own" {
  expect Name.of(each("", " ", "Ada ", " Ada", "A\nda", "A\tda", "\u{1b}[2J")) is none
}

test "a catalog is refused if any byte is changed, or it's cut anywhere, or it's longer" {
  var file = two_animals().encode()
  for at in 0..file.size {
    expect decode(file[..at]) fails _
    file[at] ^= u8(1 << (at % 8))
    expect decode(file) fails _
    file[at] ^= u8(1 << (at % 8))
  }

  expect decode(file + [0]) fails :damaged
}
