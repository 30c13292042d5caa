// The known animals, and the file that keeps them.
import bytes { Bytes }
import crc
import ./pattern { Pattern }

pub type Name = Text where is_name(it), "has to be printable, with no space at either end"

fn is_name(text: Str) -> Bool {
  not text.is_empty()
    and text.trim() == text
    and not text.char_list().any(c => c.is_unsafe_to_print())
}

pub type Catalog { pub readonly animals: Map<Name, Pattern> }

Catalog is Bytes { is_saved = true }

pub data NameTaken { name: Text }

pub table Problem | message: Str {
  not_catalog     | "it isn't a catalog that this version can read"
  damaged         | "the catalog is damaged"
}

pub fn Catalog.new() -> Catalog { Catalog { animals: Map() } }

pub fn Catalog.add(edit self, name: Name, take pattern: Pattern) {
  claim fails == (old @animals).has(name)
  claim if fails { identical(self, old self) }
  claim if succeeds {
    @animals.get(name) == old pattern and @animals.size == old @animals.size + 1
  }

  claim every known, kept in old @animals { @animals.get(known) == kept }

  if @animals.has(name) { fail NameTaken { name } }
  @animals[name] = pattern
}

// The number stands for the way that descriptors are made, since two ways can't be compared.
const signature = "tortoise catalog 1\n"

// A file is the signature, a CRC-32 of the rest, and then the animals.
pub fn Catalog.encode(self) -> List<u8> {
  body = bytes.encode(self)
  concat([signature, crc.crc32(0, body).le_bytes(), body])
}

pub fn decode(file: [u8]) -> Catalog {
  rest = file.strip_prefix(signature) else fail Problem.not_catalog
  checksum = rest.le32(0) else fail Problem.damaged
  body = rest[4..]
  if crc.crc32(0, body) != checksum { fail Problem.damaged }
  bytes.try_decode<Catalog>(body) else fail Problem.not_catalog
}
