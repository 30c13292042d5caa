// Why a file that's checked a piece at a time has been checked as a whole.
part of layout

pub proof fn Front.describes(self, file: [u8], size: Int) {
  require file.size <= Size.max_items(), @is_of(file, size), @has_labels()
  require every sighting in 0..@names.size { @is_intact(file[size..], sighting) }
  claim sightings_in(file) is some(sightings)
    and @lists(sightings)
    and every i, sighting in sightings { sighting.descriptors == @pattern(file[size..], i) }

  prove not file.starts_with(first_signature)
}

proof fn front_and_body(file: List<u8>, front: List<u8>, body: List<u8>) {
  require file == front + body, file.size <= Size.max_items(), front_end(front) == front.size
  claim if index_in(front) is some(index) and is_sound(index, body) {
    sightings_in(file) == listed(index, body)
  }

  prove front_end(file) == front.size
}
