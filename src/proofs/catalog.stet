// Why a file's parts add up to the whole.
part of catalog

proof fn front_and_body(front: [u8], body: [u8]) {
  require front_end(front) == front.size
  claim if front.size + body.size <= Size.max_items()
      and index_in(front) is some(index)
      and is_sound(index, body) {
    animals_in(front + body) == listed(index, body)
  }

  file = front + body
  prove file[..front.size] == front and file[front.size..] == body
  prove front_end(file) == front.size
  prove not file.starts_with(first_signature)
}

pub proof fn Front.starts_rise(self, first: Size, end: Size) {
  require first < end <= @names.size
  claim @start(first) < @start(end) <= @start(@names.size)
}

pub proof fn Front.describes(self, file: [u8], size: Int) {
  require file.size <= Size.max_items(), @is_of(file, size), are_names(@names)
  require every animal in 0..@names.size { @is_intact(file[size..], animal) }
  claim animals_in(file) is some(animals)
    and animals.size == @names.size
    and every i, animal in animals {
      animal.name == @names[i] and animal.descriptors == @pattern(file[size..], i)
    }

  prove not file.starts_with(first_signature)
}
