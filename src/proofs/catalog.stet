// Why a file's parts add up to the whole.
part of catalog

proof fn front_and_body(front: [u8], body: [u8]) {
  require front_end(front) == front.size
  claim if front.size + body.size <= Size.max_items()
      and index_in(front) is some(index)
      and is_sound(index, body) {
    animals_in(front + body) == listed(index, body)
  }

  file = front + body
  prove file[..front.size] == front and file[front.size..] == body
  prove front_end(file) == front.size
  prove not file.starts_with(first_signature)
}
