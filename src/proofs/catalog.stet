// Why a file that's checked a piece at a time has been checked as a whole.
part of catalog

pub proof fn Front.describes(self, file: [u8], size: Int) {
  require file.size <= Size.max_items(), @is_of(file, size), are_names(@names)
  require every animal in 0..@names.size { @is_intact(file[size..], animal) }
  claim animals_in(file) is some(animals)
    and animals.size == @names.size
    and every i, animal in animals {
      animal.name == @names[i] and animal.descriptors == @pattern(file[size..], i)
    }

  prove not file.starts_with(first_signature)
}
