// Names, lists and reads the batches' files.
part of feed

const digits = 12

// The name of the file whose batch comes right after this entry.
pub spec fn name_after(number: Int) -> [u8] { zero_padded(number + 1, 12) + ".jsonl" }

// No batch can take another's name.
pub proof fn names_differ(one: Size, other: Size) {
  claim (name_after(one) == name_after(other)) == (one == other)
}

fn file_after(number: Size) -> Text {
  claim result == name_after(number)

  "{(number + 1).zero_pad(digits)}.jsonl"
}

// Returns none for a file that isn't the feed's, such as a save's hidden draft.
fn first_number_in(name: Str) -> Size? {
  claim if result is some(number) { number > 0 and name == name_after(number - 1) }

  number = try Size.of(try (try name.strip_suffix(".jsonl")).parse_digits(10))
  if number > 0 and name == file_after(number - 1) { number } else { none }
}

pub fn is_batch_name(name: Str) -> Bool { first_number_in(name) is not none }

// The first entry of each batch that the folder has, in ascending order.
fn batch_starts(folder: io.Folder) -> List<Size> {
  claim if succeeds { result.is_sorted() }

  folder.list_names().filter_map(name => first_number_in(name)).sorted()
}

// A batch's file as it was read or saved, by which to tell later whether it has changed.
data BatchFile { previous: Size, lines: List<u8> }

fn BatchFile.read(folder: io.Folder, previous: Size) -> BatchFile {
  BatchFile { previous, lines: folder.read(file_after(previous)) }
}
