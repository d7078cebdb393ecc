// Reads the files in the assets folder, through an open handle that can't lead out of it.
import io
import ./catalog { Original }
import ./scanner

// Lends out the open file, and fails unless it's as it was listed, both before and after. That way
// the bytes that are copied are the ones whose references were followed.
pub fn with_file<T: Owned, E>(
  top: io.Folder,
  original: Original,
  use: fn(io.File) -> T fails E | io.Error,
) -> T fails E | io.Error {
  file = top.open(original.path)
  if file.stat() != original.stat { fail file.error(:changed) }
  value = use(file)
  if file.stat() != original.stat { fail file.error(:changed) }
  value
}

// Returns none for a file with no text. It reads a binary file only as far as it takes to tell.
pub fn read_text(top: io.Folder, original: Original) -> Text? {
  with_file(top, original, file => text_in(file))
}

fn text_in(file: io.File) -> Text? {
  var head = List<u8>()
  file.read_with(max_bytes: scanner.sniffed_bytes, piece => head.extend(piece))
  if scanner.is_text(head) { return scanner.decode(file.read_all()) }

  // Zeros with nothing else after them only pad the text.
  (text, _) = head.cut(0)
  is_padded =
    not text.is_empty() and are_zeros(head[text.size..]) and are_zeros_from(file, head.size)
  if is_padded { scanner.decode(text) } else { none }
}

fn are_zeros(bytes: [u8]) -> Bool { bytes.all(byte => byte == 0) }

fn are_zeros_from(file: io.File, from: Size) -> Bool {
  var at = from
  while file.next_at(edit at) is some(piece) {
    if not are_zeros(piece) { return false }
  }

  true
}
