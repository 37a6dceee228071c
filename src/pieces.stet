// How a file's pieces are sent, and what they cost. The costs are upper limits, so a plan that fits
// them is sure to fit.
import ./library { File }
import ./wire

// The line in front of a piece, apart from its file's path.
const max_header_size = 64

// The line that confirms a piece and asks for the next.
pub const max_confirmation_size = 36

pub fn frame(file: File, index: Size, bytes: [u8]) -> List<u8> {
  require index < file.piece_count(), bytes.size == file.piece_length(index)
  claim wire.cost(result.size) + wire.cost(max_confirmation_size) <= cost(file, index)

  proof wire.has_few_digits(index, 10)
  proof wire.has_few_digits(file.piece_count(), 10)
  proof wire.has_few_digits(bytes.size, 5)
  checksum = Int(file.checksums[index]).hex(8)
  header = "PIECE {file.id} {index} {file.piece_count()} {bytes.size} {checksum} {file.path}\n"
  concat([header, bytes])
}

// The cost of sending one piece once, and of hearing that it arrived.
pub fn cost(file: File, index: Size) -> Size {
  wire.cost(max_header_size + file.path.size + file.piece_length(index))
    + wire.cost(max_confirmation_size)
}

// The cost of all the pieces after the first `held`.
pub fn cost_of_rest(file: File, held: Size) -> Size {
  require held < file.piece_count()

  last = file.piece_count() - 1
  (last - held) * cost(file, held) + cost(file, last)
}
