// How a file's pieces are sent, and what they cost. The costs are upper limits, so a plan that fits
// them is sure to fit.
import ./library { File, piece_size }
import ./wire

// The line in front of a piece, apart from its file's path.
const max_header_size = 64

// The line that confirms a piece and asks for the next.
pub const max_confirmation_size = 36

// The path of a file whose name, and whose lesson's, are as long as names can be.
const max_path_size = 64 + "/essential/".size + 64

// The most that any piece costs.
pub const max_cost =
  wire.cost(max_header_size + max_path_size + piece_size) + wire.cost(max_confirmation_size)

pub fn frame(file: File, index: Size, bytes: [u8]) -> List<u8> {
  require index < file.piece_count(), bytes.size == file.piece_length(index)
  claim wire.cost(result.size) + wire.cost(max_confirmation_size) <= cost(file, index)
  claim result.ends_with(bytes)

  proof wire.has_few_digits(index, 10)
  proof wire.has_few_digits(file.piece_count(), 10)
  proof wire.has_few_digits(bytes.size, 5)
  checksum = Int(file.checksums[index]).hex(8)
  header = "PIECE {file.id} {index} {file.piece_count()} {bytes.size} {checksum} {file.path}\n"
  concat([header, bytes])
}

// The cost of sending one piece once, and of hearing that it arrived.
pub fn cost(file: File, index: Size) -> Size {
  wire.cost(max_header_size + file.path.size + file.piece_length(index))
    + wire.cost(max_confirmation_size)
}

// What the pieces after the first `held` cost, one by one.
pub spec fn total_after(file: File, held: Int) -> Int {
  decreases file.checksums.size - held
  claim result >= 0

  if not 0 <= held < file.checksums.size { return 0 }
  length = min(piece_size, file.size - held * piece_size)
  size = max_header_size + file.path.size + length
  size + max_confirmation_size + (size.ceil_div(1_200) + 1) * 144 + total_after(file, held + 1)
}

// The cost of all the pieces after the first `held`.
pub fn cost_of_rest(file: File, held: Size) -> Size {
  require held < file.piece_count()
  claim result == total_after(file, held)

  last = file.piece_count() - 1
  (last - held) * cost(file, held) + cost(file, last)
}
