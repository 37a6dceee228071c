// What one call has found out about the library's files. A change to the saved state can't read a
// file, so it asks for a `Reading`, and is tried again with what that found.
import ./library { File }

pub data Piece { file: Frozen<File>, index: Size }

// The pieces to read, and why.
pub type Reading =
  // The next piece of each missing essential. No file is passed over yet, since the laptop may be
  // about to say that it has that piece.
  | at_sign_in(List<Piece>)
  // Those that a choice or a report depends on, and that the call hasn't cleared.
  | before_choosing(List<Piece>)
  // The next piece of everything that waits, in order, as it is now.
  | before_waiting(List<Piece>)
  // The piece whose turn it is.
  | to_send(Piece)

// The last thing that a call learned of a piece. All but an unreadable one are *cleared*: lessons
// are chosen as if it could be sent.
pub type Finding =
  | unreadable
  | read_ahead
  // It wasn't read, but the piece before it was, in its turn. This one is left for its own.
  | presumed
  // It was read before a WAIT, which holds only for that round.
  | rechecked(round: Size)

pub data Loaded { file: Text, index: Size, bytes: List<u8> }

pub type Findings {
  pub readonly passed_over: Set<Text> = Set(),  // the ids of the files that have changed or gone
  pub readonly pieces: Map<(Text, Size), Finding> = Map(),  // by file id and index
  pub readonly loaded: Loaded? = none,  // the last piece that this request has read to send
  round: Size = 0,  // counts the call's requests and holds
}

pub fn Findings.new() -> Findings { Findings {} }

// It's inline, since each choice asks this of every missing essential.
pub inline fn Findings.is_cleared(self, file: Text, index: Size) -> Bool {
  @pieces.get((file, index)) is some(finding) and finding is not :unreadable
}

pub fn Findings.is_rechecked(self, piece: Piece) -> Bool {
  @pieces.get((piece.file.id, piece.index)) == :rechecked(@round)
}

// Each request reads its own piece, and what waits.
pub fn Findings.begin_request(edit self) {
  @loaded = none
  @forget_rechecks()
}

pub fn Findings.forget_rechecks(edit self) { @round += 1 }

// `load` returns a piece's bytes, or none if they can't be read.
pub fn Findings.carry_out<E>(edit self, reading: Reading, load: fn(Piece) -> List<u8>? fails E)
    fails E {
  match reading {
    :at_sign_in(pieces) | :before_choosing(pieces) => for piece in pieces {
      // What the call couldn't read stays that way, even if the file is back.
      is_readable =
        @pieces.get((piece.file.id, piece.index)) != :unreadable and load(piece) is not none
      @pieces[(piece.file.id, piece.index)] = if is_readable { :read_ahead } else { :unreadable }
      if not is_readable and reading is :before_choosing(_) { @passed_over.add(piece.file.id) }
    }
    :before_waiting(pieces) => for piece in pieces {
      // Passing a file over may change what waits, so the rest are left unread.
      if load(piece) is none {
        @passed_over.add(piece.file.id)
        break
      }

      @pieces[(piece.file.id, piece.index)] = :rechecked(@round)
    }
    :to_send(piece) => if load(piece) is some(bytes) {
      @loaded = Loaded { file: piece.file.id, index: piece.index, bytes }
      @pieces[(piece.file.id, piece.index + 1)] = :presumed
    } else {
      @loaded = none
      @passed_over.add(piece.file.id)
    }
  }
}
