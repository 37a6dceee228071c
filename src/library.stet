// The lessons on the server's disk, in LESSON/essential/FILE and LESSON/extra/FILE. They're listed
// and checksummed once, at startup.
import codec
import crc
import io
import sha256 { Sha256 }
import ./names { Name }

// A broken call loses one piece at most. Every piece but a file's last has this size.
pub const piece_size = 16_384

// `id` changes with the path or the contents, so pieces of two versions are never joined. There's
// a checksum for each piece, and an empty file has one empty piece. `stored_at` is the path as the
// disk spells it.
pub data File { id: Text, path: Text, stored_at: Text, size: Size, checksums: List<u32> }
  where id.size <= 16
    and checksums.size == max(size.ceil_div(piece_size), 1)
    and checksums.size < 1 << 32

pub data Lesson { essentials: List<Frozen<File>>, extras: List<Frozen<File>> }

pub type Library {
  pub readonly lessons: Map<Name, Lesson> = Map(),
  pub readonly files: Map<Text, Frozen<File>> = Map(),
}
  claim every id, file in @files { file.id == id }

// Something in the library's folder that doesn't belong there. Skipping it could leave a lesson
// without a file that it needs, so the server doesn't start.
pub data Misplaced { path: Text, problem: Text }

pub Misplaced is Shown {
  fn text(self) -> LogLine { "in the library, {@path}: {@problem}" }
}

pub fn File.piece_count(self) -> Size { @checksums.size }

pub fn File.piece_length(self, index: Size) -> Size {
  require index < @piece_count()

  min(piece_size, @size - index * piece_size)
}

pub fn Library.new() -> Library { Library {} }

pub fn Library.add(edit self, name: Name, take lesson: Lesson) {
  for file in lesson.essentials + lesson.extras { @files[file.id] = file }
  @lessons[name] = lesson
}

pub fn load(folder: Path) -> Library {
  var library = Library {}
  for (name, stored_at) in list_entries(folder, "") {
    library.add(name, load_lesson(folder, name, stored_at))
  }

  library
}

fn load_lesson(folder: Path, name: Name, lesson_at: Str) -> Lesson {
  var lesson = Lesson { essentials: [], extras: [] }
  for (kind, stored_at) in list_entries(folder, lesson_at) {
    path = "{name}/{kind}"
    match kind[..] {
      "essential" => lesson.essentials = load_files(folder, path, stored_at)
      "extra" => lesson.extras = load_files(folder, path, stored_at)
      else => fail Misplaced { path, problem: "a lesson holds only essential/ and extra/" }
    }
  }

  if lesson.essentials.is_empty() {
    fail Misplaced { path: name, problem: "a lesson needs an essential file" }
  }

  lesson
}

fn load_files(folder: Path, parent: Str, parent_at: Str) -> List<Frozen<File>> {
  list_entries(folder, parent_at)
    .map(((name, stored_at)) => Frozen.of(load_file(folder, "{parent}/{name}", stored_at)))
}

fn load_file(folder: Path, path: Str, stored_at: Str) -> File {
  source = io.open(locate(folder, stored_at))
  size = source.size()
  var hash = Sha256(), checksums = List<u32>()
  hash.add("{path}\n")
  for at in 0..max(size, 1) by piece_size {
    piece = source.read_exact(at, min(piece_size, size - at)) else fail source.error(:changed)
    hash.add(piece)
    checksums.push(crc.crc32(0, piece))
  }

  File { id: codec.hex(hash.digest()[..8]), path, stored_at, size, checksums }
}

// Fails if the piece is no longer what it was at startup, so no data is spent on sending it.
pub fn read_piece(folder: Path, file: File, index: Size) -> List<u8> {
  source = io.open(locate(folder, file.stored_at))
  piece =
    source.read_exact(index * piece_size, file.piece_length(index)) else fail source.error(:changed)
  if source.size() != file.size or crc.crc32(0, piece) != file.checksums[index] {
    fail source.error(:changed)
  }

  piece
}

// Returns each entry's name and where it's stored, in order of name. Leaves out hidden files, such
// as .DS_Store.
fn list_entries(folder: Path, parent: Str) -> List<(Name, Text)> {
  var entries = Map<Name, Text>()
  for listed in io.list_names(if parent.is_empty() { folder } else { locate(folder, parent) }) {
    if listed.starts_with(".") { continue }
    name = names.parse(listed) else fail Misplaced {
      path: "{parent}/{listed}",
      problem: "a name has up to 64 bytes of letters, digits, dots, dashes and underscores",
    }

    if entries.has(name) {
      fail Misplaced {
        path: "{parent}/{name}",
        problem: "two entries have this name, with their accents stored in different ways",
      }
    }

    entries[name] = if parent.is_empty() { listed } else { "{parent}/{listed}" }
  }

  entries.map((name, stored_at) => (copy name, copy stored_at)).sorted()
}

fn locate(folder: Path, path: Str) -> Path {
  folder.inside(path) else panic("a path that's made of names stays in its folder")
}
