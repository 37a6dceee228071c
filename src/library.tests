import system { FakeDisk }
import ./desk { Word }

with Fs, Disk, FileInfo, FileControl = FakeDisk.new()

fn put(path: Str, size: Size, byte: u8 = 'x') {
  Fs.files["library/{path}"] = List.filled(size, byte)
}

fn first_file(lesson: Name) -> Frozen<File> {
  (load("library").lessons.get(lesson) else panic("no such lesson")).essentials[0]
}

test "a lesson's files are listed by name, and cut into pieces" {
  for (name, size) in [("c", 16_385), ("a", 0), ("b", 16_384), (".hidden", 1)] {
    put("sums/essential/{name}", size)
  }

  put("sums/extra/song", 5)
  lesson = load("library").lessons.get("sums") else panic("no such lesson")
  expect lesson.essentials.map(file => file.piece_count()) == [1, 1, 2]
  expect lesson.extras.map(file => file.path) == ["sums/extra/song"]
}

test "a file's id depends on its path and its contents" {
  put("sums/essential/a", 9)
  put("maps/essential/a", 9)
  id = first_file("sums").id
  expect id == first_file("sums").id and id != first_file("maps").id
  put("sums/essential/a", 9, 'y')
  expect id != first_file("sums").id
}

test "a library with a misplaced file is refused" {
  put("sums/essential/a", 9)
  put(each("sums/b", "sums/essentials/b", "sums/essential/b c", "maps/extra/b"), 9)
  expect load("library") fails Misplaced { .. }
}

test "a folder among a lesson's files is refused" {
  put("sums/essential/more/a", 9)
  expect load("library") fails io.Error { .. }
}

test "however its accents are stored, a library has the same files, in the same order" (
  lesson: Word,
  files: [Word; 3],
) {
  for file in files {
    Fs.files["joined/{lesson.joined()}/essential/{file.joined()}"] = List.filled(9, u8('x'))
    put("{lesson.as_typed()}/essential/{file.as_typed()}", 9)
  }

  // The first file may be there in its joined form too.
  twins = [files[0].joined()].filter(_ => each(false, true))
  for twin in twins { put("{lesson.as_typed()}/essential/{twin}", 9) }
  spellings = Set.of(files.map(it => it.as_typed()) + twins)
  if Set.of(files.map(it => it.joined())).size < spellings.size {
    expect load("library") fails Misplaced { .. }
    return
  }

  (stored, joined) = (load("library"), load("joined"))
  expect stored.lessons.keys() == joined.lessons.keys()
  expect stored.files.map((id, file) => "{id} {file.path}")
    == joined.files.map((id, file) => "{id} {file.path}")
  for _, file in stored.files { expect read_piece("library", file, 0) == "xxxxxxxxx" }
}

// Joining would make both of these U+00C5.
test "a name that's valid as it's stored isn't changed" {
  for name in ["\u{212b}", "A\u{30a}"] { put("{name}/essential/a", 9) }
  expect load("library").lessons.keys() == ["\u{c5}", "\u{212b}"]
}
