// The names of bundles, grades, lessons and files. Each is one word of the protocol.
must not panic

const name_bytes = ascii_set_where(c => c is 'a'..='z' | 'A'..='Z' | '0'..='9' | '-' | '_' | '.')

// A name can't begin with a dot, so a laptop can safely use it as a file's name.
pub type Name = Text where is_name(it)

pub fn is_name(text: Str) -> Bool {
  1 <= text.size <= 64 and text[0] != '.' and text.bytes.all(byte => name_bytes.has(byte))
}

expect is_name("fractions-2.pdf") and is_name("x".repeat(64))
expect not is_name(each("", "..", ".hidden", "a/b", "a b", "a\n", "x".repeat(65)))
