// The names of bundles, grades, lessons and files. Each is one word of the protocol.
must not panic

import unicode

// A name can't begin with a dot, so a laptop can safely use it as a file's name.
pub type Name = Text where is_name(it)

pub fn is_name(text: Str) -> Bool {
  1 <= text.size <= 64 and text[0] != '.' and text.chars.all(c => is_name_char(c))
}

// A Mac may store an accent apart from its letter. Text that's already a name stays as it is.
pub fn parse(text: Str) -> Name? { Name.of(text) else Name.of(unicode.nfc(text)) }

fn is_name_char(c: Char) -> Bool { c is '0'..='9' | '-' | '_' | '.' or unicode.is_letter(c) }

expect is_name(each("fractions-2.pdf", "año_ñawi", "x".repeat(64)))
expect not is_name(each("", "..", ".hidden", "a/b", "a b", "a\n", "x".repeat(65)))
expect parse(each("\u{301}a", "q\u{301}", "o\u{301} a", "o\u{301}".repeat(33))) is none
