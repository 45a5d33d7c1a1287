// The names that people type, for members, plays, roles, scenes, languages and places.
import unicode

pub type Name = Text
  where is_name(it), "must be 1 to 100 printable characters, with no space at either end"

fn is_name(text: Str) -> Bool {
  1 <= text.char_count() <= 100
    and unicode.trim(text) == text
    and not text.char_list().any(char => char.is_unsafe_to_print())
}

// Names with the same key are the same name. A Yoruba or Igbo letter such as "ọ" can be typed as
// one character or as two, and neither that nor case makes a difference.
pub fn key(name: Str) -> Text { unicode.name_key(name) }

test is_name {
  "Ẹlẹ́ṣin Ọba"    => true
  ""              => false
  " Sidi"         => false
  "Si\ndi"        => false
  "ọ".repeat(100) => true
  "a".repeat(101) => false
}

expect key("\u{1ECC}ba") == key("o\u{323}BA") and key("Ọba") != key("Oba")
