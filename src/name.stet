// The names that people type, for members, plays, roles, scenes, languages and places.
import unicode

// What's saved is read back as a Text, since it may be from before one of these rules.
pub type Name = Text
  where is_name(it), "must be 1 to 100 printable characters, with no space at either end",
    it.char_list().any(shows), "must have a letter, number, punctuation mark or symbol that shows"

fn is_name(text: Str) -> Bool {
  1 <= text.char_count() <= 100
    and unicode.trim(text) == text
    and not text.char_list().any(char => char.is_unsafe_to_print())
}

// Unicode counts this as a symbol.
const braille_blank: Char = '\u{2800}'

fn shows(char: Char) -> Bool {
  is_number = unicode.category(char) is :decimal_number | :letter_number | :other_number
  (unicode.is_letter(char) or is_number or unicode.is_punctuation_or_symbol(char))
    and not unicode.is_default_ignorable(char)
    and char != braille_blank
}

// Names with the same key are the same name. A Yoruba or Igbo letter such as "ọ" can be typed as
// one character or as two, and neither that nor case makes a difference.
pub fn key(name: Str) -> Text { unicode.name_key(name) }

test is_name {
  "Ẹlẹ́ṣin Ọba"    => true
  ""              => false
  " Sidi"         => false
  "Si\ndi"        => false
  "ọ".repeat(100) => true
  "a".repeat(101) => false
}

expect key("\u{1ECC}ba") == key("o\u{323}BA") and key("Ọba") != key("Oba")
