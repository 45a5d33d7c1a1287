// Whether each code point has any of these properties, going by Unicode's own lists.
fn code_points_with(properties: [Str]) -> List<Bool> {
  var has = List.filled(0x110000, false)
  for property in properties {
    ranges = unicode.property_ranges(property) else panic("Unicode has that property")
    for range in ranges.chunks(2) {
      for code in range[0]..=range[1] { has[code] = true }
    }
  }

  has
}

test "any one character is a name just if it shows" {
  set_time_limit(120s)
  inked = code_points_with(["Letter", "Number", "Punctuation", "Symbol"])
  ignorable = code_points_with(["Default_Ignorable_Code_Point"])
  var misjudged = List<Text>()
  for code in 0..inked.size {
    char = Char.of(u32(code)) else continue
    shows = inked[code] and not ignorable[code] and code != 0x2800
    if (Name.of("{char}") is not none) != shows { misjudged.push("U+{code.hex(4)}") }
  }

  expect misjudged.first_items(5).join(" ") == ""
}

type Unseen = Int where 0 <= it < 8

const unseen: List<Text> = [
  "\u{200B}",
  "\u{FEFF}",
  "\u{AD}",
  "\u{3164}",
  "\u{2800}",
  "\u{301}",
  "\u{FE0F}",
  "\u{2060} \u{2060}",
]

type Padding = List<Unseen> where it.size <= 16

test "characters that don't show are a name only with one that does" (
  before: Padding,
  after: Padding,
) {
  (start, end) = (before.map(at => unseen[at]).join(""), after.map(at => unseen[at]).join(""))
  expect Name.of("{start}{end}") is none and Name.of("{start}?{end}") is not none
}
