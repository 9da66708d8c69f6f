// Names as a reader sees them. Text that's pasted from a web page or a spreadsheet often has
// no-break spaces and invisible marks in it.
import unicode

pub type Name = Text where is_printable(it), "can't be blank or have control characters"

fn is_printable(text: Str) -> Bool {
  text.chars.any(char => not char.is_space() and not unicode.is_default_ignorable(char))
    and not text.chars.any(char => char.is_unsafe_to_print())
}

// People often leave these accents out. Any other mark makes another letter, as in ñ.
table without_accent(letter: Char) -> Char {
  'á'        => 'a'
  'é'        => 'e'
  'í'        => 'i'
  'ó'        => 'o'
  'ú' or 'ü' => 'u'
  else       => letter
}

// Names have the same key if they have the same words, whatever their case and Spanish accents.
pub fn name_key(name: Str) -> Text {
  var visible = ""
  for char in name.chars {
    if not unicode.is_default_ignorable(char) { visible.push_char(char) }
  }

  // This is in lower case, with each accented letter as one character.
  folded = unicode.name_key(unicode.words(visible).join(" "))
  var key = ""
  for letter in folded.chars { key.push_char(without_accent(letter)) }
  key
}

pub fn repeated_keys(names: [Name]) -> Set<Text> {
  var seen = Set<Text>(), repeated = Set<Text>()
  for name in names {
    key = name_key(name)
    if not seen.add(key) { repeated.add(key) }
  }

  repeated
}
