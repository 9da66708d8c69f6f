// Each row is one letter, in every way that it may be typed.
const letters: List<Text> = [
  "a A á Á a\u{301} A\u{301}",
  "e E é É e\u{301} E\u{301}",
  "i I í Í i\u{301} I\u{301}",
  "o O ó Ó o\u{301} O\u{301} o\u{200b}\u{301}",
  "u U ú Ú u\u{301} U\u{301} ü Ü u\u{308} U\u{308}",
  "n N",
  "ñ Ñ n\u{303} N\u{303}",
  "è È e\u{300} E\u{300}",
  "ö Ö o\u{308} O\u{308}",
  "ń Ń n\u{301} N\u{301}",
]

test "names match just when they have the same letters, however those were typed" {
  (one, other) = (each(letters), each(letters))
  for a in one.words() {
    for b in other.words() {
      expect (name_key("{a}b{a} s{a}l") == name_key("{b}b{b} s{b}l")) == (one == other)
    }
  }
}
