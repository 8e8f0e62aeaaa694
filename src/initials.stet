// What the lists show of a private runner's name.
import unicode

// An accent may have been typed apart from its letter, so an initial is a whole grapheme.
pub fn of(name: Str) -> Text {
  unicode.words(name).map(word => "{unicode.first_graphemes(word, 1)}.").join(" ")
}

// Someone may also have been entered under such a name.
pub fn look_like(name: Str) -> Bool {
  unicode.words(name)
    .all(word => word.strip_suffix(".") is some(rest) and unicode.grapheme_count(rest) == 1)
}

expect of("Berg Olli") == "B. O."
expect of("Kim") == "K."
expect of("Öhman Åsa") == "Ö. Å."
expect of("O\u{308}hman E\u{323}\u{302}va") == "O\u{308}. E\u{323}\u{302}."
expect of("von Essen Anna-Liisa") == "v. E. A."
expect of("O'Brien J.P.") == "O. J."
expect of("山田 太郎") == "山. 太."
expect not look_like(each("Berg O.", "B. Olli", "B.O.", "B", "."))

test "any name's initials look like initials" (name: Text) { expect look_like(of(name)) }
