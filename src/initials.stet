// What the lists show of a private runner's name.
import unicode

// An accent may have been typed apart from its letter, so an initial is a whole grapheme.
pub fn of(name: Str) -> Text {
  unicode.words(name).map(word => "{unicode.first_graphemes(word, 1)}.").join(" ")
}

expect of("Berg Olli") == "B. O."
expect of("Kim") == "K."
expect of("Öhman Åsa") == "Ö. Å."
expect of("O\u{308}hman E\u{323}\u{302}va") == "O\u{308}. E\u{323}\u{302}."
expect of("von Essen Anna-Liisa") == "v. E. A."
expect of("O'Brien J.P.") == "O. J."
expect of("山田 太郎") == "山. 太."
