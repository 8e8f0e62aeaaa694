// Whether two names are the same. This goes for runners, clubs, classes and courses alike.
import unicode

// Names match if their keys are equal. Case doesn't count, and since the capital of i is İ in
// Turkish, and that of ı is I, neither does the dot on an i.
pub fn key(name: Str) -> Text {
  unicode.nfd(unicode.name_key(name)).replace("ı", "i").replace("i\u{307}", "i")
}

expect key(each("Işık", "IŞIK", "İŞİK")) == key("işik")
expect key(each("Isik", "Íşik", "Ïşik")) != key("işik")
expect key("Żuk") != key("Zuk") and key("OK 77") != key("OK77")

test "every Latin, Greek and Cyrillic letter matches its capital" {
  for code in 0..0x530 {
    letter = "{try Char.of(u32(code))}"
    expect key(unicode.upper(letter)) == key(letter)
  }
}
