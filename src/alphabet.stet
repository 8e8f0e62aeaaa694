// Finnish alphabetical order, in which Å, Ä and Ö follow Z, and other accents don't count.
import unicode

pub fn sort_key(name: Str) -> List<Int> {
  var key = List<Int>()
  for letter in unicode.name_key(name).chars {
    if place_after_z(letter) is some(place) {
      key.push(Int('z') + place)
    } else {
      base = unicode.nfd("{if letter == 'ü' { 'y' } else { letter }}").chars.first()
        else panic("a letter decomposes to at least one character")
      key.push(Int(base))
    }
  }

  key
}

table place_after_z(letter: Char) -> Int? {
  'å'               => 1
  'ä' or 'æ'        => 2
  'ö' or 'ø' or 'õ' => 3
  else              => none
}

test "names sort as they do in Finland" {
  names = ["aho", "Ek", "Émile", "Eskola", "Müller", "Mäki", "Zitting", "Åberg", "Äijälä", "Öhman"]
  expect names.reversed().sorted_by(name => sort_key(name)) == names
}

expect sort_key("A\u{308}ijä") == sort_key("äijä")
