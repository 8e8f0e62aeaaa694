// Finnish alphabetical order, in which Å, Ä and Ö follow Z, and other accents don't count.
import unicode

// Sorts positions in `names`. Those whose names sort alike keep their order.
pub fn sorted_ids(ids: [Size], names: [Text]) -> List<Size> {
  claim is_permutation(result, ids) and is_sorted(result, names)

  var keyed = ids.map(id => (sort_key(names[id]), id))
  spec unsorted = keyed
  sort_by_key(edit keyed)
  prove unsorted.map(pair => pair.1) == ids
  prove every pair in unsorted { pair.1 < names.size and pair.0 == sort_key(names[pair.1]) }

  keyed.map(pair => pair.1)
}

// A proof can only follow this sort if its keys have been worked out already.
fn sort_by_key(edit keyed: List<(List<Int>, Size)>) {
  claim is_permutation(keyed, old keyed)
  claim every j in 0..keyed.size {
    every i in 0..j { keyed[i].0 <= keyed[j].0 }
  }

  keyed.sort_with((a, b) => a.0 < b.0)
}

pub spec fn is_sorted(ids: [Size], names: [Text]) -> Bool {
  (every id in ids { id < names.size }) and every j in 0..ids.size {
    every i in 0..j { sort_key(names[ids[i]]) <= sort_key(names[ids[j]]) }
  }
}

pub fn sort_key(name: Str) -> List<Int> {
  var key = List<Int>()
  for letter in unicode.name_key(name).chars {
    if place_after_z(letter) is some(place) {
      key.push(Int('z') + place)
    } else {
      for plain in unicode.nfkd(sorts_as(letter) else "{letter}").chars {
        if unicode.category(plain) is not :nonspacing_mark | :modifier_letter {
          key.push(Int(plain))
        }
      }
    }
  }

  key
}

// Taking off accents isn't enough for these.
table sorts_as(letter: Char) -> Str? {
  'ü' or 'ű' => "y"
  'đ' or 'ð' => "d"
  'ǥ'        => "g"
  'ħ'        => "h"
  'ı'        => "i"
  'ĸ'        => "k"
  'ł'        => "l"
  'ŋ'        => "n"
  'œ'        => "oe"
  'ŧ'        => "t"
  'þ'        => "th"
  'ʒ' or 'ǯ' => "z"
  '’'        => "'"
  '–'        => "-"
  else       => none
}

table place_after_z(letter: Char) -> Int? {
  'å'               => 1
  'ä' or 'æ'        => 2
  'ö' or 'ø' or 'õ' => 3
  else              => none
}

test "names sort as they do in Finland" {
  names = ["aho", "Ek", "Émile", "Eskola", "Müller", "Mäki", "Zitting", "Åberg", "Äijälä", "Öhman"]
  expect names.reversed().sorted_by(name => sort_key(name)) == names
}

expect sort_key("A\u{308}ijä") == sort_key("äijä")
expect sort_key("İpek O’Brien") == sort_key("Ipek O'Brien")
expect sort_key("Laine") < sort_key("Łukasik") < sort_key("Lyytinen")

test "nothing in a European name sorts after Ö" {
  latin = List.filled_by(0x180 - 0xc0, at => 0xc0 + at).filter_map(code => Char.of(u32(code)))
  for c in latin.filter(c => unicode.is_letter(c)) + "ǥǧǩʒǯșț’ʹ–\u{331}".char_list() {
    expect sort_key("A{c}") <= sort_key("Aö")
  }
}
