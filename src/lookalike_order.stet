// The order of lookalikes, who are runners with the same initials, club and class. The list by club
// prints their rows in this order, and an amendment gives the rows back in it. So changing it would
// swap twins' starts in lists that have already been published.
import unicode
import ./alphabet

// `spelling` orders names that sort alike, such as Müller and Myller. It isn't a `matching.key`,
// which takes accents apart and ı for i, and so would order some of them the other way. It leaves
// no tie either, since names with the same spelling match, and one club can't enter both.
pub data Rank { alphabetical: List<Int>, spelling: Text }
pub Rank is Ordered

pub fn rank(name: Str) -> Rank {
  Rank { alphabetical: alphabet.sort_key(name), spelling: unicode.name_key(name) }
}

expect rank("Müller Anna") < rank("Myller Otto") < rank("Müller Otto") < rank("Mäki Anna")
expect rank("MÜLLER Otto") == rank("Müller Otto")
