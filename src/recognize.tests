import ./lists
import ./published as reader
import ./rules { StartList }
import ./samples { event_of, with_privacy }

// A runner is private unless they're among the `named`.
fn entered(runners: Str, named: Str = "") -> Event {
  with_privacy(
    event_of("A;31;1", "H21;A,H35;A", runners),
    runner => not named.words().has(runner.name),
  )
}

// Publishes the first event's runners at minutes 0, 1, 2 and so on. Returns the minutes that the
// edited event's runners keep, with a dash for a late entry, or else the mistake.
fn kept(first: Event, edited: Event) -> Text {
  list = StartList.checked(first, List.filled_by(first.entries.size, id => Minute(id)))
    else panic("these starts are legal")
  published = reader.parse(lists.render(list, :amended)) catch e { panic("{e.message}") }
  starts = kept_starts(edited, published) catch e { return e.all[0].message }
  starts.map(start => if start is some(row) { "{row.minute}" } else { "-" }).join(" ")
}

const twins = "Blom;a;H21,Berg;a;H21"

fn after_berg(runners: Str, named: Str = "") -> Text {
  kept(entered("Berg;a;H21"), entered(runners, named))
}

fn after_twins(runners: Str, named: Str = "") -> Text {
  kept(entered(twins), entered(runners, named))
}

test "a runner keeps their start, whether or not they were or are private" {
  runners = "Ek;;H21,Berg;a;H21"
  expect kept(entered(runners, each("", "Ek", "Berg")), entered(runners, each("", "Ek", "Berg")))
    == "0 1"
  expect after_berg(each("berg;A;H21", "Berg;a;H21;0:00")) == "0"
}

test "other initials, or another club, class or fixed time, make a late entry" {
  expect after_berg(
    each("Berg Olli;a;H21", "Berg;b;H21", "Berg;;H21", "Berg;a;H35", "Berg;a;H21;0:01")
  ) == "-"
}

test "a club, a class or a published name tells apart the same initials" {
  expect kept(entered("Berg;a;H21,Blom;b;H21,Back;a;H35"), entered("Back;a;H35,Blom;b;H21"))
    == "2 1"
  expect kept(entered(twins, "Blom"), entered(twins, each("", "Berg"))) == "0 1"
  expect kept(entered("Blom;a;H35,Berg;a;H21", "Blom"), entered(twins)) == "- 1"
}

test "lookalikes keep their own starts, whatever the file's order" {
  expect after_twins("Berg;a;H21{each("", ";0:01")},Blom;a;H21", each("", "Berg Blom")) == "1 0"
}

test "lookalikes keep their own starts, even if their names sort alike" {
  orders = ["Müller;a;H21,Myller;a;H21", "Myller;a;H21,Müller;a;H21"]
  (first, edited) = (each(orders), each(orders))
  expect kept(entered(first), entered(edited)) == if first == edited { "0 1" } else { "1 0" }
}

test "a runner who was entered by initials is a lookalike too" {
  event = entered("Berg;a;H21,B.;a;H21", each("B.", "B. Berg"))
  expect kept(event, event) == "0 1"
}

test "a lookalike who isn't private now may have been, so they leave the starts unclear" {
  expect after_berg("Back;a;H21,Berg;a;H21", "Back").contains("belongs to Back or Berg.")
  expect after_berg("Back;a;H21;0:00,Berg;a;H21", "Back").contains("belongs to Berg.")
  expect after_twins("Back;a;H21,{twins}", "Back").contains("belongs to Back or Blom or Berg.")
  expect after_twins("Back;a;H21;0:05,{twins}", "Back") == "- 0 1"
}

test "a guess that could move a lookalike is refused" {
  expect after_twins("Blom;a;H21")
    == "the lists show only B. at 00:00, 00:01, so it's unclear which start, if any, belongs to "
      + "Blom. Give each a fixed time: their published start, or a free one if they're a late entry"
  expect after_berg(twins).contains("belongs to Blom or Berg.")
  expect after_berg("Blom;a;H21;0:00,Berg;a;H21").contains("belongs to Berg.")
  expect after_twins("Blom;a;H21,Bruun;a;H21", "Bruun").contains("belongs to Blom.")
  expect after_twins("Blom;a;H21,Berg;a;{each("H35", "H21;0:00", "H21;0:05")}")
    .contains("belongs to Blom.")
}

test "fixed times settle whose the starts are" {
  expect after_twins("Blom;a;H21;0:00") == "0"
  expect after_twins("Blom;a;H21;0:00,Berg;a;H21", "Berg") == "0 1"
  expect after_twins("{twins},Back;a;H21;0:05") == "0 1 -"
  expect after_berg("Blom;a;H21,Berg;a;H21;0:00", "Blom") == "- 0"
}

// How one of several lookalikes was published, and how they're entered now. A newcomer's fixed time
// is a free one, and anyone else's is their published start.
type Was = absent | named | private
data History { was: Was, is_private: Bool, is_fixed: Bool }

fn event_of_histories(histories: [History], is_edited: Bool) -> Event {
  var rows = List<Text>(), named = "", published = 0
  for at, history in histories {
    name = ["Blom", "Back", "Bruun", "Berg"][at]
    minute = if history.was is :absent { 10 + at } else { published }
    published += Int(history.was is not :absent)
    if history.was is :absent and not is_edited { continue }
    rows.push("{name};a;H21;{if is_edited and history.is_fixed { clock.show(minute) } else { "" }}")
    if not (if is_edited { history.is_private } else { history.was is :private }) {
      named += " {name}"
    }
  }

  entered(rows.join(","), named)
}

fn expect_nobody_moves(histories: [History]) {
  if histories.all(history => history.was is :absent) { return }
  own_starts = List.filled_by(histories.size, at => {
    earlier = histories[..at].count(history => history.was is not :absent)
    if histories[at].was is :absent { "-" } else { "{earlier}" }
  })

  answer = kept(event_of_histories(histories, false), event_of_histories(histories, true))
  may_be_unclear = histories.any(history => history.was is :private)
    and histories.any(history => history.was is not :named and not history.is_fixed)
  expect answer == own_starts.join(" ") or (may_be_unclear and answer.contains("it's unclear"))
}

test "late entries and changes of privacy move nobody, in any mix of up to four lookalikes" {
  set_time_limit(120s)
  for size in 1..=4 {
    for pattern in 0..12.pow(size) {
      expect_nobody_moves(List.filled_by(size, at => {
        kind = pattern / 12.pow(at) % 12
        History { was: Was.all[kind / 4], is_private: kind % 2 == 1, is_fixed: kind % 4 >= 2 }
      }))
    }
  }
}
