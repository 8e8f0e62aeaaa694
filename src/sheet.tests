fn mistakes_in(file: [u8]) -> List<Mistake> {
  _ = read_rows(file) catch e { return e.all }
  []
}

test "rows keep their line and section, and comments and blank lines are skipped" {
  expect read_rows("# Spring\n[courses]\nA; 31; 2\n\n[Runners]\n  # none yet\nAino;;D21") == [
    Row { line: 3, section: :courses, cells: ["A", "31", "2"] },
    Row { line: 7, section: :runners, cells: ["Aino", "", "D21"] },
  ]
}

test "a spreadsheet's byte-order mark, line endings, tabs and blank cells are accepted" {
  expect read_rows("\u{feff}[runners];;;\r\n;;;\r\n Aino\u{a0} Ojala \tKR\tD21\t\t\r\n")
    == [Row { line: 3, section: :runners, cells: ["Aino Ojala", "KR", "D21"] }]
}

test "a row needs a known heading above it" {
  expect mistakes_in("A; 31; 2") == only_mistake(1, "expected a heading such as [event]").all
  expect mistakes_in("\n[radat]")
    == only_mistake(
      2,
      "[radat] isn't one of the headings [event], [courses], [classes], [runners], [families], [private]",
    ).all
}

test "every row with too many cells is reported" {
  expect mistakes_in("[courses]\nA;31;2;x\nB;31;2\nC;31;2;;x").map(mistake => mistake.line)
    == [2, 4]
}

test "text that can't be printed faithfully is refused" {
  latin_1: [u8] = ['M', 0xe4, 'k', 'i']
  expect mistakes_in(concat(["[runners]\n", latin_1, ";KR;H21"]))
    == only_mistake(2, "this line isn't UTF-8, so save the file again as UTF-8").all
  expect mistakes_in("[runners]\nAino{each("\u{1b}[2J", "\u{202e}")};KR;D21")
    == only_mistake(2, "this line has a control character").all
}

test "a comment can't swallow a row that an editor shows on the next line" {
  line_break = each("\r", "\u{85}", "\u{2028}")
  expect mistakes_in("[runners]\n# Late entries{line_break}Aino;KR;D21")
    == only_mistake(2, "this comment has an unusual line break, which could hide a row").all
  expect read_rows("[runners]\n# Late entries\r\r\nAino;KR;D21").size == 1
}

test "a spreadsheet's error in place of a name isn't skipped as a comment" {
  expect mistakes_in("[runners]\n#N/A\tKR\tD21")
    == only_mistake(
      2,
      "#N/A looks like a spreadsheet's error. If it's a comment, put a space after the #",
    ).all
}

test "comments aren't taken for a spreadsheet's errors" {
  comment = each("#", "####", "# HUOM!", "#Huom!", "#H21; A", "#Aino; #N/A; D21", "# #N/A; KR; D21")
  expect read_rows("[runners]\n{comment}") == []
}
