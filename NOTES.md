# Notes

## Open questions about the spec
- **Is a family's request a rule or a wish?** It's taken as a rule, since a child can't be left alone. The starting window grows if it has to.
- **Which matters more, a short window or separating clubmates?** Separating them. The spec only lets entry counts and fixed times excuse consecutive clubmates.
- **Which matters more, a short window or an even draw for parents?** The window. One parent of a family usually starts near the first start, and it's often the same one in every draw. Drawing lots for who goes first would be fairer, and could lengthen the window.
- **What counts as an alternative that the program has found?** One with fewer consecutive clubmates in the whole event: another attempt, or the way that one attempt separated one class, or all the classes of one first checkpoint. Any class that's in the way is then separated as in that attempt too. A class isn't improved at an equal or greater cost to others, and its note still says that nothing better was found.
- **Does a vacancy separate two clubmates?** No, since it may never be filled.
- **Should vacancies be kept away from the first starts?** They're drawn like runners, so one may come too early for someone who enters on the day.
- **Should a club's name be checked?** There's no list of clubs, so a misspelled or shortened name is another club, whose runners may follow their real clubmates with no note. A dash is a club too.
- **Should the classes of one course start in blocks?** The spec says that classes are interleaved, so they take turns.

## Rules that must always hold
1. Every runner gets exactly one start, never before the first start, and a runner with a fixed time gets that time.
2. Nobody starts less than the course's interval after someone else on that course, whatever their classes.
3. Nobody starts in the same minute as someone who is heading to the same first checkpoint.
4. Parents start at least as far apart as their family asked.
5. Clubmates aren't consecutive in a class, unless entry counts or fixed times leave no alternative that the program has found. Then the organizer is told.
6. A vacancy is a real start: a late entry who takes it breaks neither rule 2 nor rule 3.
7. The list by minute and the list by club each show every start once, at the same time.

## Other rules
- Fixed times that break one of rules 1 to 4 are refused, and nothing is drawn.
- Names of runners, clubs, classes and courses match whatever their case or spacing. A club is printed as it was first written.
- Invisible characters, such as soft hyphens and zero-width spaces, are dropped. A row with a control character or a mark that changes the direction of text is refused.
- The same name twice in one club, or twice with no club, is refused as a double entry, even in different classes.
- A runner with no club is nobody's clubmate.
- Intervals and families' gaps are whole minutes from 1 to 1,440, a class has at most 1,440 vacancies, and a time in the file is at most 47:59. Drawn times have no limit.
- Lines end with LF or CR LF. A comment with another kind of line break inside it is refused, since it could hide a row.
- A spreadsheet's error is `#N/A`, `#PUUTTUU`, or # and a word in capitals that ends with ! or ?. So the comment `#HUOM!` is refused, and `# HUOM!` isn't.
- An event with no runners or vacancies is refused.
- Any number of runners may start in one minute, if they head to different first checkpoints.
- The classes of a course take turns in proportion to their sizes, except that a class goes early for the first parent of a family.
- Vacancies are drawn among their class's starts. Where clubmates have to be consecutive, the draw tries to put the vacancies between them.
- The list by club is in Finnish alphabetical order, by club and then by name as written. Runners with no club follow, and then the vacancies.
- The lists don't show first checkpoints or families' requests, since they're public.
