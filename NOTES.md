# Notes

## Rules that must always hold
Rules 1 to 7 hold for drawn and amended lists alike. In an amendment, kept starts count as fixed times. Runners are *lookalikes* if they have the same initials, club and class, as twins may.
1. Every runner gets exactly one start, never before the first start, and a runner with a fixed time gets that time.
2. Nobody starts less than the course's interval after someone else on that course, whatever their classes.
3. Nobody starts in the same minute as someone who is heading to the same first checkpoint.
4. Parents start at least as far apart as their family asked, even if the starting window has to grow.
5. Clubmates aren't consecutive in a class, unless entry counts or fixed times leave no alternative that the program has found. Then the organizer is told. A class never has more consecutive clubmates than if its runners without fixed times went after the others, in their best order.
6. A vacancy is a real start: a late entry who takes it breaks neither rule 2 nor rule 3.
7. The list by minute and the list by club each show every start once, at the same time.
8. A runner whose own entry hasn't changed never moves from their published start. Late entries and changes of privacy, alone or together, move nobody, unless a newcomer is fixed at someone's published time. The limit is that the files can't show that one lookalike has replaced another, or had their name corrected. Rows of initials may then change hands, whatever `--from` says.
9. An amendment never gives a new start to a runner without a fixed time unless a note names them.
10. Whatever the program prints reads back, and amending lists with the event that produced them changes no start and no vacancy.
11. Neither list shows more of a private runner's name than their initials.
12. With the same seed, making a runner private changes nobody's start.

## Other rules

### Reading an event
- Invisible characters, such as soft hyphens and zero-width spaces, are dropped. A row with a control character or a mark that changes the direction of text is refused.
- Lines end with LF or CR LF. A comment with another kind of line break inside it is refused, since it could hide a row.
- A spreadsheet's error is `#N/A`, `#PUUTTUU`, or # and a word in capitals that ends with ! or ?. So the comment `#HUOM!` is refused, and `# HUOM!` isn't.
- In names of runners, clubs, classes and courses, i, I, ı and İ all match each other, and the number of spaces between words is ignored.
- A runner can't be called `(vacant)`, nor a club `(No club)` or `(Vacancies for late entries)`.
- `[private]` names one runner on each row, as a family does.
- A no-break space divides a name's words as any space does. A name that begins with [ can't be listed in `[private]`, where it reads as a heading.
- The same name twice in one club, or twice with no club, is refused as a double entry, even in different classes.
- There's no list of clubs, so any other spelling is another club, with no note. A dash is a club too.
- Intervals and families' gaps are whole minutes from 1 to 1,440, a class has at most 1,440 vacancies, and a time in the file is at most 47:59. Drawn times have no limit.
- An event with no runners or vacancies is refused. In an amendment, the vacancies that count are those that survive from the lists, so every runner may withdraw.
- Fixed or kept starts that break one of rules 1 to 4 are refused, and only the first breach is reported.

### Drawing
- Separating clubmates outranks a short window, which outranks an even draw for parents.
- A runner with no club is nobody's clubmate, and a vacancy separates nobody, since it may never be filled.
- An alternative in rule 5 is one with fewer consecutive clubmates in the whole event: another attempt, or the way that one attempt separated one class, or all the classes of one first checkpoint. Any class that's in the way is then separated as in that attempt too. So no class is improved at an equal or greater cost to others, and its note still says that nothing better was found.
- Any number of runners may start in one minute, if they head to different first checkpoints.
- The classes of a course take turns in proportion to their sizes, except that a class goes early for the first parent of a family.
- A fixed time is late for a class if the other classes leave it enough minutes before then. The class's runners and vacancies are drawn before such a time, unless that takes more consecutive clubmates or breaks a family's gap. On a course that's busy until after a fixed time, even a helper's, the classes keep taking turns.
- Vacancies are drawn among their class's starts, so one may be early. Where clubmates have to be consecutive, the draw tries to put the vacancies between them.

### The lists
- The list by club is in Finnish alphabetical order, by club and then by name as written. Runners with no club follow, and then the vacancies. A club is printed as it was first written.
- Initials keep their case, and only spaces divide a name's words, so von Essen Anna-Liisa is `v. E. A.` A private runner's row is still sorted by their full name.
- Private lookalikes whose names sort alike, such as Müller and Myller, are listed by their exact spelling, in which ı isn't i, and not by time.
- The lists don't show first checkpoints or families' requests, since they're public.

### Amending
- Published lists whose summary miscounts their runners or vacancies are refused, since a runner who was lost from both lists would be moved. A byte order mark, spaces at the ends of lines, and extra or missing line breaks at the end of the file are accepted.
- A row of initials can belong to any lookalike, private now or not, unless the lists have their full name or they have another fixed time. Those who are left share the rows in one of two ways, or else the amendment is refused as unclear:
  - *By fixed times,* if they all have one, or if fixed times claim every row and the rest are shown by name. The rest are then late entries.
  - *In the order of the list by club,* if there's one row each and no fixed time disagrees. If one who is still shown by initials has no fixed time, they all have to be shown that way.
- An amendment knows a class by its name, so renaming one makes late entries of its runners, and drops its vacancies.
- A withdrawn runner's row becomes a vacancy. A vacancy is dropped if it's before the first start, or clashes with a kept or fixed runner, or with a surviving vacancy that's higher in the published list by minute.
- A late entry without a fixed time gets a vacancy of their class, or a new minute that disturbs nobody. The fewest consecutive clubmates decides, then a vacancy before a new minute, and then the earliest.
- Late entries are first all placed in the file's order. Each class that then has consecutive clubmates is tried once more, and this time an entry goes to the end of the class, or waits for later ones, if that keeps clubmates apart. The second try only stands if it leaves fewer. It moves nobody in another class, so a parent who is placed again has to fit around their partner.
- Every amendment's notes give its counts, and then its late entries, withdrawals, runners recognized by initials and consecutive clubmates. Runners are in the order of the list by minute. One who is recognized by initials counts as kept, and gets that note unless they have a fixed time, even if they're no longer private.
- A `--from` that's more than 12 hours before the first start is refused as a wrong option, and the message suggests that time after midnight.
- Problems are reported in this order: a wrong option or an unreadable file, mistakes in the event, a `--from` that's too early, mistakes in the lists, and then starts that are unclear or clash. If `--from` is too early, fixed times that clash count as mistakes in the event.
