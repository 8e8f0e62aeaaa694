# startlist

Draws the start times for an orienteering race. It interleaves the classes into a short window, keeps apart runners who could follow each other, gives parents time to trade off child care, and prints the starts by minute and by club, with vacancies for late entries.

    stet release -o out/startlist
    out/startlist example.txt > lists.txt    # a new draw
    out/startlist example.txt --seed 1       # the same draw every time

The lists give their seed, which repeats the draw for the same file. Any change to the entries draws everyone again, so once the lists are published, amend them with `--keep` (see "Amending published lists").

If clubmates are consecutive in a class, a note on standard error says why. The exit code is 1 for mistakes in the event or the published lists, 2 for a wrong option or a file that can't be read, and 3 if the lists or a note couldn't be written.

## The event file

It's UTF-8 text, and example.txt is a whole one. Cells are separated by semicolons or tabs, with no quoting, so rows can be pasted from a spreadsheet.

    [event]
    name; Iltarastit
    first start; 18:00

    [courses]
    # course; first checkpoint; interval in minutes
    A; 31; 2
    B; 31; 2

    [classes]
    # class; course; vacancies, if any
    H40; A; 1
    D40; B

    [runners]
    # name; club, if any; class; fixed start, if any
    Virtanen Mikko; Korven Kiertäjät; H40
    Virtanen Liisa; Korven Kiertäjät; D40
    Nieminen Oskari; ; H40; 18:10

    [families]
    # runner; runner; minutes apart
    Virtanen Mikko; Virtanen Liisa; 45

    [private]
    # runner
    Nieminen Oskari

- A line that begins with # is a comment. A spreadsheet's error, such as `#N/A` or `#PUUTTUU!`, is refused in any cell.
- Names match whatever their case, and i, I, ı and İ count as one letter. Only the number of spaces between words is ignored, so `OK 77` and `OK77` are two clubs.
- Times are written 18:10 or 18.10. After midnight they count on, as in 24:10.
- Either parent may start first, and that one usually starts early (see "How fair the draw is"). To choose, give one a fixed start. For three adults, write a row for each two who need to be apart.
- If runners in different clubs have the same name, a family writes `Virtanen Mikko (Korven Kiertäjät)`, or `Virtanen Mikko ()` for one with no club.
- `[private]` is optional, and names one runner on each row, as a family does. Both lists show only their initials, so Nieminen Oskari is `N. O.`, and von Essen Anna-Liisa is `v. E. A.` Their rows are still sorted by their full names, and nobody's start changes. Messages on standard error use full names, so don't publish those.
- A runner can't be called `(vacant)`, nor a club `(No club)` or `(Vacancies for late entries)`.

## Amending published lists

Edit the event file, and give the program the lists that you published. Say that those came from example.txt with seed 1. Salo Joonas withdraws, so you delete his row, and you add a late entry to `[runners]`:

    Niemi Juha; Suon Samoojat; H21

Then print the lists again. Use a new file, since the shell would empty lists.txt before it's read:

    out/startlist example.txt --keep lists.txt > amended.txt

Niemi takes the vacancy at 11:09, Salo's 11:24 becomes vacant, and nobody else moves. On the day, add `--from 11:15` to place no late entry before then, and Niemi gets 11:24. Nothing is random. Next time, keep amended.txt.

Every amendment says on standard error what it did:

    startlist: note: kept 26, late entries 1, withdrawn 1
    startlist: note: late entry: Niemi Juha (H21) at 11:09
    startlist: note: withdrawn: Salo Joonas (H21) from 11:24

**Read these notes before you publish.** Another race's lists, a renamed class or club and an event file that's cut short are all accepted, and only show up here. A changed entry is both a late entry and a withdrawal. Any notes by initials follow, and then those about clubmates.

- **Who stays.** Runners are recognized by name and club. Each keeps their start, unless the event gives them another class or a different fixed time. Those changes count as a withdrawal and a late entry.
- **A respelled name or club** counts as that too. To keep the runner's start, give it as their fixed time. Nieminen Oskari was published at 11:18, so correct him with `Nieminen Oskar; ; H21; 11:18`.
- **Private runners** are recognized by their initials, club and class. So you can add a runner to `[private]` after publishing, or take them off it, and they keep their start. Anyone who was published by initials and has no fixed time gets a note such as `by initials: Berg Onni (H12) at 11:00`. Privacy that's asked for after publishing hides nothing from someone who has the earlier lists.
- **If several have the same initials, club and class,** as twins may, their order in the list by club tells them apart. When one of them enters, withdraws or changes, it may be unclear whose a start is. That goes for a late entry who isn't private too, since they could be someone who has given up privacy. Then no lists are printed, and the message says who needs a fixed time. To know their starts, keep a copy for yourself that's printed without `[private]`.
- **A runner who is recognized by initials can be moved.** The files can't show that a private runner was replaced by someone with the same initials, club and class, or that their name was corrected. The newcomer then inherits a start, even one before `--from`, and a twin who hasn't changed may get the other twin's. So check the notes by initials. To be safe, amend for a withdrawal first, and give twins fixed times before you correct a name.
- **Vacancies** stay, and the event's vacancy counts are ignored. One is dropped if its class is gone, it's before the first start, or it clashes with a kept or fixed runner or a surviving vacancy that was printed above it.
- **Late entries** with fixed times get them, whatever `--from` says. The others are placed in the file's order, in a vacancy of their class or a new minute that disturbs nobody, and keep their families' gaps. The fewest consecutive clubmates decides, then a vacancy before a new minute, and then the earliest. The program only departs from that to leave fewer consecutive clubmates in all. In the notes, kept starts count as fixed times.
- **In a night race,** `--from` counts on past midnight too. A time that's more than 12 hours before the first start is refused as a wrong option, so with a first start of 23:50, write 24:10 and not 0:10.
- **If kept starts break the edited event's rules,** as after a longer interval or a new family request, no lists are printed, and the message names the runners. To move one, give them a fixed time.

## How fair the draw is

The search gives each class its minutes, and the class's runners are then shuffled among them.

**Parents don't get an even draw.** To keep the window short, one parent is sent out early, and the shuffle often can't move them far. In 40 draws of one race of 400 runners, with a window of about 160 minutes, the earlier parent's median start was 3 minutes after the first start, and in 13 of 17 families the same parent went first every time. So the others in their classes get the first starts less often.

**Separating clubmates can cost a runner hours.** If helpers are fixed long after everyone else, each class is drawn before them if the others leave it room there. But where only a helper can separate two clubmates, one of those starts after the helper, with no note.

Fixed times can also keep the shuffle from reaching some of a class's best orders, though that's rare.

Evenness is only tested, and only this far:
- In one small class, each order that keeps the rules comes up about equally often. That's tried with clubmates, with a fixed time and a vacancy, and with both parents in that class.
- In a class of 30, a large club starts neither early nor late.
- With parents in two small classes that are alike, either can start first, and the other runners come in each order about equally often.

## How far to trust it

The proofs are about runs that finish. None says that a file is accepted, or that a list is found.

**Checked on every draw,** before anything is printed. The search and the shuffle aren't proved, so if a check fails, the program stops with no list.
1. Every runner and vacancy has one start, none before the first start, and fixed times are kept.
2. Starts on a course keep its interval, and nobody heading to the same first checkpoint starts together.
3. Parents start at least as far apart as they asked.
4. A class with no fixed times has no more consecutive clubmates than its entry counts force. A class with some has no more than if its other runners all went after the fixed ones, in their best order.
5. Moving classes earlier and shuffling them haven't made the list worse than the one that was chosen from the search's attempts.

**Checked on every amendment:** the first four of those, with kept starts counting as fixed times, and that no late entry without a fixed time starts before `--from`.

**Neither the checks nor the proofs tell apart runners with the same initials, club and class,** if any of them was published by initials. Case doesn't count, so `v. E.` is the same as `V. E.` If one enters just as another withdraws or changes their entry, an amendment can mix them up. An unchanged runner may then move, or the late entry start before `--from`, and the notes by initials are the only warning.

**Proved:**
- *Reading.* If a file is accepted, each of its courses, classes, runners and families reaches the draw exactly once, and no others do. A runner keeps their name, club, class and fixed time, a family its two runners and its gap, a class its course and vacancies, and a course its first checkpoint and interval. A runner is private exactly if a row of `[private]` names them. The first start is the file's, and runners who name the same club are clubmates. The proof starts from each line's cells. Splitting the file into those, reading a time and telling whether two names match are only tested.
- *The checks.* A draw or an amendment can't return a list that hasn't passed them. The first three accept exactly the starts that keep them, and the fourth accepts no class that breaks it.
- *The choice.* Given the fifth check, no attempt had fewer consecutive clubmates in all than the list has, or as few and a shorter window.
- *The notes.* A class gets one note if any of its runners starts straight after a clubmate, and otherwise none. The note has their number, and only blames the entry counts if no order of the class does better. Putting that into words is only tested.
- *The lists.* Each has exactly one row for every start, with its time, class, course and name, or the initials in place of a private runner's name. The list by minute is in order of time, and shows the runner's club. The list by club has one table for each club, under its name and with exactly its runners, then those with no club, and then the vacancies. Clubs and runners are sorted by name. It's only tested that the order is Finnish, that the initials are right and show no more of the name, that the columns line up, and that the summary above the lists is right.
- *Amending.* A runner keeps their published start if it has their full name, club and class, and they have no other fixed time. One who was and still is shown by initials gets a published start with those initials, club and class, unless they have another fixed time. If there are several, it isn't proved to be their own. Every runner without a fixed time either keeps the start that was published under their full name, or gets a note, as a late entry or by initials, for their name, class and start. The wording and order of those notes, the counts and the notes of withdrawals are only tested. The amended list has exactly the edited event's runners, with the same ones private, and is checked against its first start, courses, fixed times and families. The proof starts from the starts that were read from the lists. Reading those, and telling whether two names match, are only tested.
- *The command.* It draws the event that it read, and prints that draw, passing on its seed for the summary. It amends the lists that it read for the event that it read, with no random numbers, and prints that amendment. Either only exits with 0 after writing both lists and every note, and prints no lists if it exits with 1 or 2.

**Only tested:**
- That a correct file is accepted, and that the draw finds a list whenever the fixed times don't clash.
- That making a runner private changes nobody's start in a draw.
- That runners who give up privacy, or who share their initials, club and class, keep their own starts in an amendment, apart from the mix-up above. Every mix of late entries and changes of privacy is tried for up to four such runners.
- Separating clubmates by the minutes before and between fixed times, which matches an exhaustive search on small classes, and combining what different attempts found for different classes. A better order may still exist in a crowded event.
- That printed lists read back, that damaged ones are refused, and that amending lists with their own event changes no start and no vacancy.
- Which vacancies survive an amendment, which starts its late entries get, and when it's refused. These are compared with a plain model on generated events. Passing on the time from `--from`, and refusing one that's too early, are tested through the command.
- That the window is short. It isn't always the shortest possible.
- That a class which fits before a late fixed time is drawn there. Small classes are compared with an exhaustive search of the minutes that the others leave free. It may still be missed where several other classes would have to move, or a family's gap only just fits.
- Races of up to 20,000 runners in 300 classes, which take a second or two. The time grows with the square of a class's size, so one class of 20,000 takes about a minute.
- Amending such a race with 4,000 late entries takes a few seconds, and replacing every runner in one class of 20,000 about half a minute. The slowest case that's known is thousands of late entries in one class, with one club's half of them last in the file: 3,000 take about ten seconds, and the time grows with the cube.
