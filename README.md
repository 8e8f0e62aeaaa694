# startlist

This command draws the start times for an orienteering race. It interleaves the classes into a short window, keeps apart runners who could follow each other, and gives parents time to trade off child care. It prints the starts by minute and by club, with vacancies for late entries.

## Drawing the lists

From this folder, build the program and draw the sample race:

    stet release -o out/startlist
    out/startlist example.txt --seed 1 > lists.txt
    head -7 lists.txt

The lists begin like this:

    Korpijärven kevätrastit
    27 runners and 6 vacancies, starting from 11:00 to 11:36. Drawn with seed 1.

    BY MINUTE

    11:00  H21  course A  Öhman Niklas     Korven Kiertäjät
    11:00  D12  course C  Rantanen Siiri   Harjun Rasti

Leave out `--seed` for a new draw. The printed seed repeats it, but any change to the entries draws everyone again, so amend lists that you've published.

If clubmates are consecutive in a class, a note on standard error says why. The exit code is 1 for mistakes in the event or the published lists, 2 for a wrong option or an unreadable file, and 3 if the output couldn't be written.

## The event file

The file is UTF-8 text, and example.txt is a whole one. Semicolons or tabs separate the cells, with no quoting, so you can paste rows from a spreadsheet.

    [event]
    name; Iltarastit
    first start; 18:00

    [courses]
    # course; first checkpoint; interval in minutes
    A; 31; 2

    [classes]
    # class; course; vacancies, if any
    H40; A; 1
    D40; A

    [runners]
    # name; club, if any; class; fixed start, if any
    Virtanen Mikko; Korven Kiertäjät; H40
    Virtanen Liisa; Korven Kiertäjät; D40
    Nieminen Oskari; ; H40; 18:10

    [families]
    # runner; runner; minutes apart
    Virtanen Mikko; Virtanen Liisa; 45

    [private]
    Nieminen Oskari

- A line that begins with # is a comment. Spreadsheet errors such as `#N/A` and `#REF!` are refused, but **an unknown one in a name's cell, such as the German `#NV`, reads as a comment, and that runner is lost.** Check the number of runners at the top of the lists.
- Names match whatever their case, but `OK 77` and `OK77` are two clubs, whose runners may follow each other.
- Write times as 18:10 or 18.10. After midnight they count on, as in 24:10, and so does `--from`.
- Either parent may start first, unless you give one a fixed start. For three adults, write a row for each two. If a runner has a namesake, add the club, as in `Virtanen Mikko (Korven Kiertäjät)`, or `()` for no club.
- The lists show a private runner's initials, such as `N. O.` Messages on standard error have full names, so don't publish those.

## How fair the draw is

Each class gets its minutes, and its runners are then shuffled among them. Fixed times can, rarely, put some orders out of reach.

**Parents don't get an even draw.** To keep the window short, one usually starts in the first few minutes, so their classmates get those starts less often.

**Separating clubmates can cost a runner hours.** If helpers have fixed times long after everyone else, each class is drawn before them where there's room. But if only a helper can separate two clubmates, one of them starts after the helper, with no note.

## Amending published lists

Edit the event file, and give the program the lists that you published. Say that you delete Salo Joonas from example.txt, and add `Niemi Juha; Suon Samoojat; H21` to `[runners]`. Print to a new file, since the shell would empty lists.txt before it's read:

    out/startlist example.txt --keep lists.txt > amended.txt

Nobody else moves, and the notes say what changed:

    startlist: note: kept 26, late entries 1, withdrawn 1
    startlist: note: late entry: Niemi Juha (H21) at 11:09
    startlist: note: withdrawn: Salo Joonas (H21) from 11:24

On the day, add `--from 11:15` to place no late entry before then, unless their time is fixed. Next time, keep amended.txt.

**Read the notes before you publish.** Another race's lists, a renamed class or club, and an event file that's cut short are all accepted, and only show up there.

- A runner who gets another name, club or class, or is fixed at another time, counts as a withdrawal and a late entry. To correct a name and keep the start, give that start as their fixed time.
- The vacancies come from the published lists, and the event's counts are ignored.
- If the kept starts break the edited event's rules, as after a longer interval, no lists are printed, and the message names the runners. Give one of them another fixed time.
- Runners can become private or give that up, and keep their starts. Privacy hides nothing from someone who has the earlier lists.

### Runners who were published by initials

These runners are recognized by their initials, club and class, and `v. E.` is the same as `V. E.` *Lookalikes* share their initials, club and class, as twins may, and only their alphabetical order in the list by club tells them apart. When one enters, withdraws or changes, even if they aren't private, it may be unclear whose a start is. Then no lists are printed, and the message says who needs a fixed time. To know their starts, keep a copy that's printed without `[private]`.

**An amendment can mix up lookalikes, and no check or proof prevents it.** The files can't show that one has replaced another, or had their name corrected. The newcomer then inherits a start, even one before `--from`, and an unchanged twin may get the other's. The only warning is a note such as `by initials: Berg Onni (H12) at 11:00`, so check those. To be safe, amend for a withdrawal first, and give twins fixed times before you correct a name.

## What is proved and what is only tested

The proofs are about runs that finish. None says that a file is accepted or that a list is found.

**These rules are checked on every draw and amendment.** The search isn't proved, but it's proved that a list which breaks one is never printed.
1. Every runner and vacancy has one start, none is before the first start, and fixed times are kept.
2. Starts on a course keep its interval, and nobody heading to the same first checkpoint starts together.
3. Parents start at least as far apart as they asked.
4. A class has no more consecutive clubmates than if its other runners followed the fixed and kept ones in their best order.
5. A draw is no worse than any of the search's attempts, first in consecutive clubmates and then in its window.
6. In an amendment, a late entry without a fixed time doesn't start before `--from`.

**These things are proved.**
- The event has exactly the first start, courses, classes, runners, families and privacy that the file's cells give.
- Each list has exactly one row for every start, with its time, class, course, and name or initials. One list is in order of time, and the other is sorted by club and name.
- A class gets a note exactly if it has consecutive clubmates. The note counts them, and only blames the entry counts if no order does better.
- An amendment has exactly the edited event's runners. Unless they have another fixed time, each keeps the start that was published with their full name, club and class, and one who was and still is shown by initials gets a start that had those initials, club and class.
- In an amendment, every runner without a fixed time keeps the start that was published under their full name, or is named in a note.
- The command draws or amends what it read, and amends without random numbers. It only exits with 0 after writing both lists and every note, and prints no lists if it exits with 1 or 2.

**Everything else is only tested.**
- Tests cover splitting a file into cells, reading times and published lists, matching names, and passing on or refusing `--from`.
- They cover the Finnish alphabetical order, the columns, the summary, and the notes' wording, counts and withdrawals. They also check that initials show no more of a name, and that privacy changes nobody's start.
- A plain model checks which vacancies survive an amendment, where its late entries go and when it's refused. Every mix of late entries and changes of privacy is tried for up to four lookalikes.
- Exhaustive searches check that small classes use the minutes around fixed times to separate clubmates, and start before late helpers if they can. A crowded event may still have a better order, or a shorter window.
- The shuffle's evenness is only tested in a few events, with classes of up to 30.
- A race of 20,000 runners in 300 classes takes a few seconds to draw or amend. One class of 20,000 takes about a minute, and thousands of late entries in one class can be slow too.

NOTES.md has the finer rules. To run the proofs and the tests, use `stet prove` and `stet test --scripts`.
