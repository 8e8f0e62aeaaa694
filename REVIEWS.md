# Reviews

## 2027-01-07, of f86c69f

One bug, in amending lists with private runners. As in NOTES.md, *lookalikes* have the same initials, club and class.

### Bug: an unchanged runner is moved, with no warning, though nobody withdraws

Draw this with `--seed 1`, into lists.txt:

    [event]
    first start; 11:00
    [courses]
    A; 31; 2
    [classes]
    H12; A
    [runners]
    Berg Olli; Rasti; H12
    Berg Onni; Rasti; H12
    Aho Eero; Suunta; H12
    Laine Ari; Harju; H12
    [private]
    Berg Olli
    Berg Onni

Olli has 11:00 and Onni 11:06. Add `Berg Otto; Rasti; H12` to `[runners]`, replace Olli with Otto in `[private]`, and run with `--keep lists.txt`.

**The right answer** keeps Onni at 11:06, or exits with 1 and asks for fixed times, as it does if only Otto enters or only Olli gives up privacy. Onni's entry hasn't changed, so rule 8 says that he never moves, and the gap that NOTES.md admits in that rule needs a withdrawal. README.md says that no lists are printed when it's unclear whose a start is.

**The program** exits with 0, and its only note is about consecutive clubmates. Olli has 11:08, and the two `B. O.` rows now give Onni 11:00 and Otto 11:06, as amending those lists without `[private]` shows. The rows look as they did, so Onni and Otto would both come for 11:06.

Olli is moved too, even if Onni was never private. NOTES.md allows that, but README.md tells the organizer that someone who is taken off `[private]` keeps their start.

### For the owner to decide

These aren't counted as bugs, but each could hurt a user. Unless it says otherwise, each starts from the event and lists above.

- **Correcting one private twin's name can swap the twins.** Change Olli to Otto in both sections, and Onni silently goes from 11:06 to 11:00. It's the known gap in rule 8, reached by one edit that an organizer wouldn't think of as a withdrawal.
- **A late entry can get a time that has passed, without being private or a relative.** Publish with only Olli private, replace him with `Blom Oskar; Rasti; H12`, and amend with `--from 11:30`. Blom gets 11:00, with no message. It's the same gap, and also opens if Olli only gets another class or fixed time.
- **Initials that differ in case make lookalikes, though the lists tell them apart.** Publish with von Essen Anna (`v. E. A.`, 11:00) and Virta Eeva Aino (`V. E. A.`, 11:06) in place of the Bergs. If von Essen withdraws, the amendment is refused, saying that both rows show `V. E. A.` If a private Vaara Elli Anna enters as well, Virta is silently moved to 11:00.
- **In a night race, `--from 0:10` silently does nothing.** With a first start of 23:50, a late entry got 23:54. README.md says to write 24:10.
- **Asking for privacy after publishing hides nothing from someone who has the earlier lists,** since the time stays the same.

### What was tried, and found no other bug

- 10,000 generated small events, with many lookalikes, fixed times and families. Those that could be drawn were then edited and amended up to four times. A separate checker judged rules 1 to 4, 8, 9 and 12 and the notes, and compared amending the lists that had initials with amending those that had names. Where both gave lists, they differed 18 times in about 24,000, always after two edits at once.
- 2,000 small events crowded with fixed times. An exhaustive search never found fewer consecutive clubmates.
- Private names with separate accents, other scripts, odd spaces and punctuation, or that resemble initials or headings, and wrong rows in `[private]`. No list showed more than initials.
- Lists cut at every character, doubled, or with CR LF and a byte order mark. A doubled event, each file given as the other, and a club and an event called BY CLUB.
- README.md's example of an amendment, and 16 races of 200 to 20,000 runners, most with fixed times, families and one large club. Each took under 2 s, except one class of 20,000, which took 57 s, as README.md says.

## 2027-01-07, of 4b0e193

The code is the same as above, so that bug is still open. This review looked at the starting window, at edits other than privacy, and at how files reach the program. It found two bugs, the second a small one.

### Bug: a runner is drawn three hours after the rest of their class, for no reason

Two of the host club's helpers run late, at fixed times. Draw this with `--seed 2`:

    [event]
    first start; 11:00
    [courses]
    A; 31; 2
    B; 32; 2
    [classes]
    H12; A
    D21; B
    [runners]
    Aho Eero; Suunta; H12
    Berg Olli; Suunta; H12
    Laine Ari; Harju; H12
    Niemi Juha; Rasti; H12; 14:00
    Ojala Aino; Rasti; D21; 14:05

**The right answer** starts the three drawn runners at 11:00, 11:02 and 11:04, with Laine in the middle, as `--seed 1` does. SPEC.md asks for a short starting window, and no rule keeps anyone from 11:04. README.md admits that the window isn't always the shortest, but no owner would have a child wait three hours on an empty course.

**The program** gives Aho 11:00, Laine 11:02 and Berg **14:02**, and exits with 0 and no note. Someone is left until the afternoon with 63 of the seeds from 1 to 200, and with none of them if Ojala, who is on another course, has no fixed time.

It happens at real sizes too. Races of 200 runners in 20 classes were given helpers in different classes, fixed five minutes apart from 14:00. Someone needlessly started after a helper in 0 of 100 races with one helper, 12 with two, 33 with five and 54 with ten. It can also make the last start later: with 20 copies of H12 above, each with its own course and first checkpoint, 18 of 20 seeds put from two to nine runners after 14:00.

### Bug: writing a Turkish name in capitals moves the runner

In example.txt, replace `Åberg Emil` with `Yılmaz Emre`, and draw with `--seed 1`, into lists.txt. He has 11:33. Change him to `YILMAZ Emre`, and run with `--keep lists.txt`.

**The right answer** keeps him at 11:33, as it does `ÅBERG Emil`. I is the capital of ı, and NOTES.md says that names match whatever their case.

**The program** moves him to 11:09, and exits with 0 and no message.

### For the owner to decide

These aren't counted as bugs. Each exits with 0 and no message, and the amendments are of example.txt and its lists with seed 1, unless it says otherwise.

- **Another race's lists are accepted by `--keep`.** Amend example.txt with the lists of the first bug's event, which share neither its name nor any runner. All 27 runners count as late entries, 23 get other times than they really had, and the summary says "Amended." Nothing says how many were kept, so picking last week's file is easy to miss.
- **Renaming a class or a club moves its runners,** as NOTES.md and README.md say. H21 to H21A moved five of seven. Harjun Rasti to Harjun Rasti ry swapped two children in D12.
- **Separating clubmates has no limit on its cost.** Without Laine and Ojala, the first bug's event gives Berg 14:02 so that he doesn't follow Aho. That's as NOTES.md ranks them, but the organizer isn't told.
- **`OK 77` and `OK77` are two clubs,** though NOTES.md says that names match whatever their spacing. Their runners were drawn one after the other when a third could have separated them.
- **An error that the program doesn't know, such as a German spreadsheet's `#NV`, loses a runner** if it's in the name's cell, since the row reads as a comment.
- **An event file that's cut short between rows withdraws the rest.** Cut before Virtanen Liisa, it turned ten runners' starts into vacancies.

### What was tried, and found no other bug

- 2,000 events of four to seven runners, with families and no fixed times, against an exhaustive search for the shortest window. Two were longer, by 5 and 8 minutes, and none had more consecutive clubmates.
- 200 races of 60 to 500 runners, with and without one late fixed time on an unrelated course. It made the others' window longer in 41, by at most 6 minutes.
- 300 races of 60 to 2,500 runners, with up to 60% asking for fixed times, chains of families, dominant clubs and many vacancies. Each was drawn, and also amended with withdrawals, late entries and `--from`. A separate checker judged rules 1 to 4, 6, 8 and 9. Nine draws in ten took under a second, and the slowest, one class of 2,500, took 23 s.
- Who starts first, in 400 draws each of four classes whose clubs have to alternate. It looked even.
- Amending after moving the first start, renaming a course, moving a class to another course, adding a class and removing fixed times, and after saving the event in capitals, with tabs, with CR LF or with separate accents.
- Files given by links, pipes and standard input, the program piped into itself, folders, a file name that isn't UTF-8, a full or closed output, empty and repeated options, and the largest and smallest seeds.
