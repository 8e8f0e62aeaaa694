# Reviews

## 2027-01-07, of f86c69f

One bug, in amending lists with private runners. As in NOTES.md, *lookalikes* have the same initials, club and class.

### Bug: an unchanged runner is moved, with no warning, though nobody withdraws

Draw this with `--seed 1`, into lists.txt:

    [event]
    first start; 11:00
    [courses]
    A; 31; 2
    [classes]
    H12; A
    [runners]
    Berg Olli; Rasti; H12
    Berg Onni; Rasti; H12
    Aho Eero; Suunta; H12
    Laine Ari; Harju; H12
    [private]
    Berg Olli
    Berg Onni

Olli has 11:00 and Onni 11:06. Add `Berg Otto; Rasti; H12` to `[runners]`, replace Olli with Otto in `[private]`, and run with `--keep lists.txt`.

**The right answer** keeps Onni at 11:06, or exits with 1 and asks for fixed times, as it does if only Otto enters or only Olli gives up privacy. Onni's entry hasn't changed, so rule 8 says that he never moves, and the gap that NOTES.md admits in that rule needs a withdrawal. README.md says that no lists are printed when it's unclear whose a start is.

**The program** exits with 0, and its only note is about consecutive clubmates. Olli has 11:08, and the two `B. O.` rows now give Onni 11:00 and Otto 11:06, as amending those lists without `[private]` shows. The rows look as they did, so Onni and Otto would both come for 11:06.

Olli is moved too, even if Onni was never private. NOTES.md allows that, but README.md tells the organizer that someone who is taken off `[private]` keeps their start.

### For the owner to decide

These aren't counted as bugs, but each could hurt a user. Unless it says otherwise, each starts from the event and lists above.

- **Correcting one private twin's name can swap the twins.** Change Olli to Otto in both sections, and Onni silently goes from 11:06 to 11:00. It's the known gap in rule 8, reached by one edit that an organizer wouldn't think of as a withdrawal.
- **A late entry can get a time that has passed, without being private or a relative.** Publish with only Olli private, replace him with `Blom Oskar; Rasti; H12`, and amend with `--from 11:30`. Blom gets 11:00, with no message. It's the same gap, and also opens if Olli only gets another class or fixed time.
- **Initials that differ in case make lookalikes, though the lists tell them apart.** Publish with von Essen Anna (`v. E. A.`, 11:00) and Virta Eeva Aino (`V. E. A.`, 11:06) in place of the Bergs. If von Essen withdraws, the amendment is refused, saying that both rows show `V. E. A.` If a private Vaara Elli Anna enters as well, Virta is silently moved to 11:00.
- **In a night race, `--from 0:10` silently does nothing.** With a first start of 23:50, a late entry got 23:54. README.md says to write 24:10.
- **Asking for privacy after publishing hides nothing from someone who has the earlier lists,** since the time stays the same.

### What was tried, and found no other bug

- 10,000 generated small events, with many lookalikes, fixed times and families. Those that could be drawn were then edited and amended up to four times. A separate checker judged rules 1 to 4, 8, 9 and 12 and the notes, and compared amending the lists that had initials with amending those that had names. Where both gave lists, they differed 18 times in about 24,000, always after two edits at once.
- 2,000 small events crowded with fixed times. An exhaustive search never found fewer consecutive clubmates.
- Private names with separate accents, other scripts, odd spaces and punctuation, or that resemble initials or headings, and wrong rows in `[private]`. No list showed more than initials.
- Lists cut at every character, doubled, or with CR LF and a byte order mark. A doubled event, each file given as the other, and a club and an event called BY CLUB.
- README.md's example of an amendment, and 16 races of 200 to 20,000 runners, most with fixed times, families and one large club. Each took under 2 s, except one class of 20,000, which took 57 s, as README.md says.
