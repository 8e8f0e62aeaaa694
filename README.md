# startlist

Draws the start times for an orienteering race. It interleaves the classes into a short window, keeps apart runners who could follow each other, gives parents time to trade off child care, and prints the starts by minute and by club, with vacancies for late entries.

    stet release -o out/startlist
    out/startlist example.txt > lists.txt    # a new draw
    out/startlist example.txt --seed 1       # the same draw every time

The lists give their seed, which repeats the draw for the same file. Any change to the entries draws everyone again, so once the lists are published, write a late entry into a vacancy by hand.

If clubmates are consecutive in a class, a note on standard error says why. The exit code is 1 for mistakes in the event, 2 for a wrong option or a file that can't be read, and 3 if the output was lost.

## The event file

It's UTF-8 text, and example.txt is a whole one. Cells are separated by semicolons or tabs, with no quoting, so rows can be pasted from a spreadsheet.

    [event]
    name; Iltarastit
    first start; 18:00

    [courses]
    # course; first checkpoint; interval in minutes
    A; 31; 2
    B; 31; 2

    [classes]
    # class; course; vacancies, if any
    H40; A; 1
    D40; B

    [runners]
    # name; club, if any; class; fixed start, if any
    Virtanen Mikko; Korven Kiertäjät; H40
    Virtanen Liisa; Korven Kiertäjät; D40
    Nieminen Oskari; ; H40; 18:10

    [families]
    # runner; runner; minutes apart
    Virtanen Mikko; Virtanen Liisa; 45

- Times are written 18:10 or 18.10. After midnight they count on, as in 24:10.
- Either parent may start first. To choose, give one a fixed start. For three adults, write a row for each two who need to be apart.
- If runners in different clubs have the same name, a family writes `Virtanen Mikko (Korven Kiertäjät)`, or `Virtanen Mikko ()` for one with no club.

## How far to trust it

**Checked on every draw,** before anything is printed. The search itself isn't proved.
- Every runner and vacancy has one start, none before the first start, and fixed times are kept.
- Starts on a course keep its interval, and nobody heading to the same first checkpoint starts together.
- Parents start at least as far apart as they asked.
- A class with no fixed times has no more consecutive clubmates than its entry counts force.

**Proved:**
- The draw can't return a list that hasn't passed those checks.
- The check of the first three accepts exactly the starts that keep them.
- When a class's order is judged the best that its counts allow, no other order of its runners has fewer consecutive clubmates. Taking that order from the list, and telling whether the class has fixed times, are only tested.
- Sorting by minute or by club neither loses nor repeats a start, and the first is in order of time. Laying them out as text is only tested.

**Only tested:**
- Reading the event file, and that the draw finds a list whenever the fixed times don't clash.
- Separating clubmates around fixed times, which matches an exhaustive search on small classes. A better order may still exist in a crowded event.
- That the window is short. It isn't always the shortest possible.
- That the order within a class is a fair draw: in small classes, each order that keeps the rules comes up about equally often.
- Races of up to 20,000 runners, which take about a second.
