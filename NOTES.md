# Notes

## Rules that must always hold
1. Every head-to-head total is what I'd get by counting the ballots one at a time.
2. A batch stays out, whole, until its two entries agree, with each other and with any list of
   batches. Then it's counted, once.
3. A project that beats every other head to head comes first, alone.
4. The projects that I leave unranked share last place on my ballot.
5. A project that has the stronger chain of wins against another is placed above it.
6. A true tie is reported, and never broken by a project's number.
7. The winner, the ties and the chains that are printed are the ones that the totals give, whole,
   for up to forty projects. `count --top N` changes no row, and nothing outside the table but the
   "Not shown" line.
8. A hand-count sheet shows the same numbers that went into the result, and lists each ballot in its
   own pile alone.
9. If a batch is held or not yet entered, or a file in first/ or second/ is neither read nor hidden,
   every report says PROVISIONAL, and the exit code isn't 0. So with a list, the count is final only
   if exactly the listed batches are counted, each with its listed size.
10. `check` gives a reason for every held batch, and lists every ballot that differs.
11. `check` never asks for a new heading on an unchanged copy of a rightly headed entry. It warns
    that the file may be a copy.
12. No ballot, project or listed batch is lost without a word because of how line feeds and carriage
    returns end a file's lines.
13. A poll is never counted without a list while it has a file whose name starts with `batches`.
14. The counted and the outstanding ballots always add up to the list.
15. However the outstanding ballots turn out, every project finishes within the range that `outlook`
    gave. It gives no range while an entry has more ballots than the list allows.

## Other rules
These are the ones that neither SPEC.md nor README.md gives.

### Files and refusals
- In first/ and second/, hidden files such as `.7.txt` are passed over without a word. Any other
  name that doesn't end in `.txt` is reported. Both folders have to exist, and the poll is refused
  if a link makes them the same folder.
- A projects.txt, a batches.txt or an entry that can't be read has the poll refused, with the file's
  name and no report. A batches.txt that's a link to nowhere is one of those.
- Only the first fault is reported, and in a file only the first faulty line. The order is a bad
  `--top`, projects.txt, the list (or `outlook`'s lack of one), the folders and their entries, an
  unknown `--batch`, and a bad pair of projects.
- Of several misnamed lists, the first in byte order is named. A folder isn't one, and nor is a link
  to a folder in the poll. A link that leads nowhere is.
- A line ends at a line feed. A carriage return is in the middle of a line, even a comment or a
  heading, if there's something other than spaces, tabs, form feeds and carriage returns both before
  and after it. In an entry, `check` gives that mistake once for the line, and then the line's
  others.
- Control characters in titles and file names are printed as U+FFFD.

### Entries
- Entries agree if they give the same rankings. Spacing, comments and `3=1` for `1=3` don't matter,
  but typing a last choice that the other volunteer left out does.
- A batch is also held if an entry is missing, has no ballots, or has a mistake, even one that both
  share: a wrong heading, an unreadable line, an unknown or repeated project, or a ballot whose
  number doesn't follow the one before.
- If an entry repeats a ballot's number, `check` compares all the readable lines with that number,
  in order. If they differ from the other entry's, it shows each of them.
- A heading has to give the file's name, byte for byte, and a `#` before a digit is part of that
  name, as in `batch box #2`. For a wrong heading, `check` gives the first of these that applies:
  - It warns of a copy if the heading is exactly right for another batch that has an entry, even a
    held one. A batch that's only on the list, or only in a hidden or stray file, doesn't count.
  - It asks for the file to be renamed if its name can't be typed in a heading as it's printed, as
    when it ends in a space.
  - It asks for the right heading.

### The clerk's list
- A line of batches.txt is `batch`, a space, a name, a colon and a size from 1 to 1000000, with
  nothing after it. The name is trimmed, can't be empty, and matches a batch's byte for byte. Any
  other line but a comment or an empty one, or a name that's listed twice, has the poll refused.
- A batches.txt that has no batches is still a list, so every batch is then unlisted.
- `check` gives the list's reasons last. It only gives the number of ballots for an entry that has
  some and no mistakes. Both numbers there have commas, as in 1,200.
- A listed name that no file can have, such as one with a slash, is not yet entered like any other.
  Each such batch has a note among the sheets, in the order of names.

### The reports
- With no agreed batch, no order is printed, and `pair` gives no result.
- Of equally strong chains, `pair` shows one with the fewest wins.
- The N of `--top` is written in the digits 0 to 9 alone, may start with zeros, and has no upper
  limit. If `--top` is given twice, only the last is read.
- With `--top`, the lines on ties name the projects that aren't shown by their numbers alone. A tie
  between different places doesn't bring the lower project into the table.
- With K ballots outstanding, a sure win is a lead of more than K, and is as strong as the winner's
  total. A possible win is one that K more ballots would give, and is as strong as the total plus K.
  A project is surely above another if its strongest chain of sure wins is stronger than the other's
  strongest chain of possible wins back. In `outlook`, its best place is 1 plus the number surely
  above it, and its worst is the number of projects less those that it's surely above. If K is 0,
  both are its place in `count`.
- When `outlook` has no table, it gives the first of its reasons: an unlisted batch or an unread
  file, then entries with more ballots than are listed, whose batches it names, and then that
  nothing is counted. For the second, every line that begins with a ballot's number and a colon is a
  ballot, even if it has a mistake or repeats a number. A line where `check` expects a number, such
  as `0: 1`, isn't.
