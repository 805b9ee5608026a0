# Notes

## Rules that must always hold
1. Every head-to-head total is what I'd get by counting the ballots one at a time.
2. A batch stays out, whole, until its two entries agree, with each other and with any list of
   batches. Then it's counted, once.
3. A project that beats every other head to head comes first, alone.
4. The projects that I leave unranked share last place on my ballot.
5. A project that has the stronger chain of wins against another is placed above it.
6. A true tie is reported, and never broken by a project's number.
7. A hand-count sheet shows the same numbers that went into the result, and lists each ballot in its
   own pile alone.
8. If a batch is held or not yet entered, or a file in first/ or second/ is neither read nor hidden,
   every report says PROVISIONAL, and the exit code isn't 0.
9. `check` gives a reason for every held batch, and lists every ballot that differs.
10. The winner, the ties and the chains that are printed are the ones that the totals give, whole,
    for up to forty projects.
11. No ballot, project or listed batch is lost without a word because of how line feeds and carriage
    returns end a file's lines.
12. With a list, the count is final only if exactly the listed batches are counted, each with its
    listed size.
13. The counted and the outstanding ballots always add up to the list.
14. However the outstanding ballots turn out, every project finishes within the range that `outlook`
    gave.
15. Each row of `count --top N`'s table is just as it is in the full one, and the option changes
    nothing outside the table but the "Not shown" line.
16. A poll is never counted without a list while it has a file whose name starts with `batches`.
17. `check` never asks for a new heading on an unchanged copy of a rightly headed entry. It warns
    that the file may be a copy.
18. `outlook` gives no range while an entry has more ballots than the list allows.

## Other rules
- A poll has from two to forty projects.
- A voter may give projects the same rank, and the ballot then prefers neither.
- A win's strength is the number of ballots for its winner, and not the margin.
- An order is printed while batches are held, marked as provisional.
- Without a batches.txt, the count isn't marked as provisional if a batch is in neither folder, or if
  both volunteers stopped at the same ballot.
- A line of batches.txt is `batch`, a space, a name, a colon and a size from 1 to 1000000. The name
  runs to the last colon, is trimmed, can't be empty, has no `#` unless a digit follows directly,
  and matches a batch's byte for byte. Nothing may follow the size, not even a comment.
- Any other line but a comment or an empty one, or a name that's listed twice, has the poll refused,
  and only the first faulty line is named. A fault in projects.txt is reported ahead of it.
- A batches.txt that can't be read, even a link that leads nowhere, has the poll refused. One that
  has no batches is still a list, so every batch is then unlisted.
- Of several misnamed lists, the first in byte order is named, and a fault in projects.txt is
  reported ahead of it. A folder isn't one, and nor is a link to a folder in the poll. A link that
  leads nowhere is.
- With a list, a batch is held if it isn't listed, or if an entry has the wrong number of ballots.
  `check` gives those reasons last, and only gives the number for an entry that has ballots and no
  mistakes. Both numbers there have commas, as in 1,200.
- A listed batch with neither entry is not yet entered, and isn't held. That goes for a name that no
  file can have too, such as one with a slash. Its note is among the sheets, in the order of names.
- The outstanding ballots are the listed sizes of the batches that aren't counted, whatever their
  entries have.
- With K ballots outstanding, a sure win is a lead of more than K, and is as strong as the winner's
  total. A possible win is one that K more ballots would give, and is as strong as the total plus K.
  A project is surely above another if its strongest chain of sure wins is stronger than the other's
  strongest chain of possible wins back.
- In `outlook`, a project's best place is 1 plus the number surely above it, and its worst is the
  number of projects less those that it's surely above. If K is 0, both are its place in `count`.
- `outlook` has no table if a batch is unlisted or a file isn't read, or else if an entry has more
  ballots than are listed, or else if nothing is counted. It gives the first of those reasons, and
  for the second it names each such batch. Without a list it's refused, before any batch is read.
- For that second reason, every line that begins with a ballot's number and a colon is a ballot,
  even if it has a mistake or repeats a number. A line where `check` expects a number, such as
  `0: 1`, isn't.
- An entry doesn't name its volunteer. A copy or a hard link of the first entry can't be told from
  an honest second one, and is counted as agreed.
- Entries agree if they give the same rankings. Spacing, comments and `3=1` for `1=3` don't matter,
  but typing a last choice that the other volunteer left out does.
- A batch is also held if an entry is missing, has no ballots, or has a mistake, even one that both
  share: a wrong heading, an unreadable line, an unknown or repeated project, or a ballot whose
  number doesn't follow the one before.
- If an entry repeats a ballot's number, `check` reports that mistake, and compares all the readable
  lines with that number, in order. If they differ from the other entry's, it shows each of them.
- In a heading, a `#` before a digit is part of the name, as in `batch box #2`. Any other starts a
  comment. The name has to be the file's, byte for byte. If a name can't be typed in a heading as
  it's printed, as when it ends in a space, `check` asks for the file to be renamed.
- If a heading is exactly right for another batch that has an entry in either folder, the warning
  about a copy takes the place of the request for a heading or a new name. That batch may be held
  itself. One that's only on the list, or only in a hidden or stray file, doesn't count.
- A line ends at a line feed. A carriage return is in the middle of a line, even a comment or a
  heading, if there's something other than white space both before and after it. White space is
  spaces, tabs, form feeds and carriage returns, so those at either end of a line are accepted.
- In an entry, a carriage return in the middle of a line is a mistake. `check` gives it once for the
  line, before that line's other mistakes, and the line is otherwise read as usual. In projects.txt
  or batches.txt, the poll is refused, and as with any fault there, only the first faulty line is
  named.
- If an entry's file can't be read at all, the run stops with its name, and prints no report.
- There's no mark for a spoiled ballot. The clerk decides what it says, or has it entered as `blank`.
- In first/ and second/, hidden files such as `.7.txt` are passed over without a word. Any other name
  that doesn't end in `.txt` is reported, and makes the count provisional. Both folders have to
  exist, and the poll is refused if a link makes them the same folder.
- The projects that no stronger chain beats share first place, then the same is asked of the rest.
  Places skip after a tie, as in 1, 2, 2, 4.
- A project can tie with two others although one of those has the stronger chain against the other.
  That tie is reported too, though the places differ.
- `count --top N` shows the projects whose place is N or better, and "Not shown" counts the others.
  The lines on ties still name projects that aren't shown, by their numbers alone. A tie between
  different places doesn't bring the lower project into the table.
- N is written in the digits 0 to 9 alone, may start with zeros, and has no upper limit. A bad N is
  refused before the poll is read. If `--top` is given twice, only the last is read.
- With no agreed batch, no order is printed, and `pair` gives no result.
- Of equally strong chains, `pair` shows one with the fewest wins.
- Control characters in titles and file names are printed as U+FFFD.
