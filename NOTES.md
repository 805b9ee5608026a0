# Notes

## Open questions about the spec
- **Should Unicode's other line breaks be mistakes too?** A few editors also start a new line at
  U+0085, U+2028, U+2029, a form feed or a vertical tab. Here those are part of a comment or a title,
  so a ballot or a project that follows one is lost without a word, which strains rule 11. They're
  left alone because a poll with no carriage return in the middle of a line has to keep its answers.

## Rules that must always hold
1. Every head-to-head total is what I'd get by counting the ballots one at a time.
2. A batch stays out, whole, until its two entries agree. Then it's counted, once.
3. A project that beats every other head to head comes first, alone.
4. The projects that I leave unranked share last place on my ballot.
5. A project that has the stronger chain of wins against another is placed above it.
6. A true tie is reported, and never broken by a project's number.
7. A hand-count sheet shows the same numbers that went into the result, and lists each ballot in its
   own pile alone.
8. If a batch is held, or a file in first/ or second/ is neither read nor hidden, every report says
   PROVISIONAL, and the exit code isn't 0.
9. `check` gives a reason for every held batch, and lists every ballot that differs.
10. The winner, the ties and the chains that are printed are the ones that the totals give, whole,
    for up to forty projects.
11. No ballot or project is lost without a word because of how a file's lines end.

## Other rules
- A poll has from two to forty projects.
- A voter may give projects the same rank, and the ballot then prefers neither.
- A win's strength is the number of ballots for its winner, and not the margin.
- An order is printed while batches are held, marked as provisional.
- There's no clerk's list of batches yet, though one is wanted. So the count isn't marked as
  provisional if a batch is in neither folder, or if both volunteers stopped at the same ballot.
- An entry doesn't name its volunteer. A copy or a hard link of the first entry can't be told from
  an honest second one, and is counted as agreed.
- Entries agree if they give the same rankings. Spacing, comments and `3=1` for `1=3` don't matter,
  but typing a last choice that the other volunteer left out does.
- A batch is also held if an entry is missing, has no ballots, or has a mistake, even one that both
  share: a wrong heading, an unreadable line, an unknown or repeated project, or a ballot whose
  number doesn't follow the one before.
- If an entry repeats a ballot's number, `check` reports that mistake, and compares all the readable
  lines with that number, in order. If they differ from the other entry's, it shows each of them.
- In a heading, a `#` before a digit is part of the name, as in `batch box #2`. Any other starts a
  comment. The name has to be the file's, byte for byte. If a name can't be typed in a heading as
  it's printed, as when it ends in a space, `check` asks for the file to be renamed.
- A line ends at a line feed. A carriage return is in the middle of a line, even a comment or a
  heading, if there's something other than white space both before and after it. White space is
  spaces, tabs, form feeds and carriage returns, so those at either end of a line are accepted.
- In an entry, a carriage return in the middle of a line is a mistake. `check` gives it once for the
  line, before that line's other mistakes, and the line is otherwise read as usual. In projects.txt,
  the poll is refused, and as with any fault there, only the first faulty line is named.
- If an entry's file can't be read at all, the run stops with its name, and prints no report.
- There's no mark for a spoiled ballot. The clerk decides what it says, or has it entered as `blank`.
- In first/ and second/, hidden files such as `.7.txt` are passed over without a word. Any other name
  that doesn't end in `.txt` is reported, and makes the count provisional. Both folders have to
  exist, and the poll is refused if a link makes them the same folder.
- The projects that no stronger chain beats share first place, then the same is asked of the rest.
  Places skip after a tie, as in 1, 2, 2, 4.
- A project can tie with two others although one of those has the stronger chain against the other.
  That tie is reported too, though the places differ.
- With no agreed batch, no order is printed, and `pair` gives no result.
- Of equally strong chains, `pair` shows one with the fewest wins.
- Control characters in titles and file names are printed as U+FFFD.
