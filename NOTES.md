# Notes

## Open questions about the spec
- **How strong is a win?** The spec doesn't say. Here it's the number of ballots for the winner
  ("winning votes"), as Schulze's method usually has it, and not the margin. The two can give
  different orders when ballots leave projects unranked, so the town should agree before counting.
- **May a voter give two projects the same rank?** Here they may, and the ballot then prefers neither.
- **Is forty a limit?** Here it is: a poll has from two to forty projects.
- **Is there an order while batches are disputed?** Here there is, marked as provisional.
- **Should the clerk list the batches and their sizes?** Here there's no such list, so the count is
  of what's in first/ and second/. It isn't marked as provisional if a batch is in neither, or if
  both volunteers stopped at the same ballot. A list would catch both.
- **Should a hidden file, such as `.7.txt`, be reported?** Here it isn't, since editors and file
  browsers leave such files. A batch that's hidden in both folders is left out without a word.
- **Should an entry name its volunteer?** Here it doesn't, so a second entry that's a copy of the
  first, or a hard link to it, is counted as agreed. Asking for two different names would catch that.

## Rules that must always hold
1. Every head-to-head total is what I'd get by counting the ballots one at a time.
2. A batch stays out, whole, until its two entries agree. Then it's counted, once.
3. A project that beats every other head to head comes first, alone.
4. The projects that I leave unranked share last place on my ballot.
5. A project that has the stronger chain of wins against another is placed above it.
6. A true tie is reported, and never broken by a project's number.
7. A hand-count sheet shows the same numbers that went into the result, and lists each ballot in its
   own pile alone.
8. If a batch is held, or a file in first/ or second/ is neither read nor hidden, every report says
   PROVISIONAL, and the exit code isn't 0.
9. `check` gives a reason for every held batch, and lists every ballot that differs.

## Other rules
- Entries agree if they give the same rankings. Spacing, comments and `3=1` for `1=3` don't matter,
  but typing a last choice that the other volunteer left out does.
- A batch is also held if an entry is missing, has no ballots, or has a mistake, even one that both
  share: a wrong heading, an unreadable line, an unknown or repeated project, or a ballot whose
  number doesn't follow the one before.
- If an entry repeats a ballot's number, `check` reports that mistake, and compares all the readable
  lines with that number, in order. If they differ from the other entry's, it shows each of them.
- In a heading, a `#` before a digit is part of the name, as in `batch box #2`. Any other starts a
  comment. The name has to be the file's, byte for byte. If a name can't be typed in a heading as
  it's printed, as when it ends in a space, `check` asks for the file to be renamed.
- Lines end in LF or CR LF. A CR alone doesn't end a line, a comment or a title.
- If an entry's file can't be read at all, the run stops with its name, and prints no report.
- There's no mark for a spoiled ballot. The clerk decides what it says, or has it entered as `blank`.
- In first/ and second/, hidden files are passed over. Any other name that doesn't end in `.txt` is
  reported, and makes the count provisional. Both folders have to exist, and the poll is refused if
  a link makes them the same folder.
- The projects that no stronger chain beats share first place, then the same is asked of the rest.
  Places skip after a tie, as in 1, 2, 2, 4.
- A project can tie with two others although one of those has the stronger chain against the other.
  That tie is reported too, though the places differ.
- With no agreed batch, no order is printed, and `pair` gives no result.
- Of equally strong chains, `pair` shows one with the fewest wins.
- Control characters in titles and file names are printed as U+FFFD.
