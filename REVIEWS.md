# Reviews

## 2027-01-07, at 673eb36 (after `count --top`)
**No bug found.**

### What I tried, on the built program
- About 18,000 generated polls against my own count in Python: totals, places, ties, winner, chain
  strengths, piles, `--top`, the outlook's ranges and exit codes. They had 2 to 40 projects, many
  ties, held and unlisted batches, odd spacing, and control characters in names and titles.
- 40,000 batches with up to two typing slips, or cut short. `check` held just those that my own
  reader did.
- `--top` with zero, signs, fractions, other scripts' digits, 26 digits or no value, given twice,
  and on the other commands.
- Links to files and folders, a folder or a pipe named as an entry, stray files, UTF-16, names
  that aren't UTF-8, closed or full output, and an entry that's rewritten during 1,500 counts.
- 5,000,000 ballots, a list of 300,000 batches, and one batch of 1,000,000 that's agreed, reversed,
  all wrong or all under one number. No command took more than about a second.

### For the owner to decide
None of these breaks a rule as it's written, but each could mislead someone. The worst is first.
All have the projects `1 Roof`, `2 Dam` and `3 Walk`.

1. **`outlook` calls places settled although both entries show that the list is wrong.** Batch 1 has
   three ballots of `1 2`. Batch 2 has five of `3` in both entries, but is listed with a size of 1.
   `outlook` says that batch 2 is held and that 1 ballot is outstanding, and gives Roof 1 to 1 and
   Walk 3 to 3, which README.md calls safe to announce. Once the list is corrected, Walk wins.
   README.md does say that the ranges trust the list. Should there be no table while an entry has
   more ballots than are listed, as there's none while a batch is unlisted?
2. **A list under a slightly wrong name is passed over without a word.** Save `batch 1: 3` and
   `batch 2: 50` as `batches.txt.txt`, or as `Batches.txt` where case matters, and enter only batch
   1. `count` gives a final result and exits with 0, with 50 ballots never typed. The only sign is
   that there's no "Outstanding" line. Should such a file be reported, as a stray in first/ is?
3. **`--top N` can print more than N rows.** With the one ballot `1`, `--top 2` shows all three
   projects, as Dam and Walk share place 2. This is the open question in NOTES.md.
4. **`--top N` can leave off a project that ties with one that's shown.** With the ballots `1 2 3`
   and `2 3 1`, `--top 2` shows Roof and Dam in first place, and leaves off Walk, though `pair` says
   that Roof and Walk are tied. The report still says "project 1 ties with 3", but a reader of the
   notice can't see which project 3 is. Should the lines on ties name the projects that aren't shown
   by their titles?

These gaps are as README.md or NOTES.md gives them, and the owner has already accepted them: a hard
link counts as a second entry, a hidden batch isn't reported, and a U+2028 in a comment hides the
ballot or the listed batch that follows it.

### What's called proved
I read the claims, and didn't run the prover. One sentence of README.md said more than they do: that
"only a stronger chain against it moves a project down". That's claimed of the tiers, but below first
place no claim says that the projects of one tier get the same place number. So rule 6, that a
project's number never breaks a tie, is only tested there. It held in every poll that I tried.

## 2027-01-07, at 2faf17b (a second look, where the review above didn't go)
**No bug found.**

### What I tried, on the built program
- About 4,900 generated polls against my own model of the printed text: every line of `check`,
  `sheets` and `sheets --batch`, the rows, chains and verdict of `pair` (including that a chain has
  the fewest wins), and every cell of `totals`. They had up to 300 batches, with and without a list,
  sizes around 64, 256 and 1,000, entries pasted twice or out of order, ballot numbers past 2^63,
  and names with emoji, accents, colons, `#`, leading zeros or over 25 digits. 300 of the polls ran
  on one core, and 80 under valgrind, which has no AVX-512.
- Odd arguments for POLL, A, B and `--batch`, a poll inside a poll, a report saved into first/, an
  empty poll, and a projects.txt in Windows-1252.
- Few open files, a small stack, a slow reader on a non-blocking pipe, and output that hits a size
  limit. Each run gave the usual answer, or stopped with 2 or 3 and said why.
- Entries of 50 MB that are random bytes or one line, a million ballots with only carriage returns
  between them or with comments between them, and 100,000 batches whose names don't end in a number.
  No command took half a second.

### For the owner to decide
None of these breaks a rule as it's written. The worst is first. All have the projects `1 Roof`,
`2 Dam` and `3 Walk`.

1. **In batches.txt, a comment that ends in a colon and digits is read as the size.** The list is
   `batch 1: 6` and `batch 2: 50 # came in at 7:05`. Batch 1 has six ballots of `1 2`, and batch 2
   isn't typed yet. `outlook` says that 5 ballots are outstanding, and gives every project a settled
   place, with Roof first. If batch 2's fifty ballots are `3`, Walk wins. The signs are the low
   total and `Not yet entered: batch 2: 50 # came in at 7.` The count can't become final this way.
   This follows the rule that a name runs to the last colon, but NOTES.md also says that no comment
   may follow the size, and `# late` there has the poll refused. Should a listed name be refused if
   no heading could give it, as this one couldn't?
2. **Following `check`'s advice gets a copied batch counted twice.** There's no list. Batch 1 has two
   ballots of `1`, and batch 2 has three of `2`, so Dam wins. Copy `1.txt` to `1 (1).txt` in both
   folders, as a repeated download would. `check` holds the copy, but only says
   `expected the heading "batch 1 (1)"`. Type that heading, and `count` gives 7 ballots, puts Roof
   first and exits with 0. README.md only promises to catch an unchanged copy, and a list does catch
   this one. Should `check` say that the heading names another batch, so the file may be a copy?
3. **A second/ that's a link out of the poll's folder is refused, in a programmer's words.** Make
   second/ a link to a folder elsewhere, such as a volunteer's memory stick. `count` exits with 2 and
   "access is denied", after advice to edit package.stet. A projects.txt that links out of the poll,
   or an entry that links out of its folder, is refused likewise. Nothing is miscounted, but neither
   README.md nor NOTES.md gives this rule. Should they?
4. **`check` can ask for a heading that looks just like the one that's there.** Name an entry
   `café.txt` with the accent as a separate character, as some Macs do, and type `batch café` with
   the usual single one. The batch is held with `expected the heading "batch café"`. NOTES.md does
   say "byte for byte". Should `check` suggest renaming the file here?
