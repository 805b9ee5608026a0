# towncount

Counts a town's ranked advisory ballots on up to forty projects. It compares the two entries of
each batch, totals every pair of projects head to head, finds the Schulze order, and prints sheets
for checking any pair by hand. Given the clerk's list of batches, it also says what's outstanding,
and which places can still change. It only reads the poll's files.

    stet build -o tmp/towncount

    tmp/towncount check example                  # the disagreements to recheck
    tmp/towncount count example                  # the order, and any ties
    tmp/towncount count example --top 3          # the same, with just the leaders in its table
    tmp/towncount outlook POLL                   # best and worst places, if POLL has a list
    tmp/towncount totals example                 # every head-to-head total
    tmp/towncount pair example 4 1               # 4 against 1 by batch, and their strongest chains
    tmp/towncount sheets example 4 1             # a hand-count sheet for each batch
    tmp/towncount sheets example 4 1 --batch 2   # or for just one

The two entries of the example's batch 3 disagree, so `count` prints this until one is corrected:

    Counted: 11 ballots in 2 batches.
    Held out for rechecking: batch 3.
    The count is PROVISIONAL until that is resolved.

    Place  No.  Project
       1     4  Build a sidewalk on School Street
       2=    1  Repair the town hall roof
       2=    3  Add a children's room to the library
       4=    2  Dredge the mill pond
       4=    5  Restore the bandstand

    Project 4 beats every other head to head.
    Tie: projects 1, 3 share place 2.
    Tie: projects 2, 5 share place 4.

With `--top N`, where N is 1 or more, the table has just the top N projects, and the rest of the
report is the same. Projects that share a place are shown or left off together, so there may be more
than N rows. Here `--top 2` and `--top 3` both give:

    Place  No.  Project
       1     4  Build a sidewalk on School Street
       2=    1  Repair the town hall roof
       2=    3  Add a children's room to the library
    Not shown: 2 projects.

Each command exits with 0 if everything was counted, 1 if the count is provisional, 2 if the poll or
the command line can't be read, and 3 if output was lost. A closed pipe, as with `| head`, gives 141.

## Entering a poll
A poll is a folder, like [example/](example). Its `projects.txt` has a line for each project, such
as `2 Dredge the mill pond`, numbered from 1. Number the paper ballots of each batch from 1 too.
One volunteer types the batch into `first/NAME.txt`, and another into `second/NAME.txt`:

    batch 1
    1: 1 4 3      # ballot 1 ranks project 1 first, then 4, then 3
    2: 4 3=1      # 3 and 1 share second place
    3: blank

The heading repeats the file's NAME. Projects that a line leaves out share last place. To resolve
a disagreement, look at the paper ballot, correct the file that's wrong, and run the command again.

If a file has the heading of another batch that's in first/ or second/, as `1 (1).txt` does after a
repeated download, `check` warns that it may be a copy. Remove it if it is, because with a new
heading its ballots could be counted twice. A copy gets no warning if its original's heading is
wrong too.

An accent can be stored in two ways that look alike, and those make two names. If `check` asks for
a heading that looks just like the one that's there, or misses an entry or a line of the list that
you can see, rename the batch without the accent: in its files' names, its headings and any list.

A link that leads out of its folder has the poll refused, with "access is denied". So copy the files
into the poll's folder, rather than making second/ a link to a memory stick.

Save the files with LF or CR LF line ends. A carriage return in the middle of a line holds its
batch, and in projects.txt or batches.txt it has the poll refused. Unicode's other line breaks
(U+0085, U+2028, U+2029, a form feed and a vertical tab) don't end a line here, though a few editors
show them so. Whatever follows one in a comment, a title or a name is more of the same, even if it
looks like a line of its own.

## The clerk's list
A poll may have a `batches.txt` beside `projects.txt`, with the name and size of each batch of
paper, in any order. Empty lines and those that start with `#` are passed over.

    batch 1: 4
    batch east 1: 2

Put notes on lines of their own. A name runs to the last colon, and can't have a `#` unless a digit
follows directly, as in `box #2`. So `batch 2: 50 # came in at 7:05` has the poll refused, but any
other note that ends in a colon and digits is read as a name and a size: `batch 2: 50 at 7:05` lists
5 ballots in a batch called `2: 50 at 7`.

A batch is then held if it isn't listed, or if an entry has the wrong number of ballots. A listed
batch that nobody has typed is "not yet entered", and keeps the count provisional. Every report says
how many ballots are outstanding, which is the listed sizes of the batches that aren't counted.

If there's no `batches.txt`, a file whose name starts with `batches`, in any mix of capitals, has
the poll refused, since it may be the list: `batches.txt.txt` or `Batches.csv`, say. A list under
any other name, such as `list.txt`, goes unnoticed, so look for the "Outstanding" line.

`outlook` needs the list. It gives each project's best and worst final place, in `count`'s order,
so a place is safe to announce when the two are the same:

    Counted: 4 ballots in 1 batch.
    Outstanding: 2 of 6 listed.
    Not yet entered: batch east 1.
    The count is PROVISIONAL until that is resolved.

    Best  Worst  No.  Project
       1      1    3  Walk
       2      3    2  Dam
       2      3    1  Roof

The ranges trust the list: if there are more paper ballots than it says, a project may end outside
its range. They may also be wider than the ballots could really make them, as they allow for the
best and the worst in every pair at once. There's no table while a batch is unlisted or a file isn't
read, while either entry of a batch has more ballots than are listed, or before a ballot is counted.
Ballots after a carriage return in the middle of a line don't count toward an entry's size there.

## Speed
The batches are read on all cores, and their ballots aren't kept. On four cores, with the files in
the system's cache, each command takes about this much:

| Ballots, each typed twice | Time | Memory |
|-|-|-|
| 50,000 | 7 ms | 4 MB |
| 5,000,000 | 0.35 s | 10 MB, or 13 MB for `check` and `sheets` |

`bench/make_poll.py FOLDER BALLOTS` writes such a poll. A list of the larger one's 40,000 batches
adds about 0.04 s and 10 MB.

## What's proved
These hold for any poll, in every run that gets as far as an answer. They're about what the program
works out. Taking a request from the command line, opening the right file for it and printing the
answer are only tested, as the next section says. The proofs take Stet's own libraries on trust,
including that work on several cores has a plain loop's result.

**Finding the batches** (listing.stet, polls.stet)
- Every name in first/ and second/ is looked at. Apart from hidden files, each NAME.txt is an entry
  of batch NAME, and anything else is noted as a stray file. The poll has each batch once.
- No batch is read until the system has said that first/ and second/ aren't the same folder.

**Reading an entry** (rankings.stet, ballots.stet, entries.stet, line_ends.stet, polls.stet)
- A ranking is accepted exactly when it's `blank`, or is numbers of the poll's projects, with spaces
  or an `=` between them and none repeated.
- A project is unranked exactly when the ranking leaves it out. Each project that's typed is one
  rank below the one before, unless an `=` joins them.
- The fast (SIMD) reader finds the same ballots and mistakes as a plain one, in any file.
- If no mistake is noted, each line after the heading gives one ballot, as it's typed, unless it's
  empty or a comment. Those ballots are numbered from 1, and there are no others.
- If no mistake is noted, no line has a carriage return in its middle. Nor has any line of a
  projects.txt or a batches.txt that's accepted.
- With or without mistakes, the number of ballots that `outlook` compares with the list is that of
  the lines that begin with a ballot's number and a colon.
- A file with ballots can only pass for one batch, so an unchanged copy of it under another name is
  never counted as well.
- If the original has its right heading and is in either folder, a mistake about such a copy's
  heading is worded as the warning that it may be a copy. That other wrong headings don't get the
  warning, and that `check` prints it, are only tested.

**Comparing the entries** (batches.stet, outcomes.stet, recheck.stet)
- A batch is agreed exactly when both of its entries are there, have no noted mistake, and have the
  same ballots, at least one. If there's a list, the batch also has to be on it with that size.
- An agreed batch's ballots are the ones that were typed, once each.
- `check` has a reason for every held batch. Of the ballots that can be read, it finds exactly those
  on which the two entries differ, even if an entry repeats a ballot's number.

**The totals and the order** (polls.stet, tally.stet, chains.stet, order.stet, results.stet,
pairs.stet, main.stet)
- Each total is a plain count of the agreed batches' ballots, once each, with nothing from any other
  batch. An unranked project is below every ranked one and above none.
- The order and `pair`'s chains are worked out from those totals, and each cell of `totals` is given
  the total for its own row and column.
- Each chain strength is that of a real chain of wins, and no chain is stronger. The chain that's
  picked for `pair` has that strength.
- A project with the stronger chain against another gets the better place. The ties found are
  exactly the pairs with equal chains.
- A project's number never breaks a tie. That's proved for first place, which goes to exactly the
  projects that no stronger chain beats. For the lower places, it's only tested.
- A project that beats every other head to head is alone in first place.
- Once a ballot is counted, `count`'s report has a line that names such a project if there is one,
  and otherwise a line that says there's none.
- With `--top N`, the projects picked for `count`'s table are exactly those in place N or better, so
  a shared place is never split. Without it, they're all picked.
- The lines made for a chain have each of its wins, from one project all the way to the other.
- No report works out chains, and so a place or a tie, until a ballot is counted.

**The piles** (piles.stet, outcomes.stet, sheets.stet)
- A batch's counts and piles come from its own ballots, for the pair that the report is about.
- Each ballot's number is listed once in the pile where a hand counter would put it, and in no
  other. A pile's count is that of its list, and the three add up to the batch. Each project's pile
  has the count that the batch adds to the totals.
- When one batch's sheet is asked for, no other batch's is written. That no sheet is missed is only
  tested.

**The clerk's list** (batch_list.stet, polls.stet, recheck.stet, main.stet)
- A poll is only counted without a list if the system has said that there's no batches.txt, and each
  name there that starts with `batches` has passed for a folder. Telling a folder from a file, and
  which file a refusal names, are only tested.
- A list that's accepted has as many batches as it has lines that aren't empty or comments, and no
  name with a `#` that a digit doesn't follow. Reading each line's name and size is only tested.
- The poll has each listed batch once. A batch is not yet entered exactly when it's in neither folder.
- With a list, the count is final only if exactly the listed batches are counted, each with its
  listed size.
- The counted and the outstanding ballots add up to the list, and the "Outstanding" line has those
  numbers.

**The outlook** (outlook.stet, results.stet)
- Whatever the outstanding ballots say, each project's final place is within its range, as long as
  there are no more of them than the list says, and no counted ballot is changed.
- With no ballots outstanding, a range is just the project's place. Otherwise it's only tested that
  the ranges are as narrow as the rule in NOTES.md makes them.
- The ranges are worked out from the poll's totals and its outstanding ballots, and never while a
  batch is unlisted, there's a stray file, or an entry has more ballots than its listed size. Which
  batches the message on that names is only tested.

**What's left out** (recheck.stet, main.stet)
- The lines that say what was counted have the PROVISIONAL mark exactly when a batch is held or not
  yet entered, or there's a stray file. A run that prints its report exits with 1 then, and
  otherwise with 0.

## What's only tested
- Reading the command line, and handing on its projects, its `--top` and its `--batch`.
- Reading the numbers and titles in projects.txt, and making the paths of the folders and files.
- Which name a heading gives, and each mistake's kind, line number and wording.
- That a file with any mix of line feeds and carriage returns gives every ballot, project or listed
  batch that an editor would show, or isn't accepted.
- The order in which batches are listed, and that a chain to show is found, with the fewest wins.
- Laying the answers out and printing them. That includes the lines that give the places and the
  ties, the numbers after "Counted", how `check` writes a ranking, the rows and verdict of `pair`, a
  chain's heading and scores, the text of a sheet, which of the list's reasons `check` gives, the
  rows of `outlook`, and that each report prints all of its lines.
- The "Not shown" line, and that `--top` leaves each row and the rest of the report as they were.

The tests compare the printed totals, order, ties, rows, sheets, reasons and ranges with a plain
model on generated polls. For the order, the winner, the ties, the chains and the ranges, those have
from two to forty projects. The built program is compared with a count in Python on 50,000 ballots
and forty projects.

Nothing proves that a run can't panic. Indexes and sums that aren't proved safe are checked as it
runs, and so is that a report only asks for totals or piles that were counted.

The program can't catch a slip that both volunteers make alike, or a second entry that's a copy of
the first or a hard link to it. That's what the hand-count sheets are for. Without a list, it
doesn't know of a batch that nobody entered or that both cut short, so compare the numbers after
"Counted" with the clerk's own.
