# towncount

towncount counts a town's advisory poll, in which residents rank from two to forty projects on paper
ballots. Two volunteers each type every batch of ballots. The program lists where they disagree, and
leaves that batch out until it's corrected. It then puts the projects in order by comparing every
two head to head, and prints sheets for checking the result by hand. It only reads the poll's files,
and never changes them.

## Counting a poll
These steps count the small poll in [example/](example). Run them from the project's folder, and
type what follows each `$`. First build the program, and make a copy of the poll to work on.

    $ stet build -o tmp/towncount
    $ cp -R example tmp/poll

**1. Check the entries.** `check` lists everything that has to be looked up on the paper ballots.

    $ tmp/towncount check tmp/poll
    Batch 3 is held out:
      ballot 2 differs at choice 3
        first:  3 1 4 2
        second: 3 1 2 4

    Counted: 11 ballots in 2 batches.
    Held out for rechecking: batch 3.
    The count is PROVISIONAL until that is resolved.

The two volunteers typed ballot 2 of batch 3 differently, so all of that batch is held out. The
other commands already work, but they leave it out too, and mark their reports as provisional.

**2. Correct the entry that's wrong.** Find the paper ballot. Say that it reads 3, 1, 4, 2, so the
second volunteer made the slip. Correct that line of `tmp/poll/second/3.txt` in a text editor, or
with this command, and check again.

    $ sed 's/^2: 3 1 2 4/2: 3 1 4 2/' example/second/3.txt > tmp/poll/second/3.txt
    $ tmp/towncount check tmp/poll
    Counted: 15 ballots in 3 batches.

**3. Count.** Nothing is held out now, so the order is final. An `=` marks a shared place.

    $ tmp/towncount count tmp/poll
    Counted: 15 ballots in 3 batches.

    Place  No.  Project
       1     3  Add a children's room to the library
       2     4  Build a sidewalk on School Street
       3     1  Repair the town hall roof
       4=    2  Dredge the mill pond
       4=    5  Restore the bandstand

    Project 3 beats every other head to head.
    Tie: projects 2, 5 share place 4.

Compare the numbers after "Counted" with your own count of the paper, or give the program
[the clerk's list](#the-clerks-list). Without that list, it can't know of a batch that nobody typed,
or that both volunteers cut short at the same ballot.

## Entering a poll
A poll is a folder that has `projects.txt`, and the two folders `first` and `second`. `projects.txt`
has a line for each project, such as `2 Dredge the mill pond`, numbered from 1. Give each batch of
paper a name, and number its ballots from 1 too. One volunteer types the batch into
`first/NAME.txt`, and another into `second/NAME.txt`:

    batch 1
    1: 1 4 3      # ballot 1 ranks project 1 first, then 4, then 3
    2: 4 3=1      # 3 and 1 share second place
    3: blank

The heading repeats the file's NAME, and a `#` starts a comment. Projects that a line leaves out
share last place. There's no mark for a spoiled ballot, so the clerk decides what it says, or has it
entered as `blank`.

If a file has the heading of another batch that's in first/ or second/, as `1 (1).txt` does after a
repeated download, `check` warns that it may be a copy. Remove it if it is, because with a new
heading its ballots could be counted twice.

## How the order is found
The program uses the Schulze method, which starts by comparing every two projects **head to head**.
A ballot prefers the one that it ranks higher, and prefers neither if they share a rank or it leaves
both out. One project **beats** another if more ballots prefer it. The **strength** of that win is
the number of ballots for the winner, and not the margin.

A project that beats every other comes first. But wins can go in a circle. Say that the roof beats
the dam by 6 to 2, the dam beats the sidewalk by 5 to 3, and the sidewalk beats the roof by 4 to 3.

So the method looks at **chains** of wins, in which each project beats the next. A chain is as
strong as its weakest win. Here the chain from the roof through the dam to the sidewalk has strength
5. The only chain back is the sidewalk's own win over the roof, which has strength 4. Of two
projects, the one with the stronger chain to the other is placed above it, so the roof is above the
sidewalk. If their strongest chains are equal, or neither has one, they're **tied**.

The projects that no stronger chain beats share first place, and then the same is asked of the rest.
Places skip after a tie, as in 1, 2, 2, 4. A project can tie with two others although one of those
is above the other. `count` reports that tie too, though the places differ.

## The commands
| Command | What it prints |
|-|-|
| `check POLL` | It lists the disagreements and mistakes to recheck. |
| `count POLL` | It prints the order of the projects, and any ties. |
| `totals POLL` | It prints every head-to-head total. |
| `pair POLL A B` | It explains the result between projects A and B, by batch and by their chains. |
| `sheets POLL A B` | It prints a sheet for each batch, for counting A against B by hand. |
| `outlook POLL` | It prints each project's best and worst final place, if there's a clerk's list. |

To check a result by hand, print its `sheets`, and sort each batch of paper into the three piles
that its sheet names. Each sheet's counts are one row of `pair`'s table. With `--batch NAME`,
`sheets` prints only that batch's sheet.

With `--top N`, where N is 1 or more, `count`'s table has just the projects in place N or better,
and a line says how many aren't shown. Projects that share a place are shown or left off together,
so there may be more than N rows.

Each command exits with 0 if everything was counted, 1 if the count is provisional, 2 if the poll or
the command line can't be read, and 3 if output was lost. A closed pipe, as with `| head`, gives
141.

## The clerk's list
A poll may have a `batches.txt` beside `projects.txt`, with the name and size of each batch of
paper, in any order. Empty lines and those that start with `#` are passed over, so put notes on
lines of their own.

A batch is then held if it isn't listed, or if an entry has the wrong number of ballots. A listed
batch that nobody has typed is "not yet entered", and keeps the count provisional. Every report says
how many ballots are outstanding, which is the listed sizes of the batches that aren't counted.

With a list, `outlook` gives each project's best and worst final place, in `count`'s order. A place
is safe to announce when the two are the same. To go on with the example, say that one late ballot
has come in as batch 4, and nobody has typed it yet.

    $ printf 'batch 1: 6\nbatch 2: 5\nbatch 3: 4\nbatch 4: 1\n' > tmp/poll/batches.txt
    $ tmp/towncount outlook tmp/poll
    Counted: 15 ballots in 3 batches.
    Outstanding: 1 of 16 listed.
    Not yet entered: batch 4.
    The count is PROVISIONAL until that is resolved.

    Best  Worst  No.  Project
       1      1    3  Add a children's room to the library
       2      3    4  Build a sidewalk on School Street
       2      3    1  Repair the town hall roof
       4      5    2  Dredge the mill pond
       4      5    5  Restore the bandstand

The library will come first whatever that ballot says, but second place is still open.

The ranges trust the list: if there are more paper ballots than it says, a project may end outside
its range. They may also be wider than the ballots could really make them, as they allow for the
best and the worst in every pair at once. There's no table while a batch is unlisted or a file isn't
read, while either entry of a batch has more ballots than are listed, or before a ballot is counted.

## Limits and rare cases
**Matching slips.** The program can't catch a slip that both volunteers make alike, or a second
entry that's a copy of the first or a hard link to it. That's what the hand-count sheets are for.

**Copies.** A copy gets no warning if its original's heading is wrong too. If `1.txt` and
`1 (1).txt` are both headed `batch one`, `check` asks for a new heading in each. Without a list,
typing both would count the batch twice.

**A misnamed list.** If there's no `batches.txt`, a file whose name starts with `batches`, in any
mix of capitals, has the poll refused, since it may be the list: `batches.txt.txt` or `Batches.csv`,
say. A list under any other name, such as `list.txt`, goes unnoticed, so look for the "Outstanding"
line.

**Notes in the list.** A name runs to the last colon, and can't have a `#` unless a digit follows
directly, as in `box #2`. So `batch 2: 50 # came in at 7:05` has the poll refused, but any other
note that ends in a colon and digits is read as a name and a size: `batch 2: 50 at 7:05` lists 5
ballots in a batch called `2: 50 at 7`.

**Line ends.** Save the files with LF or CR LF line ends. A carriage return in the middle of a line
holds its batch, and in projects.txt or batches.txt it has the poll refused. Ballots that follow one
on the same line don't count toward an entry's size in `outlook`, which may then give ranges
although the list is too low. Unicode's other line breaks (U+0085, U+2028, U+2029, a form feed and a
vertical tab) don't end a line here, though a few editors show them so. Whatever follows one in a
comment, a title or a name is more of the same, even if it looks like a line of its own.

**Accents.** An accent can be stored in two ways that look alike, and those make two names. If
`check` asks for a heading that looks just like the one that's there, or misses an entry or a line
of the list that you can see, rename the batch without the accent: in its files' names, its headings
and any list.

**Links.** A link that leads out of its folder has the poll refused, with "access is denied". So
copy the files into the poll's folder, rather than making second/ a link to a memory stick.

[NOTES.md](NOTES.md) has the finer rules.

## Speed
The batches are read on all cores, and their ballots aren't kept. On four cores, with the files in
the system's cache, each command takes about this much:

| Ballots, each typed twice | Time | Memory |
|-|-|-|
| 50,000 | 7 ms | 4 MB |
| 5,000,000 | 0.35 s | 10 MB, or 13 MB for `check` and `sheets` |

`bench/make_poll.py FOLDER BALLOTS` writes such a poll. A list of the larger one's 40,000 batches
adds about 0.04 s and 10 MB.

## What's proved
A rule that's proved has been shown by Stet's prover to hold for every poll, while one that's tested
has only been tried on many. In short, it's proved that each total is a plain count of the agreed
batches, that a disputed batch stays out, and that a project that beats every other comes first.

The rules below hold in every run that gets as far as an answer. They're about what the program
works out. Taking a request from the command line, opening the right file for it and printing the
answer are only tested, as the next section says. The proofs take Stet's own libraries on trust,
including that work on several cores has a plain loop's result.

**Finding the batches** (listing.stet, polls.stet)
- Every name in first/ and second/ is looked at. Apart from hidden files, each NAME.txt is an entry
  of batch NAME, and anything else is noted as a stray file. The poll has each batch once.
- No batch is read until the system has said that first/ and second/ aren't the same folder.

**Reading an entry** (rankings.stet, ballots.stet, entries.stet, line_ends.stet, projects.stet,
batch_list.stet, recheck.stet)
- A ranking is accepted exactly when it's `blank`, or is numbers of the poll's projects, with spaces
  or an `=` between them and none repeated.
- A project is unranked exactly when the ranking leaves it out. Each project that's typed is one
  rank below the one before, unless an `=` joins them.
- The fast (SIMD) reader finds the same ballots and mistakes as a plain one, in any file.
- If no mistake is noted, each line after the heading gives one ballot, as it's typed, unless it's
  empty or a comment. Those ballots are numbered from 1, and there are no others.
- If no mistake is noted, no line has a carriage return in its middle. Nor has any line of a
  projects.txt or a batches.txt that's accepted.
- With or without mistakes, the number of ballots that `outlook` compares with the list is that of
  the lines that begin with a ballot's number and a colon.
- A file with ballots can only pass for one batch, so an unchanged copy of it under another name is
  never counted as well.
- If the original has its right heading and is in either folder, a mistake about such a copy's
  heading is worded as the warning that it may be a copy. That other wrong headings don't get the
  warning, and that `check` prints it, are only tested.

**Comparing the entries** (batches.stet, outcomes.stet, recheck.stet)
- A batch is agreed exactly when both of its entries are there, have no noted mistake, and have the
  same ballots, at least one. If there's a list, the batch also has to be on it with that size.
- An agreed batch's ballots are the ones that were typed, once each.
- `check` has a reason for every held batch. Of the ballots that can be read, it finds exactly those
  on which the two entries differ, even if an entry repeats a ballot's number.

**The totals and the order** (polls.stet, tally.stet, chains.stet, order.stet, reports/,
main.stet)
- Each total is a plain count of the agreed batches' ballots, once each, with nothing from any other
  batch. An unranked project is below every ranked one and above none.
- The order and `pair`'s chains are worked out from those totals, and each cell of `totals` is given
  the total for its own row and column.
- Each chain strength is that of a real chain of wins, and no chain is stronger. The chain that's
  picked for `pair` has that strength.
- A project with the stronger chain against another gets the better place. The ties found are
  exactly the pairs with equal chains.
- A project's number never breaks a tie. That's proved for first place, which goes to exactly the
  projects that no stronger chain beats. For the lower places, it's only tested.
- A project that beats every other head to head is alone in first place.
- Once a ballot is counted, `count`'s report has a line that names such a project if there is one,
  and otherwise a line that says there's none.
- With `--top N`, the projects picked for `count`'s table are exactly those in place N or better, so
  a shared place is never split. Without it, they're all picked.
- The lines made for a chain have each of its wins, from one project all the way to the other.
- No report works out chains, and so a place or a tie, until a ballot is counted.

**The piles** (piles.stet, outcomes.stet, reports/sheets.stet)
- A batch's counts and piles come from its own ballots, for the pair that the report is about.
- Each ballot's number is listed once in the pile where a hand counter would put it, and in no
  other. A pile's count is that of its list, and the three add up to the batch. Each project's pile
  has the count that the batch adds to the totals.
- When one batch's sheet is asked for, no other batch's is written. That no sheet is missed is only
  tested.

**The clerk's list** (batch_list.stet, polls.stet, progress.stet, reports/, main.stet)
- A poll is only counted without a list if the system has said that there's no batches.txt, and each
  name there that starts with `batches` has passed for a folder. Telling a folder from a file, and
  which file a refusal names, are only tested.
- A list that's accepted has as many batches as it has lines that aren't empty or comments, and no
  name with a `#` that a digit doesn't follow. Reading each line's name and size is only tested.
- The poll has each listed batch once. A batch is not yet entered exactly when it's in neither
  folder.
- With a list, the count is final only if exactly the listed batches are counted, each with its
  listed size.
- The counted and the outstanding ballots add up to the list, and the "Outstanding" line has those
  numbers.

**The outlook** (outlook.stet, reports/outlook.stet)
- Whatever the outstanding ballots say, each project's final place is within its range, as long as
  there are no more of them than the list says, and no counted ballot is changed.
- With no ballots outstanding, a range is just the project's place. Otherwise it's only tested that
  the ranges are as narrow as the rule in NOTES.md makes them.
- The ranges are worked out from the poll's totals and its outstanding ballots, and never while a
  batch is unlisted, there's a stray file, or an entry has more ballots than its listed size. Which
  batches the message on that names is only tested.

**What's left out** (reports/coverage.stet, main.stet)
- The lines that say what was counted have the PROVISIONAL mark exactly when a batch is held or not
  yet entered, or there's a stray file. A run that prints its report exits with 1 then, and
  otherwise with 0.

## What's only tested
These jobs have tests, and no proof:
- Reading the command line, and handing on its projects, its `--top` and its `--batch`.
- Reading the numbers and titles in projects.txt, and making the paths of the folders and files.
- Which name a heading gives, and each mistake's kind, line number and wording.
- That a file with any mix of line feeds and carriage returns gives every ballot, project or listed
  batch that an editor would show, or isn't accepted.
- The order in which batches are listed, and that a chain to show is found, with the fewest wins.
- Laying the answers out and printing them. That includes the lines that give the places and the
  ties, the numbers after "Counted", how `check` writes a ranking, the rows and verdict of `pair`, a
  chain's heading and scores, the text of a sheet, which of the list's reasons `check` gives, the
  rows of `outlook`, and that each report prints all of its lines.
- The "Not shown" line, and that `--top` leaves each row and the rest of the report as they were.

The tests compare the printed totals, order, ties, rows, sheets, reasons and ranges with a plain
model on generated polls. For the order, the winner, the ties, the chains and the ranges, those have
from two to forty projects. The built program is compared with a count in Python on 50,000 ballots
and forty projects.

Nothing proves that a run can't panic. Indexes and sums that aren't proved safe are checked as it
runs, and so is that a report only asks for totals or piles that were counted.

## For programmers
Run `stet test` as you work. A change has to pass `stet prove --thorough` and then
`stet test --thorough --scripts`. The code is in src/, and a run goes through it in this order:

1. main.stet checks the command against projects.txt and batches.txt, which projects.stet and
   batch_list.stet read.
2. polls.stet reads the batches that listing.stet finds. For each one, entries.stet reads its two
   files, batches.stet compares them, and outcomes.stet keeps what the report needs.
3. The command's own module in reports/ prints its report. It gets the order from chains.stet and
   order.stet, and any ranges from outlook.stet.

The longer proofs are in src/proofs/, and each module's tests are beside it. The tests that run
whole commands are in src/main.tests and src/command_tests/, and the plain model is in src/model/.
The scripts in test/ try the built program, and one of them runs this page's example.
