# towncount

Counts a town's ranked advisory ballots on up to forty projects. It compares the two entries of
each batch, totals every pair of projects head to head, finds the Schulze order, and prints sheets
for checking any pair by hand. It only reads the poll's files.

    stet build -o tmp/towncount

    tmp/towncount check example                  # the disagreements to recheck
    tmp/towncount count example                  # the order, and any ties
    tmp/towncount totals example                 # every head-to-head total
    tmp/towncount pair example 4 1               # 4 against 1 by batch, and their strongest chains
    tmp/towncount sheets example 4 1             # a hand-count sheet for each batch
    tmp/towncount sheets example 4 1 --batch 2   # or for just one

The two entries of the example's batch 3 disagree, so `count` prints this until one is corrected:

    Counted: 11 ballots in 2 batches.
    Held out for rechecking: batch 3.
    The count is PROVISIONAL until that is resolved.

    Place  No.  Project
       1     4  Build a sidewalk on School Street
       2=    1  Repair the town hall roof
       2=    3  Add a children's room to the library
       4=    2  Dredge the mill pond
       4=    5  Restore the bandstand

    Project 4 beats every other head to head.
    Tie: projects 1, 3 share place 2.
    Tie: projects 2, 5 share place 4.

It exits with 0 if everything was counted, 1 if the count is provisional, 2 if the poll or the
command line can't be read, and 3 if output was lost.

## Entering a poll
A poll is a folder, like [example/](example). Its `projects.txt` has a line for each project, such
as `2 Dredge the mill pond`, numbered from 1. Number the paper ballots of each batch from 1 too.
One volunteer types the batch into `first/NAME.txt`, and another into `second/NAME.txt`:

    batch 1
    1: 1 4 3      # ballot 1 ranks project 1 first, then 4, then 3
    2: 4 3=1      # 3 and 1 share second place
    3: blank

The heading repeats the file's NAME. Projects that a line leaves out share last place. To resolve
a disagreement, look at the paper ballot, correct the file that's wrong, and run the command again.

## Speed
The batches are read on all cores, and their ballots aren't kept. On four cores, with the files in
the system's cache, each command takes about this much:

| Ballots, each typed twice | Time | Memory |
|-|-|-|
| 50,000 | 7 ms | 4 MB |
| 5,000,000 | 0.35 s | 7 MB, or 10 MB for `sheets` |

`bench/make_poll.py FOLDER BALLOTS` writes such a poll.

## What's proved
For any entries, once they've been read:
- An agreed batch adds a plain count of its ballots to each total of the vector tally, in which an
  unranked project is below every ranked one and above none. A held batch adds nothing. Putting two
  tallies' totals together adds them exactly.
- A batch is agreed exactly when both entries are there, with no noted mistake, at least one ballot
  and the same ballots. Its ballots are then those, once each. Two files with the same bytes get
  that same verdict, though only one is parsed.
- Each chain strength is that of a real chain of wins, and no chain is stronger.
- A project with the stronger chain against another gets the better place, and only a stronger
  chain against it moves a project down. The ties found are exactly the pairs with equal chains.
- A project that beats every other head to head is alone in first place.
- When a batch is sorted into piles for a pair, each project's pile has the count that the batch
  adds to the totals. "Neither" counts the rest.

## What's only tested
- Finding the batches and sharing them among the cores, so that each goes into the totals once, and
  keeps its own name and piles.
- Reading the files and noticing their mistakes, and listing disagreements. The fast code for each
  has a `tested claim` that it gives a plain version's answers.
- Picking a chain to show, the ballot numbers on a sheet, and turning all of the above into printed
  reports.

The tests compare the printed totals, order and ties with a plain model on generated polls, and the
built program with a count in Python on 50,000 ballots and forty projects.

The program can't catch a slip that both volunteers make alike, or a second entry that was copied
from the first. That's what the hand-count sheets are for.
