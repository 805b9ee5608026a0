// What `check` says about the batches that are held.
import server/scenarios { run_command, write_file }
import ./fixtures { printed, three_projects, with_east_and_west, with_projects, write_both }

test "check has nothing to list when the entries agree" with scenarios {
  with_east_and_west(() => {
    expect run_command("check poll") == printed(0, "Counted: 9 ballots in 2 batches.")
  })
}

test "check lists every disagreement" with scenarios {
  with_east_and_west(() => {
    write_file("poll/second/west.txt", "batch west\n1: 1 2\n2: 2 1 3\n4: 3=4\n")
    write_file("poll/first/north.txt", "batch north\n")
    write_file("poll/first/south.doc", "")
    expect run_command("check poll") == printed(1, """
      Batch north is held out:
        first/north.txt has no ballots
        second/north.txt is missing

      Batch west is held out:
        second/west.txt line 4: ballot 4 follows ballot 2
        second/west.txt line 4: there is no project 4
        ballot 2 differs at choice 2
          first:  2 3 1
          second: 2 1 3
        ballot 3 differs
          first:  3 1 2
          second: (missing or unreadable)
        ballot 4 differs
          first:  1=3
          second: (missing or unreadable)

      Counted: 5 ballots in 1 batch.
      Held out for rechecking: batches north, west.
      Not read, as its name doesn't end in .txt: first/south.doc
      The count is PROVISIONAL until that is resolved.
      """)
  })
}

test "check lists a ballot that differs, even if a later line repeats its number" with scenarios {
  with_east_and_west(() => {
    write_file("poll/first/north.txt", "batch north\n1: 3\n2: 1\n1: 2\n")
    write_file("poll/second/north.txt", "batch north\n1: 2\n2: 1\n3: 2\n")
    expect run_command("check poll").stdout.cut_text("\n\n").0 == """
      Batch north is held out:
        first/north.txt line 4: ballot 1 follows ballot 2
        ballot 1 differs
          first:  3
          first:  2
          second: 2
        ballot 3 differs
          first:  (missing or unreadable)
          second: 2
      """
  })
}

test "check asks for a new name if no heading can give the file's" with scenarios {
  with_east_and_west(() => {
    write_file("poll/first/7 .txt", "batch 7 \n1: 3\n")
    expect run_command("check poll").stdout.lines()[1]
      == "  first/7 .txt line 1: no heading can give this name, so rename the file"
  })
}

test "an accent that's stored in two ways makes two names" with scenarios {
  with_projects(three_projects, () => {
    write_both("cafe\u{301}", "batch caf\u{e9}\n1: 1\n")
    expect run_command("check poll").stdout.lines()[1]
      == "  first/cafe\u{301}.txt line 1: expected the heading \"batch cafe\u{301}\""
  })
}

const if_a_copy = "remove the file if it's a copy, or else correct its heading"

test "check warns that a file with another batch's heading may be a copy" with scenarios {
  with_projects(three_projects, () => {
    for name in ["1", "1 (1)"] { write_both(name, "batch 1\n1: 1\n2: 1\n") }
    write_both("2", "batch 2\n1: 2\n2: 2\n3: 2\n")
    write_file("poll/first/3.txt", "# from the hall\nbatch 2 # late\n1: 3\n")
    write_file("poll/second/3.txt", "batch 4\n1: 3\n")
    expect run_command("check poll") == printed(1, """
      Batch 3 is held out:
        first/3.txt line 2: this is the heading of batch 2; {if_a_copy}
        second/3.txt line 1: expected the heading "batch 3"

      Batch 1 (1) is held out:
        first/1 (1).txt line 1: this is the heading of batch 1; {if_a_copy}
        second/1 (1).txt line 1: this is the heading of batch 1; {if_a_copy}

      Counted: 5 ballots in 2 batches.
      Held out for rechecking: batches 3, 1 (1).
      The count is PROVISIONAL until that is resolved.
      """)
  })
}

const hidden_ballots = "batch 1\n1: 1 2 # faint\r2: 2 1\r3: 2 1\r"

test "a batch is held if a carriage return hides some of its ballots" with scenarios {
  with_projects(three_projects, () => {
    write_both("1", hidden_ballots)
    expect run_command("check poll") == printed(1, """
      Batch 1 is held out:
        first/1.txt line 2: a carriage return is in the middle of this line
        second/1.txt line 2: a carriage return is in the middle of this line

      Counted: 0 ballots in 0 batches.
      Held out for rechecking: batch 1.
      The count is PROVISIONAL until that is resolved.
      """)
  })
}

test "carriage returns at either end of a line don't hold a batch" with scenarios {
  with_projects(three_projects, () => {
    write_both("1", hidden_ballots)
    write_file("poll/first/2.txt", "batch 2\r\n1: 3 2 # faint\r\n2: 3\r")
    write_file("poll/second/2.txt", "batch 2\r\r\n\r1: 3 2\r \n2: 3\n")
    expect run_command("count poll") == printed(1, """
      Counted: 2 ballots in 1 batch.
      Held out for rechecking: batch 1.
      The count is PROVISIONAL until that is resolved.

      Place  No.  Project
         1     3  Walk
         2     2  Dam
         3     1  Roof

      Project 3 beats every other head to head.
      There are no ties.
      """)
  })
}

test "a carriage return in the middle of a comment or a heading is a mistake" with scenarios {
  with_projects(three_projects, () => {
    write_file("poll/first/1.txt", "batch 1\n1: 1\n# second page\r2: 2\r")
    write_file("poll/second/1.txt", "batch 1\n1: 1\n")
    write_file("poll/first/2.txt", "batch 2\n1: 1\n")
    write_file("poll/second/2.txt", "batch 2 # box\rof the hall\n1: 1\n2: 4 # faint\r3: 2\n")
    expect run_command("check poll") == printed(1, """
      Batch 1 is held out:
        first/1.txt line 3: a carriage return is in the middle of this line

      Batch 2 is held out:
        second/2.txt line 1: a carriage return is in the middle of this line
        second/2.txt line 3: a carriage return is in the middle of this line
        second/2.txt line 3: there is no project 4

      Counted: 0 ballots in 0 batches.
      Held out for rechecking: batches 1, 2.
      The count is PROVISIONAL until that is resolved.
      """)
  })
}

test "check tells the batches that are held from those that aren't yet entered" with scenarios {
  with_projects(three_projects, () => {
    write_file(
      "poll/batches.txt",
      "batch 10: 600\nbatch 1: 3\nbatch 2: 2\nbatch 3: 2\nbatch 9: 593\n",
    )
    write_both("1", "batch 1\n1: 1 2\n2: 2 1\n")
    write_both("2", "batch 2\n1: 3\n2: blank\n")
    write_both("02", "batch 02\n1: 3\n2: blank\n")
    write_file("poll/second/3.txt", "batch 3\n1: 1\n")
    expect run_command("check poll") == printed(1, """
      Batch 1 is held out:
        first/1.txt has 2 ballots, but batches.txt says 3
        second/1.txt has 2 ballots, but batches.txt says 3

      Batch 3 is held out:
        first/3.txt is missing
        second/3.txt has 1 ballot, but batches.txt says 2

      Batch 02 is held out:
        batches.txt doesn't list this batch

      Counted: 2 ballots in 1 batch.
      Outstanding: 1,198 of 1,200 listed.
      Held out for rechecking: batches 1, 3, 02.
      Not yet entered: batches 9, 10.
      The count is PROVISIONAL until that is resolved.
      """)
  })
}

test "the list's reasons come last, and give no size for an entry that's faulty or empty"
    with scenarios {
  with_projects(three_projects, () => {
    write_file("poll/batches.txt", "batch 1: 2\nbatch 2: 1200\nbatch 3: 2\n")
    write_file("poll/first/1.txt", "batch 1\n1: 1\n2: 2\n")
    write_file("poll/second/1.txt", "batch 1\n1: 1\n")
    write_file("poll/first/2.txt", "batch 2\n1: 1\n")
    write_file("poll/second/2.txt", "batch two\n1: 1\n")
    write_both("3", "batch 3\n")
    write_file("poll/first/4.txt", "batch 4\n1: 1\n")
    expect run_command("check poll").stdout.cut_text("\n\nCounted").0 == """
      Batch 1 is held out:
        ballot 2 differs
          first:  2
          second: (missing or unreadable)
        second/1.txt has 1 ballot, but batches.txt says 2

      Batch 2 is held out:
        second/2.txt line 1: expected the heading "batch 2"
        first/2.txt has 1 ballot, but batches.txt says 1,200

      Batch 3 is held out:
        first/3.txt has no ballots
        second/3.txt has no ballots

      Batch 4 is held out:
        second/4.txt is missing
        batches.txt doesn't list this batch
      """
  })
}

test "a file's name can't redraw the terminal" with scenarios {
  with_east_and_west(() => {
    write_file("poll/first/a\u{1b}[2J.txt", "")
    expect run_command("check poll").stdout.starts_with("Batch a\u{fffd}[2J is held out:\n")
  })
}

test "check gives every kind of mistake, and no warning of a copy if the original's heading is wrong"
    with scenarios {
  with_projects(three_projects, () => {
    write_both("3", "batch three\n1: 1\n")
    write_both("3 (1)", "batch three\n1: 1\n")
    write_file("poll/first/1.txt", "batch 1\n1: 1 2 3\n2: 3=1\n3: 2\n4: 1\n")
    write_file("poll/second/1.txt", "batch 1\n1: 1 3 2\n2: 1 = 3 # faint\n3: 2 2\n5: 1\n")
    write_file("poll/first/2.txt", "batch 2\n2:\n3: 1,2\ntorn\n")
    write_file("poll/second/2.txt", "batch 2\n")
    expect run_command("check poll") == printed(1, """
      Batch 1 is held out:
        second/1.txt line 4: project 2 is ranked twice
        second/1.txt line 5: ballot 5 follows ballot 3
        ballot 1 differs at choice 2
          first:  1 2 3
          second: 1 3 2
        ballot 3 differs
          first:  2
          second: (missing or unreadable)
        ballot 4 differs
          first:  1
          second: (missing or unreadable)
        ballot 5 differs
          first:  (missing or unreadable)
          second: 1

      Batch 2 is held out:
        first/2.txt line 2: the first ballot is number 2, and not 1
        first/2.txt line 2: nothing is ranked (type "blank" for a blank ballot)
        first/2.txt line 3: expected project numbers, as in "12 7 3=9", or "blank"
        first/2.txt line 4: expected a ballot's number and a colon, as in "1: 12 7"
        second/2.txt has no ballots

      Batch 3 is held out:
        first/3.txt line 1: expected the heading "batch 3"
        second/3.txt line 1: expected the heading "batch 3"

      Batch 3 (1) is held out:
        first/3 (1).txt line 1: expected the heading "batch 3 (1)"
        second/3 (1).txt line 1: expected the heading "batch 3 (1)"

      Counted: 0 ballots in 0 batches.
      Held out for rechecking: batches 1, 2, 3, 3 (1).
      The count is PROVISIONAL until that is resolved.
      """)
  })
}
