// The ranges that `outlook` prints, and its reasons for giving none.
import server/scenarios { run_command, write_file }
import ./fixtures {
  entry_of, make_entry_folders, printed, refused, three_projects, with_east_and_west, with_projects,
  with_three_for_the_roof, write_both,
}

test "outlook shows a place that's safe while a batch is out" with scenarios {
  with_projects(three_projects, () => {
    write_file("poll/batches.txt", "batch 1: 4\nbatch 2: 2\n")
    write_both("1", "batch 1\n1: 3 2 1\n2: 3 2 1\n3: 3 2 1\n4: 3 1 2\n")
    expect run_command("outlook poll") == printed(1, """
      Counted: 4 ballots in 1 batch.
      Outstanding: 2 of 6 listed.
      Not yet entered: batch 2.
      The count is PROVISIONAL until that is resolved.

      Best  Worst  No.  Project
         1      1    3  Walk
         2      3    2  Dam
         2      3    1  Roof
      """)
  })
}

test "outlook follows a circle of wins, and keeps count's order" with scenarios {
  with_projects("{three_projects}4 Pond\n", () => {
    write_file("poll/batches.txt", "batch 1: 14\nbatch 2: 1\n")
    typed = List.filled(6, "1 2 3") + List.filled(5, "2 3 1") + List.filled(3, "3 1 2")
    write_both("1", entry_of("1", typed))
    write_file("poll/first/2.txt", "batch 2\n1: 4 1\n")
    write_file("poll/second/2.txt", "batch 2\n1: 4 2\n")
    expect run_command("outlook poll") == printed(1, """
      Counted: 14 ballots in 1 batch.
      Outstanding: 1 of 15 listed.
      Held out for rechecking: batch 2.
      The count is PROVISIONAL until that is resolved.

      Best  Worst  No.  Project
         1      3    1  Roof
         1      2    2  Dam
         2      3    3  Walk
         4      4    4  Pond
      """)
  })
}

test "with nothing outstanding, outlook gives count's places" with scenarios {
  with_projects(three_projects, () => {
    write_file(
      "poll/batches.txt",
      "\u{feff}# the clerk's list\r\nbatch east 1: 1\r\n\r\n  batch box #2 :1\r\n",
    )
    write_both("east 1", "batch east 1\n1: 3 1 2\n")
    write_both("box #2", "batch box #2\n1: 3 2 1\n")
    expect run_command("outlook poll") == printed(0, """
      Counted: 2 ballots in 2 batches.
      Outstanding: 0 of 2 listed.

      Best  Worst  No.  Project
         1      1    3  Walk
         2      2    1  Roof
         2      2    2  Dam
      """)
  })
}

test "there's no outlook while a batch is unlisted" with scenarios {
  with_projects(three_projects, () => {
    write_file("poll/batches.txt", "batch 1: 2\n")
    write_both("1", "batch 1\n1: 1 2\n2: 1 3\n")
    write_both("2", "batch 2\n1: 2\n")
    expect run_command("outlook poll") == printed(1, """
      Counted: 2 ballots in 1 batch.
      Outstanding: 0 of 2 listed.
      Held out for rechecking: batch 2.
      The count is PROVISIONAL until that is resolved.

      There is no outlook, as some files aren't on the list.
      """)
  })
}

test "there's no outlook before a ballot is counted, but a stray file is the first reason"
    with scenarios {
  with_projects(three_projects, () => {
    write_file("poll/batches.txt", "batch 1: 2\n")
    make_entry_folders()
    expect run_command("outlook poll") == printed(1, """
      Counted: 0 ballots in 0 batches.
      Outstanding: 2 of 2 listed.
      Not yet entered: batch 1.
      The count is PROVISIONAL until that is resolved.

      There is no outlook yet, as no ballots are counted.
      """)

    write_file("poll/first/1.doc", "")
    expect run_command("outlook poll").stdout
      .ends_with("\n\nThere is no outlook, as some files aren't on the list.\n")
  })
}

test "there's no outlook while a batch has more ballots than are listed" with scenarios {
  with_three_for_the_roof(() => {
    write_file("poll/batches.txt", "batch 1: 3\nbatch 2: 1\n")
    write_both("2", "batch 2\n1: 3\n2: 3\n3: 3\n4: 3\n5: 3\n")
    expect run_command("outlook poll") == printed(1, """
      Counted: 3 ballots in 1 batch.
      Outstanding: 1 of 4 listed.
      Held out for rechecking: batch 2.
      The count is PROVISIONAL until that is resolved.

      There is no outlook, as more ballots are entered than listed in batch 2.
      """)
  })
}

test "outlook counts faulty and repeated ballots toward a size, but names unlisted files first"
    with scenarios {
  with_projects(three_projects, () => {
    write_file("poll/batches.txt", "batch 10: 1\nbatch 2: 1\nbatch 3: 2\n")
    write_file("poll/first/2.txt", "batch 2\n1: 3\n")
    write_file("poll/second/2.txt", "batch 2\n1: 3\n2: 9\n")
    write_both("3", "batch 3\n1: 1\n")
    write_file("poll/first/10.txt", "batch 10\n1: 2\n1: 2\n")
    expect run_command("outlook poll") == printed(1, """
      Counted: 0 ballots in 0 batches.
      Outstanding: 4 of 4 listed.
      Held out for rechecking: batches 2, 3, 10.
      The count is PROVISIONAL until that is resolved.

      There is no outlook, as more ballots are entered than listed in batches 2, 10.
      """)

    write_file(each("poll/first/4.txt", "poll/first/3.doc"), "")
    expect run_command("outlook poll").stdout
      .ends_with("\n\nThere is no outlook, as some files aren't on the list.\n")
  })
}

test "a line without a ballot's number doesn't take the outlook away" with scenarios {
  with_three_for_the_roof(() => {
    write_file("poll/batches.txt", "batch 1: 3\nbatch box #2: 2\n")
    write_file("poll/batches.txt.bak", "batch 1: 3\n")
    write_file("poll/first/box #2.txt", "batch box #2\n1: 3\n")
    write_file("poll/second/box #2.txt", "batch box #2\n1: 3\n2: 9\ntorn\n# 3: 1\n")
    expect run_command("outlook poll") == printed(1, """
      Counted: 3 ballots in 1 batch.
      Outstanding: 2 of 5 listed.
      Held out for rechecking: batch box #2.
      The count is PROVISIONAL until that is resolved.

      Best  Worst  No.  Project
         1      1    1  Roof
         2      2    2  Dam
         3      3    3  Walk
      """)
  })
}

test "outlook needs a list" with scenarios {
  with_east_and_west(() => {
    expect run_command("outlook poll")
      == refused("outlook needs batches.txt, the clerk's list of batches")
  })
}

test "outlook asks for a list before it reads any batch" with scenarios {
  with_three_for_the_roof(() => {
    write_file("poll/first/2.txt/scan", "a scan\n")
    expect run_command("outlook poll")
      == refused("outlook needs batches.txt, the clerk's list of batches")
  })
}

test "ballots after a carriage return in a line's middle don't take the outlook away"
    with scenarios {
  with_three_for_the_roof(() => {
    write_file("poll/batches.txt", "batch 1: 3\nbatch 2: 1\n")
    write_both("2", "batch 2\n1: 3\r2: 3\r3: 3\n")
    lines = run_command("outlook poll").stdout.lines().map(line => "{line}")
    expect lines.has("Held out for rechecking: batch 2.") and lines.has("   1      1    1  Roof")
  })
}
