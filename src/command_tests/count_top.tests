// How `count --top N` cuts the table.
import server/scenarios { run_command, write_file }
import ./fixtures {
  entry_of, every_command_but, five_projects, printed, refused, three_projects, with_projects,
  write_both,
}

// The order is 4, 1, 5, 2, 3, with no ties.
fn with_five_projects(scene: fn()) {
  with_projects(five_projects, () => {
    write_both("1", "batch 1\n1: 4 1 5 2 3\n2: 4 5 1 2\n3: 1 4 5 3\n")
    scene()
  })
}

test "--top cuts the table, and says how many projects are left off" with scenarios {
  with_five_projects(() => {
    expect run_command(each("count poll --top 3", "count --top=03 poll")) == printed(0, """
      Counted: 3 ballots in 1 batch.

      Place  No.  Project
         1     4  Pond
         2     1  Roof
         3     5  Park
      Not shown: 2 projects.

      Project 4 beats every other head to head.
      There are no ties.
      """)
    expect run_command("count poll --top 4") == printed(0, """
      Counted: 3 ballots in 1 batch.

      Place  No.  Project
         1     4  Pond
         2     1  Roof
         3     5  Park
         4     2  Dam
      Not shown: 1 project.

      Project 4 beats every other head to head.
      There are no ties.
      """)
  })
}

test "--top prints the whole report if no project is left off, however large N is" with scenarios {
  with_five_projects(() => {
    top = each("5", "50", "9223372036854775808", "1000000000000000000000000000000000000000000")
    expect run_command("count poll --top {top}") == printed(0, """
      Counted: 3 ballots in 1 batch.

      Place  No.  Project
         1     4  Pond
         2     1  Roof
         3     5  Park
         4     2  Dam
         5     3  Walk

      Project 4 beats every other head to head.
      There are no ties.
      """)
  })
}

test "--top keeps a count provisional" with scenarios {
  with_five_projects(() => {
    write_file("poll/batches.txt", "batch 1: 3\nbatch 2: 1\nbatch 3: 2\n")
    write_file("poll/first/2.txt", "batch 2\n1: 1 2\n")
    write_file("poll/second/2.txt", "batch 2\n1: 2 1\n")
    expect run_command("count poll --top 1") == printed(1, """
      Counted: 3 ballots in 1 batch.
      Outstanding: 3 of 6 listed.
      Held out for rechecking: batch 2.
      Not yet entered: batch 3.
      The count is PROVISIONAL until that is resolved.

      Place  No.  Project
         1     4  Pond
      Not shown: 4 projects.

      Project 4 beats every other head to head.
      There are no ties.
      """)
  })
}

test "--top still judges the leader against the projects that aren't shown" with scenarios {
  with_projects(three_projects, () => {
    rankings = List.filled(4, "3 1 2") + List.filled(3, "2 3 1") + List.filled(2, "1 2 3")
    write_both("1", entry_of("1", rankings))
    expect run_command("count poll --top 1") == printed(0, """
      Counted: 9 ballots in 1 batch.

      Place  No.  Project
         1     3  Walk
      Not shown: 2 projects.

      No project beats every other head to head.
      There are no ties.
      """)
  })
}

test "--top shows all of a shared place or none of it, and reports every tie" with scenarios {
  with_five_projects(() => {
    write_both("1", "batch 1\n1: 4 3=1\n")
    expect run_command("count poll --top {each(2, 3)}") == printed(0, """
      Counted: 1 ballot in 1 batch.

      Place  No.  Project
         1     4  Pond
         2=    1  Roof
         2=    3  Walk
      Not shown: 2 projects.

      Project 4 beats every other head to head.
      Tie: projects 1, 3 share place 2.
      Tie: projects 2, 5 share place 4.
      """)
    expect run_command("count poll --top 4") == run_command("count poll")
  })
}

test "--top leaves off a project that ties with a leader but is placed lower" with scenarios {
  with_projects(three_projects, () => {
    write_both("1", "batch 1\n1: 1 2\n2: 2 3\n")
    expect run_command("count poll --top 1") == printed(0, """
      Counted: 2 ballots in 1 batch.

      Place  No.  Project
         1=    1  Roof
         1=    2  Dam
      Not shown: 1 project.

      No project beats every other head to head.
      Tie: projects 1, 2 share place 1.
      Tie: project 1 ties with 3, placed lower only by losses to others.
      """)
  })
}

test "--top changes nothing before a ballot is counted" with scenarios {
  with_five_projects(() => {
    write_file("poll/first/1.txt", "batch 1\n1: 1 2\n")
    write_file("poll/second/1.txt", "batch 1\n1: 2 1\n")
    expect run_command("count poll --top 2") == printed(1, """
      Counted: 0 ballots in 0 batches.
      Held out for rechecking: batch 1.
      The count is PROVISIONAL until that is resolved.

      There is no order yet, as no ballots are counted.
      """)
  })
}

test "--top needs a whole number, 1 or more" with scenarios {
  with_five_projects(() => {
    top = each("0", "three", "00", "-1", "+3", "2.5", "3x", "1,000", "")
    expect run_command("count {each("poll", "missing")} --top={top}")
      == refused("--top must be a whole number, 1 or more (see --help)")

    outcome = run_command("count poll --top {top}")
    expect outcome.exit_code == 2 and outcome.stdout == "" and outcome.stderr.contains("--top")
  })
}

test "only count takes --top, and its help shows it" with scenarios {
  with_five_projects(() => {
    expect run_command("count --help").stdout.contains("--top N")

    other = each(every_command_but("count"))
    expect run_command("{other} --top 3") == refused("unknown option --top (see --help)")
  })
}
