// The order, the winner and the ties that `count` prints.
import server/scenarios { run_command, write_file }
import ./fixtures { printed, roads, with_east_and_west, with_projects, write_both }

test "count breaks a circle of wins at its weakest" with scenarios {
  with_east_and_west(() => {
    expect run_command("count poll") == printed(0, """
      Counted: 9 ballots in 2 batches.

      Place  No.  Project
         1     1  Roof
         2     2  Dam
         3     3  Walk

      No project beats every other head to head.
      There are no ties.
      """)
  })
}

test "a disputed batch stays out of the order until it's resolved" with scenarios {
  with_east_and_west(() => {
    north = "batch north\n1: 3\n2: 3\n3: 3\n"
    before = run_command("count poll").stdout.cut('\n').1 else panic("it has several lines")
    write_file("poll/first/north.txt", north)
    write_file("poll/second/north.txt", north.replace("2: 3", "2: 2"))

    disputed = run_command("count poll")
    expect disputed.exit_code == 1
    expect disputed.stdout == """
      Counted: 9 ballots in 2 batches.
      Held out for rechecking: batch north.
      The count is PROVISIONAL until that is resolved.
      {before}
      """

    write_file("poll/second/north.txt", north)
    expect run_command("count poll") == printed(0, """
      Counted: 12 ballots in 3 batches.

      Place  No.  Project
         1     3  Walk
         2     1  Roof
         3     2  Dam

      Project 3 beats every other head to head.
      There are no ties.
      """)
  })
}

test "count reports ties, including one between different places" with scenarios {
  with_east_and_west(() => {
    write_both("east", "batch east\n1: 1 2")
    write_both("west", "batch west\n1: 2 3")
    expect run_command("count poll") == printed(0, """
      Counted: 2 ballots in 2 batches.

      Place  No.  Project
         1=    1  Roof
         1=    2  Dam
         3     3  Walk

      No project beats every other head to head.
      Tie: projects 1, 2 share place 1.
      Tie: project 1 ties with 3, placed lower only by losses to others.
      """)
  })
}

test "count lists all of a tie among forty projects, and names no winner" with scenarios {
  with_projects(roads(40), () => {
    write_both("1", "batch 1\n1: 1=40\n")
    rest = List.filled_by(38, at => "{at + 2}")
    expect run_command("count poll") == printed(0, """
      Counted: 1 ballot in 1 batch.

      Place  No.  Project
         1=    1  Road 1
         1=   40  Road 40
      {rest.map(number => "   3=   {number.pad_start(2)}  Road {number}").join("\n")}

      No project beats every other head to head.
      Tie: projects 1, 40 share place 1.
      Tie: projects {rest.join(", ")} share place 3.
      """)
  })
}

test "any of forty projects can be the winner, or keep another from it by a draw" with scenarios {
  with_projects(roads(40), () => {
    for number in 1..=40 {
      write_both("1", "batch 1\n1: {number}\n")
      expect run_command("count poll").stdout
        .lines()
        .has("Project {number} beats every other head to head.")

      // The leader is alone in first place, as it has a chain to the project that it draws with.
      (leader, third) = (number % 40 + 1, (number + 1) % 40 + 1)
      write_both(
        "1",
        """
          batch 1
          1: {leader} {third} {number}
          2: {leader} {third} {number}
          3: {number} {leader} {third}
          4: {third} {number} {leader}
          """,
      )
      expect run_command("count poll").stdout
        .lines()
        .has("No project beats every other head to head.")
    }
  })
}

test "there's no order before a batch is agreed" with scenarios {
  with_east_and_west(() => {
    for name in ["east", "west"] { write_file("poll/first/{name}.txt", "") }
    expect run_command("count poll") == printed(1, """
      Counted: 0 ballots in 0 batches.
      Held out for rechecking: batches east, west.
      The count is PROVISIONAL until that is resolved.

      There is no order yet, as no ballots are counted.
      """)
  })
}

test "count reads titles and listed names that have tabs, an order mark or a # in them"
    with scenarios {
  with_projects("\u{feff}# the warrant\r\n1 Roof #2\r\n\r\n02\tMill\tdam \r\n3 Walk", () => {
    write_both("1", "batch 1\n1: 1 2 3\n2: 2 3 1\n")
    write_file("poll/batches.txt", "batch 1: 2\nbatch a\tb:\t7\n")
    expect run_command("count poll") == printed(1, """
      Counted: 2 ballots in 1 batch.
      Outstanding: 7 of 9 listed.
      Not yet entered: batch a\u{fffd}b.
      The count is PROVISIONAL until that is resolved.

      Place  No.  Project
         1=    1  Roof #2
         1=    2  Mill dam
         3     3  Walk

      No project beats every other head to head.
      Tie: projects 1, 2 share place 1.
      Tie: project 1 ties with 3, placed lower only by losses to others.
      """)
  })
}
