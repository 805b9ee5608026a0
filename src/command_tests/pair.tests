// The table, the chains and the verdict that `pair` prints.
import server/scenarios { run_command, write_file }
import ./fixtures {
  five_projects, printed, refused, roads, three_projects, with_east_and_west, with_projects,
  with_three_for_the_roof, write_both,
}

test "pair shows how a chain can outweigh a direct win" with scenarios {
  with_east_and_west(() => {
    expect run_command("pair poll 3 1") == printed(0, """
      Counted: 9 ballots in 2 batches.

      3 (Walk) against 1 (Roof)

      Batch  3 above 1  1 above 3  Neither
      east           2          2        1
      west           2          1        1
      Total          4          3        2

      The strongest chain from 3 to 1 has strength 4:
        3 beats 1 by 4 to 3
      The strongest chain from 1 to 3 has strength 5:
        1 beats 2 by 6 to 2
        2 beats 3 by 5 to 3

      Project 1 has the stronger chain, so it's placed above 3.
      """)
  })
}

// Each ballot starts one project further round, so only the wins between neighbors are the
// strongest.
fn write_circle(count: Size) {
  var numbers = List.filled_by(count, at => "{at + 1}"), entry = "batch 1\n"
  for number in 1..=count {
    entry.add("{number}: {numbers.join(" ")}\n")
    numbers.rotate_left(1)
  }

  write_both("1", entry)
}

test "pair prints a chain to its end" with scenarios {
  with_projects(five_projects, () => {
    write_circle(5)
    expect run_command("pair poll 1 5") == printed(0, """
      Counted: 5 ballots in 1 batch.

      1 (Roof) against 5 (Park)

      Batch  1 above 5  5 above 1  Neither
      1              1          4        0
      Total          1          4        0

      The strongest chain from 1 to 5 has strength 4:
        1 beats 2 by 4 to 1
        2 beats 3 by 4 to 1
        3 beats 4 by 4 to 1
        4 beats 5 by 4 to 1
      The strongest chain from 5 to 1 has strength 4:
        5 beats 1 by 4 to 1

      Neither has the stronger chain, so they are tied.
      """)
  })
}

test "pair prints a chain through all forty projects, whichever is named first" with scenarios {
  with_projects(roads(40), () => {
    write_circle(40)
    wins = List.filled_by(39, at => "  {at + 1} beats {at + 2} by 39 to 1\n").join("")
    expect run_command(each("pair poll 1 40", "pair poll 40 1")).stdout
      .contains("The strongest chain from 1 to 40 has strength 39:\n{wins}")
  })
}

test "pair reports a tie, and leaves out held batches" with scenarios {
  with_east_and_west(() => {
    write_file("poll/second/west.txt", "")
    expect run_command("pair poll 1 2").stdout.ends_with("so it's placed above 2.\n")

    write_file("poll/projects.txt", five_projects)
    expect run_command("pair poll 4 5") == printed(1, """
      Counted: 5 ballots in 1 batch.
      Held out for rechecking: batch west.
      The count is PROVISIONAL until that is resolved.

      4 (Pond) against 5 (Park)

      Batch  4 above 5  5 above 4  Neither
      east           0          0        5
      Total          0          0        5

      No chain of wins leads from 4 to 5.
      No chain of wins leads from 5 to 4.

      Neither has the stronger chain, so they are tied.
      """)
  })
}

test "pair reports no tie before a batch is agreed" with scenarios {
  with_east_and_west(() => {
    for name in ["east", "west"] { write_file("poll/first/{name}.txt", "") }
    expect run_command("pair poll 1 2") == printed(1, """
      Counted: 0 ballots in 0 batches.
      Held out for rechecking: batches east, west.
      The count is PROVISIONAL until that is resolved.

      1 (Roof) against 2 (Dam)

      Batch  1 above 2  2 above 1  Neither
      Total          0          0        0

      There is no result yet, as no ballots are counted.
      """)
  })
}

test "pair has a row for each counted batch, in the order of their numbers" with scenarios {
  with_projects(three_projects, () => {
    write_both("east-10", "batch east-10\n1: 1 2\n2: 1 2 3\n3: 2 3\n4: 3 1\n")
    write_both("east-9", "batch east-9\n1: 1 2 3\n2: 1 2\n3: 2 3 1\n4: 2 3\n5: 3 1 2\n6: blank\n")
    write_file("poll/first/west.txt", "batch west\n1: 3\n")
    write_file("poll/second/west.txt", "batch west\n1: 3 1\n")
    expect run_command("pair poll 3 1") == printed(1, """
      Counted: 10 ballots in 2 batches.
      Held out for rechecking: batch west.
      The count is PROVISIONAL until that is resolved.

      3 (Walk) against 1 (Roof)

      Batch    3 above 1  1 above 3  Neither
      east-9           3          2        1
      east-10          2          2        0
      Total            5          4        1

      The strongest chain from 3 to 1 has strength 5:
        3 beats 1 by 5 to 4
      The strongest chain from 1 to 3 has strength 6:
        1 beats 2 by 6 to 3
        2 beats 3 by 7 to 2

      Project 1 has the stronger chain, so it's placed above 3.
      """)
  })
}

test "pair needs two different projects of the poll" with scenarios {
  with_three_for_the_roof(() => {
    expect run_command("pair poll 2 2") == refused("name two different projects")
    expect run_command("pair poll 4 4") == refused("there is no project 4")
  })
}
