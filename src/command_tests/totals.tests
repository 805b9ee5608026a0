// The table that `totals` prints.
import server/scenarios { run_command, write_file }
import ./fixtures { printed, roads, with_east_and_west }

test "totals prints every pair" with scenarios {
  with_east_and_west(() => {
    expect run_command("totals poll") == printed(0, """
      Counted: 9 ballots in 2 batches.

      Each cell counts the ballots that prefer its row's project to its column's.

      No.  1  2  3
        1  -  6  3
        2  2  -  5
        3  4  3  -
      """)
  })
}

test "a wide table of totals is cut into bands" with scenarios {
  with_east_and_west(() => {
    write_file("poll/projects.txt", roads(11))
    output = run_command("totals poll").stdout
    expect output.contains(
      "\nNo.  1  2  3  4  5  6  7  8  9  10\n  1  -  6  3  7  7  7  7  7  7   7\n"
    )
    expect output.contains("\n\nNo.  11\n  1   7\n  2   6\n  3   6\n  4   0\n")
    expect output.ends_with("\n 10   0\n 11   -\n")
  })
}
