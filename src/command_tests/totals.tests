// The table that `totals` prints.
import server/scenarios { run_command, write_file }
import ./fixtures { printed, roads, with_east_and_west, with_projects, write_both }

test "totals prints every pair" with scenarios {
  with_east_and_west(() => {
    expect run_command("totals poll") == printed(0, """
      Counted: 9 ballots in 2 batches.

      Each cell counts the ballots that prefer its row's project to its column's.

      No.  1  2  3
        1  -  6  3
        2  2  -  5
        3  4  3  -
      """)
  })
}

test "a wide table of totals is cut into bands" with scenarios {
  with_east_and_west(() => {
    write_file("poll/projects.txt", roads(11))
    output = run_command("totals poll").stdout
    expect output.contains(
      "\nNo.  1  2  3  4  5  6  7  8  9  10\n  1  -  6  3  7  7  7  7  7  7   7\n"
    )
    expect output.contains("\n\nNo.  11\n  1   7\n  2   6\n  3   6\n  4   0\n")
    expect output.ends_with("\n 10   0\n 11   -\n")
  })
}

test "totals has a band for the eleventh project, and passes over a hidden file" with scenarios {
  with_projects(roads(11), () => {
    write_both("1", "batch 1\n1: 11 1\n2: 2=11\n3: blank\n")
    write_file("poll/first/.2.txt", "batch 2\n1: 5\n")
    expect run_command("totals poll") == printed(0, """
      Counted: 3 ballots in 1 batch.

      Each cell counts the ballots that prefer its row's project to its column's.

      No.  1  2  3  4  5  6  7  8  9  10
        1  -  1  1  1  1  1  1  1  1   1
        2  1  -  1  1  1  1  1  1  1   1
        3  0  0  -  0  0  0  0  0  0   0
        4  0  0  0  -  0  0  0  0  0   0
        5  0  0  0  0  -  0  0  0  0   0
        6  0  0  0  0  0  -  0  0  0   0
        7  0  0  0  0  0  0  -  0  0   0
        8  0  0  0  0  0  0  0  -  0   0
        9  0  0  0  0  0  0  0  0  -   0
       10  0  0  0  0  0  0  0  0  0   -
       11  2  1  2  2  2  2  2  2  2   2

      No.  11
        1   0
        2   0
        3   0
        4   0
        5   0
        6   0
        7   0
        8   0
        9   0
       10   0
       11   -
      """)
  })
}
