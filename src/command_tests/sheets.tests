// The hand-count sheets that `sheets` prints.
import server/scenarios { CommandResult, run_command, write_file }
import ./fixtures {
  printed, refused, three_projects, with_east_and_west, with_projects, with_three_for_the_roof,
  write_both,
}

test "a batch's sheet has each pile's count and its ballots' numbers" with scenarios {
  with_east_and_west(() => {
    expect run_command("sheets poll 3 1 --batch west") == printed(0, """
      Counted: 9 ballots in 2 batches.

      - - - - - - - - - - - - - - - - - - - - - - - - - - - - - - - - - - - cut
      Batch west: 3 (Walk) against 1 (Roof)
      Sort the ballots into three piles. A ranked project is above an unranked one.
      If both are unranked, or they share a rank, neither is above.

      Pile       Count  By hand
      3 above 1      2  _______
      1 above 3      1  _______
      Neither        1  _______
      All            4  _______

      Ballots in the pile "3 above 1":
        2 3

      Ballots in the pile "1 above 3":
        1

      Ballots in the pile "Neither":
        4

      Checked by ____________________ and ____________________
      """)
  })
}

test "every batch has a sheet, unless it's held out" with scenarios {
  with_east_and_west(() => {
    write_file("poll/first/north.txt", "batch north\n1: 1")
    outcome = run_command("sheets poll 1 2")
    expect outcome.exit_code == 1
    expect outcome.stdout.lines().filter(line => line.starts_with("Batch ")) == [
      "Batch east: 1 (Roof) against 2 (Dam)",
      "Batch north is held out, so it has no sheet.",
      "Batch west: 1 (Roof) against 2 (Dam)",
    ]
  })
}

test "a sheet needs two of the poll's projects, and one of its batches" with scenarios {
  with_east_and_west(() => {
    expect run_command("sheets poll 0 1") == refused("there is no project 0")
    expect run_command("sheets poll 1 4") == refused("there is no project 4")
    expect run_command("sheets poll 2 2") == refused("name two different projects")
    expect run_command("sheets poll 1 2 --batch north") == refused("there is no batch north")
  })
}

test "the sheet of batch 1 isn't followed by that of batch 10" with scenarios {
  with_projects(three_projects, () => {
    write_both("1", "batch 1\n1: 1 2\n2: 3\n")
    write_both("10", "batch 10\n1: 2\n")
    expect run_command("sheets poll 1 2 --batch 1") == printed(0, """
      Counted: 3 ballots in 2 batches.

      - - - - - - - - - - - - - - - - - - - - - - - - - - - - - - - - - - - cut
      Batch 1: 1 (Roof) against 2 (Dam)
      Sort the ballots into three piles. A ranked project is above an unranked one.
      If both are unranked, or they share a rank, neither is above.

      Pile       Count  By hand
      1 above 2      1  _______
      2 above 1      0  _______
      Neither        1  _______
      All            2  _______

      Ballots in the pile "1 above 2":
        1

      Ballots in the pile "Neither":
        2

      Checked by ____________________ and ____________________
      """)
  })
}

// Each starts, ends or contains another, or differs from it only by case or by a leading zero.
const similar_names = ["1", "10", "01", "21", "210", "1.txt", "1a", "1A", "a", "A"]

type Presence = absent | held | agreed

test "--batch prints its own batch's part of all the sheets, however alike the names are" (
  presences: [Presence; 10],
) with scenarios {
  with_east_and_west(() => {
    for at, name in similar_names {
      if presences[at] is :absent { continue }
      write_both(name, "batch {name}\n1: {at % 3 + 1}\n")
      if presences[at] is :held { write_file("poll/second/{name}.txt", "") }
    }

    all = run_command("sheets poll 1 2")
    cut = "\n{"- ".repeat(35)}cut\n"
    parts = all.stdout.split_text(cut).list()
    for at, name in similar_names {
      outcome = run_command("sheets poll 1 2 --batch {name}")
      if presences[at] is :absent {
        expect outcome == refused("there is no batch {name}")
        continue
      }

      start = if presences[at] is :held { "Batch {name} is held" } else { "Batch {name}: " }
      own = parts.first_where(part => part.starts_with(start)) else panic("{name} has no sheet")
      expect outcome == CommandResult { ..all, stdout: "{parts[0]}{cut}{own}" }
    }
  })
}

test "a batch that isn't yet entered has a note for its sheet" with scenarios {
  with_projects(three_projects, () => {
    write_file("poll/batches.txt", "batch 1: 1\nbatch 9: 50\n")
    write_both("1", "batch 1\n1: 1 2\n")
    expect run_command("sheets poll 1 2 --batch 9") == printed(1, """
      Counted: 1 ballot in 1 batch.
      Outstanding: 50 of 51 listed.
      Not yet entered: batch 9.
      The count is PROVISIONAL until that is resolved.

      - - - - - - - - - - - - - - - - - - - - - - - - - - - - - - - - - - - cut
      Batch 9 is not yet entered, so it has no sheet.
      """)
  })
}

test "batches not yet entered have their notes in order among the sheets, whatever their names"
    with scenarios {
  with_east_and_west(() => {
    write_file(
      "poll/batches.txt",
      "batch z\u{1b}: 1\nbatch west: 4\nbatch n/10: 1\nbatch n/9: 1\nbatch .: 1\nbatch east: 6\n",
    )
    write_file("poll/first/south.doc", "")
    lines = run_command("sheets poll 1 2").stdout.lines().map(line => "{line}")
    expect lines.filter(line => line.starts_with("Not ") or line.starts_with("Batch ")) == [
      "Not yet entered: batches ., n/9, n/10, z\u{fffd}.",
      "Not read, as its name doesn't end in .txt: first/south.doc",
      "Batch . is not yet entered, so it has no sheet.",
      "Batch east is held out, so it has no sheet.",
      "Batch n/9 is not yet entered, so it has no sheet.",
      "Batch n/10 is not yet entered, so it has no sheet.",
      "Batch west: 1 (Roof) against 2 (Dam)",
      "Batch z\u{fffd} is not yet entered, so it has no sheet.",
    ]
  })
}

test "sheets has the notes of held and unentered batches around a counted one's sheet"
    with scenarios {
  with_projects(three_projects, () => {
    write_both("9", "batch 9\n1: 1 2\n2: 2 3 1\n3: 3\n4: 3=1\n")
    write_file("poll/batches.txt", "batch 10: 5\nbatch 9: 4\nbatch 2: 1\n")
    write_file("poll/first/2.txt", "batch 2\n1: 1\n")
    write_file("poll/second/2.doc", "batch 2\n1: 1\n")
    expect run_command("sheets poll 3 1") == printed(1, """
      Counted: 4 ballots in 1 batch.
      Outstanding: 6 of 10 listed.
      Held out for rechecking: batch 2.
      Not yet entered: batch 10.
      Not read, as its name doesn't end in .txt: second/2.doc
      The count is PROVISIONAL until that is resolved.

      - - - - - - - - - - - - - - - - - - - - - - - - - - - - - - - - - - - cut
      Batch 2 is held out, so it has no sheet.

      - - - - - - - - - - - - - - - - - - - - - - - - - - - - - - - - - - - cut
      Batch 9: 3 (Walk) against 1 (Roof)
      Sort the ballots into three piles. A ranked project is above an unranked one.
      If both are unranked, or they share a rank, neither is above.

      Pile       Count  By hand
      3 above 1      2  _______
      1 above 3      1  _______
      Neither        1  _______
      All            4  _______

      Ballots in the pile "3 above 1":
        2 3

      Ballots in the pile "1 above 3":
        1

      Ballots in the pile "Neither":
        4

      Checked by ____________________ and ____________________

      - - - - - - - - - - - - - - - - - - - - - - - - - - - - - - - - - - - cut
      Batch 10 is not yet entered, so it has no sheet.
      """)
  })
}

test "sheets reports an unreadable entry first, then an unknown batch, and then a bad pair"
    with scenarios {
  with_three_for_the_roof(() => {
    expect run_command("sheets poll 1 4 --batch 1") == refused("there is no project 4")
    expect run_command("sheets poll 1 4 --batch 7") == refused("there is no batch 7")

    write_file("poll/first/2.txt/scan", "a scan\n")
    expect run_command(each("sheets poll 1 4", "sheets poll 1 4 --batch 7"))
      == refused(`"poll/first/2.txt": it's a folder`)
  })
}
