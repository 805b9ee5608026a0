// What batches.txt, or a file that may be meant for it, does to every command.
import sim
import system
import server/scenarios { CommandResult, run_command, write_file }
import ./fixtures {
  every_command, every_command_but, printed, refused, three_projects, with_east_and_west,
  with_projects, with_three_for_the_roof, write_both,
}

test "a list that's all counted only adds that nothing is outstanding" with scenarios {
  with_east_and_west(() => {
    command = each(every_command_but("outlook"))
    before = run_command(command).stdout
    write_file("poll/batches.txt", "batch west: 4\nbatch east: 5\n")
    expect run_command(command) == CommandResult {
      exit_code: 0,
      stdout: before.replace("2 batches.\n", "2 batches.\nOutstanding: 0 of 9 listed.\n"),
    }
  })
}

test "a list with no batches holds them all" with scenarios {
  with_east_and_west(() => {
    write_file("poll/batches.txt", "")
    outcome = run_command("count poll")
    expect outcome.exit_code == 1
    expect outcome.stdout.lines().has("Held out for rechecking: batches east, west.")
  })
}

test "a batch that's longer than the list says stays out of the count" with scenarios {
  with_projects(three_projects, () => {
    write_file("poll/batches.txt", "batch 1: 2\nbatch 2: 2\n")
    write_both("1", "batch 1\n1: 2 1 3\n2: 2 1\n")
    write_both("2", "batch 2\n1: 3\n2: 3\n3: 3\n")
    expect run_command("count poll") == printed(1, """
      Counted: 2 ballots in 1 batch.
      Outstanding: 2 of 4 listed.
      Held out for rechecking: batch 2.
      The count is PROVISIONAL until that is resolved.

      Place  No.  Project
         1     2  Dam
         2     1  Roof
         3     3  Walk

      Project 2 beats every other head to head.
      There are no ties.
      """)
  })
}

test "a poll is refused for the first faulty line of its list" with scenarios {
  with_projects(three_projects, () => {
    write_both("1", "batch 1\n1: 1 2\n")
    write_file("poll/batches.txt", "# from the clerk\nbatch 1: 1\n\nbatch 1: 1\nbatch 2: 0\n")
    expect run_command(each(every_command))
      == refused("batches.txt line 4: batch 1 is listed twice")
  })
}

test "a comment in the list isn't read as a batch's size" with scenarios {
  with_projects(three_projects, () => {
    write_both("1", "batch 1\n1: 1 2\n2: 1 2\n3: 1 2\n4: 1 2\n5: 1 2\n6: 1 2\n")
    write_file("poll/batches.txt", "batch 1: 6\nbatch 2: 50 # came in at 7:05\n")
    expect run_command("outlook poll") == refused(
      `batches.txt line 2: no comment may share a batch's line, and a # in a name needs a digit after it, as in "box #2"`
    )
  })
}

test "a poll is refused if its list can't be read" with scenarios {
  with_east_and_west(() => {
    if each(true, false) {
      write_file("poll/batches.txt/note", "")
      expect run_command("count poll") == refused(`"poll/batches.txt": it's a folder`)
    } else {
      write_file("poll/batches.txt", concat(["batch caf", [0xe9], ": 5\n"]))
      expect run_command("count poll") == refused(`"poll/batches.txt": it isn't UTF-8 text`)
    }
  })
}

fn refused_for_list(file: Str) -> CommandResult {
  refused("{file} looks like the list of batches, which must be called batches.txt")
}

test "every command refuses a poll whose list is misnamed, once projects.txt is sound"
    with scenarios {
  with_three_for_the_roof(() => {
    command = each(every_command)
    write_file("poll/batches.txt.txt", "batch 1: 3\nbatch 2: 50\n")
    expect run_command(command) == refused_for_list("batches.txt.txt")

    write_file("poll/batches.csv", "1,3\n")
    write_file("poll/Batches.TXT", "batch 1: 3\n")
    expect run_command(command) == refused_for_list("Batches.TXT")

    write_file("poll/projects.txt", "1 Roof\n")
    expect run_command(command)
      == refused("projects.txt lists 1 project, but a poll has from 2 to 40")
  })
}

test "a folder or a batch's sheet isn't taken for a misnamed list" with scenarios {
  with_three_for_the_roof(() => {
    write_file("poll/batches/scan.txt", "a scan\n")
    write_file("poll/batch 1 sheet.txt", "a saved sheet\n")
    expect run_command("count poll") == printed(0, """
      Counted: 3 ballots in 1 batch.

      Place  No.  Project
         1     1  Roof
         2     2  Dam
         3     3  Walk

      Project 1 beats every other head to head.
      There are no ties.
      """)
  })
}

// Some of these are "batches" and more, and some only come close. Not all are UTF-8.
fn any_file_name() -> List<u8> {
  start = sim.one_of(["batches", "batches", "batche", "batch es", ".batches", "old batches"])
  ending = sim.one_of(["", ".txt", ".txt.txt", ".csv", " (1).txt", "é", "_"])
  mixed = start.bytes.map(byte => if Sim.below(8) == 0 { byte.upper_ascii() } else { byte })
  if Sim.below(6) == 0 { concat([mixed, [0x80]]) } else { concat([mixed, ending]) }
}

test "other files in a poll's folder change nothing, unless one may be its only list" (
  count: u8,
  has_list: Bool,
) with scenarios {
  with_three_for_the_roof(() => {
    if has_list { write_file("poll/batches.txt", "batch 1: 3\n") }
    command = sim.one_of(every_command)
    before = run_command(command)

    var like_the_list = List<List<u8>>()
    for name in Set.of(List.filled_by(count % 8, _ => any_file_name())) {
      if name == "batches.txt".bytes { continue }

      is_folder = Sim.below(3) == 0
      write_file("poll/{system.decode_file_name(name)}{if is_folder { "/scan" } else { "" }}", "")
      if not is_folder and name.first_items(7).equals_no_case_ascii("batches") {
        like_the_list.push(name)
      }
    }

    if not has_list and like_the_list.sorted().first() is some(first) {
      expect run_command(command)
        == refused_for_list(first.utf8_lossy().replace("\u{fffd}", `\x{80}`))
    } else {
      expect run_command(command) == before
    }
  })
}
