// These tests run the real main on a simulated machine.
import sim
import server/scenarios { CommandResult, run_command, start_command, write_file }
import ./command_tests/fixtures {
  entry_of, every_command, every_command_but, make_entry_folders, printed, refused, three_projects,
  with_east_and_west, with_projects, with_three_for_the_roof, write_both,
}

test "a batch's copy isn't counted, even if its name is the start of the heading" with scenarios {
  with_east_and_west(() => {
    for name in ["box #2", each("box", "box ", "box #2 ")] {
      write_both(name, "batch box #2  # Ann\n1: 3\n")
    }

    outcome = run_command("count poll")
    expect outcome.stdout.lines()[0] == "Counted: 10 ballots in 3 batches."
    expect outcome.exit_code == 1
  })
}

test "a poll is refused if a carriage return hides one of its projects" with scenarios {
  with_projects("1 Roof\n2 Dam\r3 Walk\r", () => {
    write_both("1", "batch 1\n1: 1 2\n")
    expect run_command("count poll")
      == refused("projects.txt line 2: a carriage return is in the middle of this line")
  })
}

test "one stray file or one held batch makes every report provisional" with scenarios {
  with_east_and_west(() => {
    command = each(every_command_but("outlook"))
    settled = run_command(command)
    expect settled.exit_code == 0 and not settled.stdout.contains("PROVISIONAL")

    write_file(each("poll/second/north.doc", "poll/second/north.txt"), "batch north\n1: 1\n")
    unsettled = run_command(command)
    expect unsettled.exit_code == 1
    expect unsettled.stdout.lines().has("The count is PROVISIONAL until that is resolved.")
  })
}

// Enough batches to be shared among the cores. Batch n has n ballots, and every fifth is disputed.
fn write_many_batches() {
  for name in 1..=18 {
    text = entry_of("{name}", List.filled(name, "3 1"))
    write_file("poll/first/{name}.txt", text)
    write_file("poll/second/{name}.txt", if name % 5 == 0 { text + "99: 1" } else { text })
  }
}

test "batches that are read at the same time are each counted once, and listed in order"
    with scenarios {
  with_east_and_west(() => {
    write_many_batches()
    expect run_command("totals poll").stdout.ends_with("\n  3  145  144  -\n")
    expect run_command("check poll").stdout.lines().filter(line => line.starts_with("Batch "))
      == ["Batch 5 is held out:", "Batch 10 is held out:", "Batch 15 is held out:"]

    sizes = run_command("sheets poll 1 2").stdout
      .lines()
      .filter_map(line => { (try line.strip_prefix("All")).words().first() })
    expect sizes.join(" ") == "1 2 3 4 6 7 8 9 11 12 13 14 16 17 18 5 4"
    expect run_command("sheets poll 1 2 --batch 11").stdout
      .contains(":\n  1 2 3 4 5 6 7 8 9 10 11\n")
  })
}

test "of several entries that can't be read, the first is reported" with scenarios {
  with_east_and_west(() => {
    write_many_batches()
    for folder in ["second/04.txt", "first/19.txt"] { write_file("poll/{folder}/note", "") }
    expect run_command("sheets poll 1 1") == refused(`"poll/second/04.txt": it's a folder`)
  })
}

test "a poll that can't be read is refused" with scenarios {
  with_east_and_west(() => {
    expect run_command("check x") == refused(`"x/projects.txt": no such file or folder`)

    write_file("poll/projects.txt", "1 Roof\n3 Walk\n")
    expect run_command("check poll")
      == refused("projects.txt line 2: expected the number 2, a space and a title")

    write_file("poll/projects.txt", "1 Roof\n")
    expect run_command("check poll")
      == refused("projects.txt lists 1 project, but a poll has from 2 to 40")
  })
}

test "a batch that's longer than the list says stays out of the count" with scenarios {
  with_projects(three_projects, () => {
    write_file("poll/batches.txt", "batch 1: 2\nbatch 2: 2\n")
    write_both("1", "batch 1\n1: 2 1 3\n2: 2 1\n")
    write_both("2", "batch 2\n1: 3\n2: 3\n3: 3\n")
    expect run_command("count poll") == printed(1, """
      Counted: 2 ballots in 1 batch.
      Outstanding: 2 of 4 listed.
      Held out for rechecking: batch 2.
      The count is PROVISIONAL until that is resolved.

      Place  No.  Project
         1     2  Dam
         2     1  Roof
         3     3  Walk

      Project 2 beats every other head to head.
      There are no ties.
      """)
  })
}

test "a list that's all counted only adds that nothing is outstanding" with scenarios {
  with_east_and_west(() => {
    command = each(every_command_but("outlook"))
    before = run_command(command).stdout
    write_file("poll/batches.txt", "batch west: 4\nbatch east: 5\n")
    expect run_command(command) == CommandResult {
      exit_code: 0,
      stdout: before.replace("2 batches.\n", "2 batches.\nOutstanding: 0 of 9 listed.\n"),
    }
  })
}

test "a list with no batches holds them all" with scenarios {
  with_east_and_west(() => {
    write_file("poll/batches.txt", "")
    outcome = run_command("count poll")
    expect outcome.exit_code == 1
    expect outcome.stdout.lines().has("Held out for rechecking: batches east, west.")
  })
}

test "outlook shows a place that's safe while a batch is out" with scenarios {
  with_projects(three_projects, () => {
    write_file("poll/batches.txt", "batch 1: 4\nbatch 2: 2\n")
    write_both("1", "batch 1\n1: 3 2 1\n2: 3 2 1\n3: 3 2 1\n4: 3 1 2\n")
    expect run_command("outlook poll") == printed(1, """
      Counted: 4 ballots in 1 batch.
      Outstanding: 2 of 6 listed.
      Not yet entered: batch 2.
      The count is PROVISIONAL until that is resolved.

      Best  Worst  No.  Project
         1      1    3  Walk
         2      3    2  Dam
         2      3    1  Roof
      """)
  })
}

test "outlook follows a circle of wins, and keeps count's order" with scenarios {
  with_projects("{three_projects}4 Pond\n", () => {
    write_file("poll/batches.txt", "batch 1: 14\nbatch 2: 1\n")
    typed = List.filled(6, "1 2 3") + List.filled(5, "2 3 1") + List.filled(3, "3 1 2")
    write_both("1", entry_of("1", typed))
    write_file("poll/first/2.txt", "batch 2\n1: 4 1\n")
    write_file("poll/second/2.txt", "batch 2\n1: 4 2\n")
    expect run_command("outlook poll") == printed(1, """
      Counted: 14 ballots in 1 batch.
      Outstanding: 1 of 15 listed.
      Held out for rechecking: batch 2.
      The count is PROVISIONAL until that is resolved.

      Best  Worst  No.  Project
         1      3    1  Roof
         1      2    2  Dam
         2      3    3  Walk
         4      4    4  Pond
      """)
  })
}

test "with nothing outstanding, outlook gives count's places" with scenarios {
  with_projects(three_projects, () => {
    write_file(
      "poll/batches.txt",
      "\u{feff}# the clerk's list\r\nbatch east 1: 1\r\n\r\n  batch box #2 :1\r\n",
    )
    write_both("east 1", "batch east 1\n1: 3 1 2\n")
    write_both("box #2", "batch box #2\n1: 3 2 1\n")
    expect run_command("outlook poll") == printed(0, """
      Counted: 2 ballots in 2 batches.
      Outstanding: 0 of 2 listed.

      Best  Worst  No.  Project
         1      1    3  Walk
         2      2    1  Roof
         2      2    2  Dam
      """)
  })
}

test "there's no outlook while a batch is unlisted" with scenarios {
  with_projects(three_projects, () => {
    write_file("poll/batches.txt", "batch 1: 2\n")
    write_both("1", "batch 1\n1: 1 2\n2: 1 3\n")
    write_both("2", "batch 2\n1: 2\n")
    expect run_command("outlook poll") == printed(1, """
      Counted: 2 ballots in 1 batch.
      Outstanding: 0 of 2 listed.
      Held out for rechecking: batch 2.
      The count is PROVISIONAL until that is resolved.

      There is no outlook, as some files aren't on the list.
      """)
  })
}

test "there's no outlook before a ballot is counted, but a stray file is the first reason"
    with scenarios {
  with_projects(three_projects, () => {
    write_file("poll/batches.txt", "batch 1: 2\n")
    make_entry_folders()
    expect run_command("outlook poll") == printed(1, """
      Counted: 0 ballots in 0 batches.
      Outstanding: 2 of 2 listed.
      Not yet entered: batch 1.
      The count is PROVISIONAL until that is resolved.

      There is no outlook yet, as no ballots are counted.
      """)

    write_file("poll/first/1.doc", "")
    expect run_command("outlook poll").stdout
      .ends_with("\n\nThere is no outlook, as some files aren't on the list.\n")
  })
}

test "there's no outlook while a batch has more ballots than are listed" with scenarios {
  with_three_for_the_roof(() => {
    write_file("poll/batches.txt", "batch 1: 3\nbatch 2: 1\n")
    write_both("2", "batch 2\n1: 3\n2: 3\n3: 3\n4: 3\n5: 3\n")
    expect run_command("outlook poll") == printed(1, """
      Counted: 3 ballots in 1 batch.
      Outstanding: 1 of 4 listed.
      Held out for rechecking: batch 2.
      The count is PROVISIONAL until that is resolved.

      There is no outlook, as more ballots are entered than listed in batch 2.
      """)
  })
}

test "faulty and repeated ballots count toward that, and only an unlisted file is an earlier reason"
    with scenarios {
  with_projects(three_projects, () => {
    write_file("poll/batches.txt", "batch 10: 1\nbatch 2: 1\nbatch 3: 2\n")
    write_file("poll/first/2.txt", "batch 2\n1: 3\n")
    write_file("poll/second/2.txt", "batch 2\n1: 3\n2: 9\n")
    write_both("3", "batch 3\n1: 1\n")
    write_file("poll/first/10.txt", "batch 10\n1: 2\n1: 2\n")
    expect run_command("outlook poll") == printed(1, """
      Counted: 0 ballots in 0 batches.
      Outstanding: 4 of 4 listed.
      Held out for rechecking: batches 2, 3, 10.
      The count is PROVISIONAL until that is resolved.

      There is no outlook, as more ballots are entered than listed in batches 2, 10.
      """)

    write_file(each("poll/first/4.txt", "poll/first/3.doc"), "")
    expect run_command("outlook poll").stdout
      .ends_with("\n\nThere is no outlook, as some files aren't on the list.\n")
  })
}

test "a line without a ballot's number doesn't take the outlook away" with scenarios {
  with_three_for_the_roof(() => {
    write_file("poll/batches.txt", "batch 1: 3\nbatch box #2: 2\n")
    write_file("poll/batches.txt.bak", "batch 1: 3\n")
    write_file("poll/first/box #2.txt", "batch box #2\n1: 3\n")
    write_file("poll/second/box #2.txt", "batch box #2\n1: 3\n2: 9\ntorn\n# 3: 1\n")
    expect run_command("outlook poll") == printed(1, """
      Counted: 3 ballots in 1 batch.
      Outstanding: 2 of 5 listed.
      Held out for rechecking: batch box #2.
      The count is PROVISIONAL until that is resolved.

      Best  Worst  No.  Project
         1      1    1  Roof
         2      2    2  Dam
         3      3    3  Walk
      """)
  })
}

test "outlook needs a list" with scenarios {
  with_east_and_west(() => {
    expect run_command("outlook poll")
      == refused("outlook needs batches.txt, the clerk's list of batches")
  })
}

test "a poll is refused for the first faulty line of its list" with scenarios {
  with_projects(three_projects, () => {
    write_both("1", "batch 1\n1: 1 2\n")
    write_file("poll/batches.txt", "# from the clerk\nbatch 1: 1\n\nbatch 1: 1\nbatch 2: 0\n")
    expect run_command(each(every_command))
      == refused("batches.txt line 4: batch 1 is listed twice")
  })
}

test "a comment in the list isn't read as a batch's size" with scenarios {
  with_projects(three_projects, () => {
    write_both("1", "batch 1\n1: 1 2\n2: 1 2\n3: 1 2\n4: 1 2\n5: 1 2\n6: 1 2\n")
    write_file("poll/batches.txt", "batch 1: 6\nbatch 2: 50 # came in at 7:05\n")
    expect run_command("outlook poll") == refused(
      `batches.txt line 2: no comment may share a batch's line, and a # in a name needs a digit after it, as in "box #2"`
    )
  })
}

test "a poll is refused if its list can't be read" with scenarios {
  with_east_and_west(() => {
    if each(true, false) {
      write_file("poll/batches.txt/note", "")
      expect run_command("count poll") == refused(`"poll/batches.txt": it's a folder`)
    } else {
      write_file("poll/batches.txt", concat(["batch caf", [0xe9], ": 5\n"]))
      expect run_command("count poll") == refused(`"poll/batches.txt": it isn't UTF-8 text`)
    }
  })
}

fn refused_for_list(file: Str) -> CommandResult {
  refused("{file} looks like the list of batches, which must be called batches.txt")
}

test "every command refuses a poll whose list is misnamed, once projects.txt is sound"
    with scenarios {
  with_three_for_the_roof(() => {
    command = each(every_command)
    write_file("poll/batches.txt.txt", "batch 1: 3\nbatch 2: 50\n")
    expect run_command(command) == refused_for_list("batches.txt.txt")

    write_file("poll/batches.csv", "1,3\n")
    write_file("poll/Batches.TXT", "batch 1: 3\n")
    expect run_command(command) == refused_for_list("Batches.TXT")

    write_file("poll/projects.txt", "1 Roof\n")
    expect run_command(command)
      == refused("projects.txt lists 1 project, but a poll has from 2 to 40")
  })
}

test "a folder or a batch's sheet isn't taken for a misnamed list" with scenarios {
  with_three_for_the_roof(() => {
    write_file("poll/batches/scan.txt", "a scan\n")
    write_file("poll/batch 1 sheet.txt", "a saved sheet\n")
    expect run_command("count poll") == printed(0, """
      Counted: 3 ballots in 1 batch.

      Place  No.  Project
         1     1  Roof
         2     2  Dam
         3     3  Walk

      Project 1 beats every other head to head.
      There are no ties.
      """)
  })
}

// Some of these are "batches" and more, and some only come close. Not all are UTF-8.
fn any_file_name() -> List<u8> {
  start = sim.one_of(["batches", "batches", "batche", "batch es", ".batches", "old batches"])
  ending = sim.one_of(["", ".txt", ".txt.txt", ".csv", " (1).txt", "é", "_"])
  mixed = start.bytes.map(byte => if Sim.below(8) == 0 { byte.upper_ascii() } else { byte })
  if Sim.below(6) == 0 { concat([mixed, [0x80]]) } else { concat([mixed, ending]) }
}

test "other files in a poll's folder change nothing, unless one may be its only list" (
  count: u8,
  has_list: Bool,
) with scenarios {
  with_three_for_the_roof(() => {
    if has_list { write_file("poll/batches.txt", "batch 1: 3\n") }
    command = sim.one_of(every_command)
    before = run_command(command)

    var like_the_list = List<List<u8>>()
    for name in Set.of(List.filled_by(count % 8, _ => any_file_name())) {
      if name == "batches.txt".bytes { continue }

      is_folder = Sim.below(3) == 0
      write_file("poll/{system.decode_file_name(name)}{if is_folder { "/scan" } else { "" }}", "")
      if not is_folder and name.first_items(7).equals_no_case_ascii("batches") {
        like_the_list.push(name)
      }
    }

    if not has_list and like_the_list.sorted().first() is some(first) {
      expect run_command(command)
        == refused_for_list(first.utf8_lossy().replace("\u{fffd}", `\x{80}`))
    } else {
      expect run_command(command) == before
    }
  })
}

test "a command is needed" with scenarios {
  with_east_and_west(() => {
    expect run_command("") == refused("a command is needed (see --help)")
  })
}

test "a reader that goes away ends the tool with 141" with scenarios {
  with_east_and_west(() => {
    process = start_command("check poll")
    process.close_output()
    expect process.wait_for_exit(1m) == 141
  })
}
