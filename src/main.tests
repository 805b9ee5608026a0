// What all of the commands share: reading a poll, refusing one, and exiting. The tests of each
// command are in command_tests/.
import server/scenarios { run_command, start_command, write_file }
import ./command_tests/fixtures {
  entry_of, every_command_but, refused, with_east_and_west, with_projects, write_both,
}

test "a batch's copy isn't counted, even if its name is the start of the heading" with scenarios {
  with_east_and_west(() => {
    for name in ["box #2", each("box", "box ", "box #2 ")] {
      write_both(name, "batch box #2  # Ann\n1: 3\n")
    }

    outcome = run_command("count poll")
    expect outcome.stdout.lines()[0] == "Counted: 10 ballots in 3 batches."
    expect outcome.exit_code == 1
  })
}

test "a poll is refused if a carriage return hides one of its projects" with scenarios {
  with_projects("1 Roof\n2 Dam\r3 Walk\r", () => {
    write_both("1", "batch 1\n1: 1 2\n")
    expect run_command("count poll")
      == refused("projects.txt line 2: a carriage return is in the middle of this line")
  })
}

test "one stray file or one held batch makes every report provisional" with scenarios {
  with_east_and_west(() => {
    command = each(every_command_but("outlook"))
    settled = run_command(command)
    expect settled.exit_code == 0 and not settled.stdout.contains("PROVISIONAL")

    write_file(each("poll/second/north.doc", "poll/second/north.txt"), "batch north\n1: 1\n")
    unsettled = run_command(command)
    expect unsettled.exit_code == 1
    expect unsettled.stdout.lines().has("The count is PROVISIONAL until that is resolved.")
  })
}

// Enough batches to be shared among the cores. Batch n has n ballots, and every fifth is disputed.
fn write_many_batches() {
  for name in 1..=18 {
    text = entry_of("{name}", List.filled(name, "3 1"))
    write_file("poll/first/{name}.txt", text)
    write_file("poll/second/{name}.txt", if name % 5 == 0 { text + "99: 1" } else { text })
  }
}

test "batches that are read at the same time are each counted once, and listed in order"
    with scenarios {
  with_east_and_west(() => {
    write_many_batches()
    expect run_command("totals poll").stdout.ends_with("\n  3  145  144  -\n")
    expect run_command("check poll").stdout.lines().filter(line => line.starts_with("Batch "))
      == ["Batch 5 is held out:", "Batch 10 is held out:", "Batch 15 is held out:"]

    sizes = run_command("sheets poll 1 2").stdout
      .lines()
      .filter_map(line => { (try line.strip_prefix("All")).words().first() })
    expect sizes.join(" ") == "1 2 3 4 6 7 8 9 11 12 13 14 16 17 18 5 4"
    expect run_command("sheets poll 1 2 --batch 11").stdout
      .contains(":\n  1 2 3 4 5 6 7 8 9 10 11\n")
  })
}

test "of several entries that can't be read, the first is reported" with scenarios {
  with_east_and_west(() => {
    write_many_batches()
    for folder in ["second/04.txt", "first/19.txt"] { write_file("poll/{folder}/note", "") }
    expect run_command("sheets poll 1 1") == refused(`"poll/second/04.txt": it's a folder`)
  })
}

test "a poll that can't be read is refused" with scenarios {
  with_east_and_west(() => {
    expect run_command("check x") == refused(`"x/projects.txt": no such file or folder`)

    write_file("poll/projects.txt", "1 Roof\n3 Walk\n")
    expect run_command("check poll")
      == refused("projects.txt line 2: expected the number 2, a space and a title")

    write_file("poll/projects.txt", "1 Roof\n")
    expect run_command("check poll")
      == refused("projects.txt lists 1 project, but a poll has from 2 to 40")
  })
}

test "a command is needed" with scenarios {
  with_east_and_west(() => {
    expect run_command("") == refused("a command is needed (see --help)")
  })
}

test "a reader that goes away ends the tool with 141" with scenarios {
  with_east_and_west(() => {
    process = start_command("check poll")
    process.close_output()
    expect process.wait_for_exit(1m) == 141
  })
}
