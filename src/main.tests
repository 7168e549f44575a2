// These tests run the real main on a simulated machine.
import server/scenarios { CommandResult, read_file, run_command, start_command, write_file }
import ./command { short_log, with_tool }
import ./pilot { Pilot }

test "a log comes from a file or from standard input" with scenarios {
  with_tool(() => {
    expect run_command("report in").stdout.starts_with("""
        Start     Time  What     Height   m/s  Notes
      0:00:00  0:00:08  Glide 1    -8 m  -1.0  distance 222 m

      """)
    expect run_command("report -", input: short_log) == run_command("report in")
  })
}

test "the pilot chooses how long a gap is" with scenarios {
  with_tool(() => {
    expect run_command("report in --gap 3").stdout.contains("Gap 2")
    expect run_command("report in --gap 3").stderr
      == "glider: most readings are more than 3 s apart, so try a longer --gap\n"
    expect not run_command("report in --gap 4").stdout.contains("Gap")
    expect run_command("replay in --gap 3").stdout.contains(">Gap 2<")
    expect not run_command("replay in --gap 4").stdout.contains(">Gap")
    expect run_command("report in --gap 0").exit_code == 2
  })
}

test "a made-up flight depends only on its seed" with scenarios {
  with_tool(() => {
    invented = run_command("invent --seed 7")
    expect invented == run_command("invent --seed 7") and invented != run_command("invent")
    expect run_command("report -", input: invented.stdout).stdout.contains("Climb 4")
  })
}

const readme: [u8] = embed "../README.md"

test "README.md shows its flight's real report, and gives the real release" with scenarios {
  with_tool(() => {
    write_file("in", run_command("invent --seed 7").stdout)
    report = run_command("report in").stdout
    expect readme.contains("```text\n{report}```") and readme.contains("--release 0:02:33")
    expect run_command("report in --release 0:02:33").stdout == report
  })
}

test "a replay is printed or saved, at the length that's asked for" with scenarios {
  with_tool(() => {
    printed = run_command("replay in --seconds 12").stdout
    expect printed.starts_with("<svg ") and printed.contains(`dur="12s"`)
    expect run_command("replay in -o out.svg") == CommandResult {}
    expect run_command("replay in --seconds 12 -o out.svg") == CommandResult {}
    expect read_file("out.svg") == printed
  })
}

test "the log is never overwritten" with scenarios {
  with_tool(() => {
    expect run_command("replay in -o ./in")
      == CommandResult { exit_code: 2, stderr: "glider: the replay would overwrite a flight log\n" }
    expect run_command("replay - -o in", input: short_log).exit_code == 2
    expect read_file("in") == short_log
  })
}

test "a log that's saved while it's piped in, as by tee, isn't overwritten" with scenarios {
  with_tool(() => {
    process = start_command("replay - -o saved")
    expect process.wait_for_exit(1s) is none
    write_file("saved", short_log)
    process.type_text(short_log)
    process.close_input()
    expect process.wait_for_exit(1m) == 2 and read_file("saved") == short_log
  })
}

test "another flight's log isn't overwritten either, even if it's damaged" with scenarios {
  other = each(
    "time,lat,lon,alt\n0,47,8,400\n2,47.00045,8,402\n",
    "AXXX001\nB1101355230000N00015000WA0000000558\n",
    "{short_log}12,47.0",
  )
  with_tool(() => {
    write_file("other", other)
    expect run_command("replay in -o other")
      == CommandResult { exit_code: 2, stderr: "glider: the replay would overwrite a flight log\n" }
    expect read_file("other") == other
  })
}

test "a file that isn't a log is replaced" with scenarios {
  other = each("", "a note")
  with_tool(() => {
    write_file("other", other)
    expect run_command("replay in -o other") == CommandResult {}
    expect read_file("other") == run_command("replay in").stdout
  })
}

test "damaged lines are named, and the rest is used" with scenarios {
  with_tool(() => {
    expect run_command("report -", input: "{short_log}12,47.0") == CommandResult {
      stdout: run_command("report in").stdout,
      stderr: "glider: skipped 1 line that can't be read, starting at line 5\n",
    }
  })
}

test "each failure has its message and exit code" with scenarios {
  with_tool(() => {
    expect run_command("report x")
      == CommandResult { exit_code: 2, stderr: "glider: \"x\": no such file or folder\n" }
    expect run_command("report -", input: "") == CommandResult {
      exit_code: 1,
      stderr: "glider: the log has no readings that can be read\n",
    }

    expect run_command("report -", input: "time,lat,lon,alt\n0,0,0,0")
      == CommandResult { exit_code: 1, stderr: "glider: no reading in the log has a position\n" }
    expect run_command("--help").stdout.contains("usage")
  })
}

test "a log with no altitudes is refused" with scenarios {
  with_tool(() => {
    expect run_command("report -", input: "time,lat,lon\n0,47,8\n2,47.00045,8\n") == CommandResult {
      exit_code: 1,
      stderr: "glider: expected IGC, or CSV with the columns time, latitude, longitude and altitude\n",
    }
  })
}

test "a reader that goes away ends the tool with 141" with scenarios {
  with_tool(() => {
    process = start_command("invent")
    process.close_output()
    expect process.wait_for_exit(1m) == 141
  })
}

// It takes off at 0:00:44 and 0:04:45, and each time climbs at 2 m/s for a minute. The first stop
// is seen at 0:03:26, and the last reading is at 0:08:01.
fn two_flights() -> Text {
  var pilot = Pilot {}
  for _ in 0..2 {
    pilot.wait_and_roll()
    pilot.fly(60, climb: 2.0)
    pilot.fly(90, climb: -120.0 / 90.0)
    pilot.roll_to_stop()
  }

  log.to_csv(pilot.readings)
}

test "releases are given in any order, and other flights keep the guess" with scenarios {
  (given, total) = each(
    ("0:00:45", "+122 m"),
    ("0:05:05", "+160 m"),
    ("0:00:54,0:05:05", "+60 m"),
    ("0:05:05,0:00:54", "+60 m"),
    ("0:05:05 --release 0:00:54", "+60 m"),
    ("0:03:25", "+120 m"),
  )
  with_tool(() => {
    write_file("in", two_flights())
    expect run_command("report in --release {given}").stdout.contains("Launches        {total}")
    expect run_command("replay in --release {given}").stdout.contains(`class="end">` + total)
  })
}

test "a release that's refused is named, and nothing else is printed or saved" with scenarios {
  command = each("report in", "replay in", "replay in -o out.svg")
  (given, message) = each(
    ("0:08:02", "0:08:02 is past the end of the log"),
    ("0:08:01", "0:08:01 is while the glider is standing still"),
    ("0:01:00,0:03:26", "0:03:26 is while the glider is standing still"),
    ("0:00:43", "0:00:43 is while the glider is standing still"),
    ("0:04:45", "0:04:45 is where its launch would start"),
    ("0:01:00,0:05:05,0:00:50", "0:00:50 is a second release for one launch"),
    ("0:01:00,0:01:00", "0:01:00 is a second release for one launch"),
  )
  with_tool(() => {
    write_file("in", "{two_flights()}a damaged line")
    expect run_command("{command} --release {given}")
      == CommandResult { exit_code: 2, stderr: "glider: --release {message}\n" }
    expect read_file("out.svg") is none
  })
}

test "a malformed release is refused, and so is one on the first reading" with scenarios {
  given = each("2:13", "0:00:04,", "0:00:00")
  with_tool(() => {
    refused = run_command("replay in -o out.svg --release {given}")
    expect refused.exit_code == 2 and refused.stderr.contains("--release")
    expect refused.stdout == "" and read_file("out.svg") is none
  })
}

test "a part that's refused is named, and nothing else is printed or saved" with scenarios {
  command = each("report in", "replay in", "replay in -o out.svg")
  (given, message) = each(
    ("--from 0:00:05", "--from leaves fewer than two readings"),
    ("--from 0:00:09", "--from leaves fewer than two readings"),
    ("--to 0:00:03", "--to leaves fewer than two readings"),
    ("--from 0:00:01 --to 0:00:07", "--from and --to leave fewer than two readings"),
    ("--from 0:00:08 --to 0:00:00", "--from and --to leave fewer than two readings"),
    ("--to 0:00:00 --release 0:00:09", "--to leaves fewer than two readings"),
    ("--from 0:00:00 --to 5:00", "--to must be a time like 0:02:13 (see --help)"),
    ("--from 0:00:00,0:00:04 --to 0:00:08", "--from must be a time like 0:02:13 (see --help)"),
  )
  with_tool(() => {
    write_file("in", "{short_log}a damaged line")
    expect run_command("{command} {given}")
      == CommandResult { exit_code: 2, stderr: "glider: {message}\n" }
    expect read_file("out.svg") is none
  })
}

test "a part changes nothing about which releases are refused" with scenarios {
  part = each("--to 0:00:30", "--from 0:01:00", "--from 0:04:45 --to 0:06:00")
  given = each("0:08:02", "0:00:43", "0:04:45", "0:01:00,0:00:50", "0:01:00", "0:00:45,0:05:05")
  with_tool(() => {
    write_file("in", "{two_flights()}a damaged line")
    whole = run_command("report in --release {given}")
    shown = run_command("report in --release {given} {part}")
    expect shown.exit_code == whole.exit_code and shown.stderr == whole.stderr
    expect shown.stdout.is_empty() == whole.stdout.is_empty()
  })
}

test "either option counts the readings left out, even if there are none" with scenarios {
  given = each("--from 0:00:00", "--to 0:00:08", "--to 99:00:00")
  with_tool(() => {
    expect run_command("report in {given}").stdout
      == run_command("report in").stdout.replace("kept, and", "kept, 0 left out, and")
  })
}

test "the warning about gaps is the part's" with scenarios {
  with_tool(() => {
    write_file("in", "{short_log}28,47.007,8,872\n48,47.012,8,852\n")
    expect run_command("report in").stderr == ""
    expect run_command("report in --from 0:00:08").stderr.contains("try a longer --gap")
  })
}
