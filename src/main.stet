// The command line. This is the only module that reads or writes anything.
import cli
import io
import ./debrief
import ./flight { Flight }
import ./log
import ./made_up
import ./track { GapSeconds, Track }

// Replays a glider flight from its position log.
type Command =
  | report(log: cli.FileOrDash, Report)  // print each climb and glide, and the wind
  | invent(Invent)                       // print the log of a made-up flight

data Report {
  gap: GapSeconds = track.default_gap_seconds,  // a longer silence than this is a gap
}

data Invent {
  seed: Int = 1,  // each number gives a different flight
}

Command is cli.Cli
Report is cli.Cli { gap as "--gap SECONDS" }
Invent is cli.Cli { seed as "--seed N" }

type AllWild {}

fn read_log(path: Path?) -> log.Log {
  input = io.reader_or_stdin(path)
  parsed = log.parse(input.read_all())
  if parsed.damaged_lines.first() is some(line) {
    count = parsed.damaged_lines.size.with_noun("line", "lines")
    io.print_error("glider: skipped {count} that can't be read, starting at line {line}")
  }

  parsed
}

fn read_flight(path: Path?, gap: GapSeconds) -> Flight {
  Flight.of(Track.of(read_log(path).readings, gap) else fail AllWild {})
}

fn run(command: Command) {
  match command {
    :report(file, options) => io.write_stdout(debrief.text(read_flight(file.path(), options.gap)))
    :invent(options) => io.write_stdout(log.to_csv(made_up.flight(options.seed).readings))
  }
}

fn main() -> u8 {
  command = cli.read<Command>("glider") catch e { return cli.report(e) }
  run(command) catch failure {
    return match failure {
      log.Problem(problem) => io.report(1, "glider: {problem.message}")
      AllWild(_) => io.report(1, "glider: no reading in the log has a position")
      io.Error(reason) => io.report(2, "glider: {reason}")
    }
  }

  0
}
