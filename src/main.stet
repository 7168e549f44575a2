// The command line. This is the only module that reads or writes anything.
import cli
import io
import ./log
import ./track { Track }

// Replays a glider flight from its position log.
type Command =
  | report(log: cli.FileOrDash)  // print what the log holds

Command is cli.Cli

fn read_log(path: Path?) -> log.Log {
  input = io.reader_or_stdin(path)
  parsed = log.parse(input.read_all())
  if parsed.damaged_lines.first() is some(line) {
    count = parsed.damaged_lines.size.with_noun("line", "lines")
    io.print_error("glider: skipped {count} that can't be read, starting at line {line}")
  }

  parsed
}

type AllWild {}

fn run(command: Command) {
  match command {
    :report(file) => {
      track = Track.of(read_log(file.path()).readings) else fail AllWild {}
      io.write_stdout("{track.readings.size} readings\n")
    }
  }
}

fn main() -> u8 {
  command = cli.read<Command>("glider") catch e { return cli.report(e) }
  run(command) catch failure {
    return match failure {
      log.Problem(problem) => io.report(1, "glider: {problem.message}")
      AllWild(_) => io.report(1, "glider: no reading in the log has a position")
      io.Error(reason) => io.report(2, "glider: {reason}")
    }
  }

  0
}
