// The command line. This is the only module that reads or writes anything.
import cli
import io
import ./debrief
import ./film { Film }
import ./flight { Flight }
import ./launches { BadRelease }
import ./log
import ./made_up
import ./replay
import ./times { Time, Times }
import ./track { GapSeconds, Track }
import ./words

// The only file that's written is one that was just found not to hold a flight log.
claim before io.save_or_print(out, _) {
  if out is some(path) { last holds_log(path) returned false }
}

// The check comes after all the reading and drawing, since a log may arrive while those go on.
claim before io.save_or_print(out, _) {
  if out is some(path) {
    (after io.Reader.read_all returned _ { holds_log(path) returned false })
      and after replay.draw returned _ { holds_log(path) returned false }
  }
}

claim never uses files except [
  io.save_or_print,
  io.reader_or_stdin,
  io.Reader.read_all,
  io.stat,
  io.read,
]

// Replays a glider flight from its position log.
type Command =
  | replay(log: cli.FileOrDash, Replay)  // draw the flight as an animated SVG
  | report(log: cli.FileOrDash, Report)  // print each climb and glide, and the wind
  | invent(Invent)                       // print the log of a made-up flight

type Seconds = Int where it >= 1

data Replay {
  out: cli.File?,  // save the SVG here instead of printing it
  seconds: Seconds?,  // make the whole replay last this long
  gap: GapSeconds = track.default_gap_seconds,  // a longer silence than this is a gap
  release: List<Times>,  // when each launch ended, as H:MM:SS, with commas between
  from: Time?,  // leave out the readings before this time, as H:MM:SS
  to: Time?,  // leave out the readings after this time, as H:MM:SS
}

data Report {
  gap: GapSeconds = track.default_gap_seconds,  // a longer silence than this is a gap
  release: List<Times>,  // when each launch ended, as H:MM:SS, with commas between
  from: Time?,  // leave out the readings before this time, as H:MM:SS
  to: Time?,  // leave out the readings after this time, as H:MM:SS
}

data Invent {
  seed: Int = 1,  // each number gives a different flight
}

Command is cli.Cli

Replay is cli.Cli {
  out as "-o --out FILE",
  seconds as "--seconds N",
  gap as "--gap SECONDS",
  release as "--release TIMES",
  from as "--from TIME",
  to as "--to TIME"
}

Report is cli.Cli {
  gap as "--gap SECONDS", release as "--release TIMES", from as "--from TIME", to as "--to TIME"
}

Invent is cli.Cli { seed as "--seed N" }

type AllWild {}
type OutputIsLog {}

// The options that were given for a part with fewer than two readings.
table ShortPart | options: LogLine {
  from          | "--from leaves"
  to            | "--to leaves"
  both          | "--from and --to leave"
}

fn warn_of_damage(lines: [Int]) {
  first = lines.first() else return
  count = lines.size.with_noun("line", "lines")
  io.print_error("glider: skipped {count} that can't be read, starting at line {first}")
}

// Also returns the numbers of the damaged lines, which are still to be warned of.
fn read_track(path: Path?, gap: GapSeconds) -> (Track, List<Int>) {
  input = io.reader_or_stdin(path)
  parsed = log.parse(input.read_all())
  kept = Track.of(parsed.readings, gap) else {
    warn_of_damage(parsed.damaged_lines)
    fail AllWild {}
  }

  (kept, parsed.damaged_lines)
}

// The releases are judged on the whole log, even if only a part is wanted.
fn divide(take whole: Track, releases: [Int], from: Time?, to: Time?) -> Flight {
  if from is none and to is none { return Flight.of(whole, releases) }
  part = whole.part_between(from?.seconds, to?.seconds) else {
    fail if to is none {
      ShortPart.from
    } else if from is none {
      ShortPart.to
    } else {
      ShortPart.both
    }
  }

  Flight.of(whole, releases).cut_to(part)
}

// The warnings come last, since nothing else is printed if a part or a release is refused.
fn read_flight(path: Path?, gap: GapSeconds, releases: [Times], from: Time?, to: Time?) -> Flight {
  (kept, damaged_lines) = read_track(path, gap)
  flown = divide(kept, releases.flat_map(given => given.seconds), from, to)
  warn_of_damage(damaged_lines)
  if flown.track.is_mostly_gaps() {
    io.print_error("glider: most readings are more than {gap} s apart, so try a longer --gap")
  }

  flown
}

// Going by what's in the file also protects a log that was piped in, or another flight's.
fn holds_log(path: Path) -> Bool {
  found = io.stat(path) else return false
  if found.kind is not :file or found.size == 0 { return false }
  _ = log.parse(io.read(path)) catch log.Problem(_) { return false }
  true
}

fn write_replay(source: Path?, out: Path?, options: Replay) {
  flown = read_flight(source, options.gap, options.release, options.from, options.to)
  film = Film.of(flown, options.seconds.map(seconds => F64(seconds)))
  picture = replay.draw(film)
  if out is some(path) and holds_log(path) { fail OutputIsLog {} }
  io.save_or_print(out, add => add(picture))
}

// Unlike write_stdout, this ends quietly if the reader goes away, as `head` does.
fn print(text: Str) { io.with_stdout(add => add(text)) }

fn run(command: Command) {
  match command {
    :replay(file, options) => write_replay(file.path(), options.out?.path(), options)
    :report(file, options) => {
      flown = read_flight(file.path(), options.gap, options.release, options.from, options.to)
      print(debrief.text(flown))
    }
    :invent(options) => print(log.to_csv(made_up.flight(options.seed).readings))
  }
}

pub fn main() -> u8 {
  command = cli.read<Command>("glider") catch e { return cli.report(e) }
  run(command) catch failure {
    return match failure {
      log.Problem(problem) => io.report(1, "glider: {problem.message}")
      AllWild(_) => io.report(1, "glider: no reading in the log has a position")
      BadRelease(bad) =>
        io.report(2, "glider: --release {words.whole_clock(bad.seconds)} {bad.reason.message}")
      ShortPart(short) => io.report(2, "glider: {short.options} fewer than two readings")
      OutputIsLog(_) => io.report(2, "glider: the replay would overwrite a flight log")
      io.Error(reason) => io.report(2, "glider: {reason}")
    }
  }

  0
}
