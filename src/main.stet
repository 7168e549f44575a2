// The command line. This is the only module that reads or writes anything.
import cli
import io
import ./debrief
import ./film { Film }
import ./flight { Flight }
import ./launches { BadRelease }
import ./log
import ./made_up
import ./replay
import ./times { Time, Times }
import ./track { GapSeconds, Part, Track }
import ./words

// The only file that's written is one that was just found not to hold a flight log.
claim before io.save_or_print(out, _) {
  if out is some(path) { last holds_log(path) returned false }
}

// The check comes after all the reading and drawing, since a log may arrive while those go on.
claim before io.save_or_print(out, _) {
  if out is some(path) {
    (after io.Reader.read_all returned _ { holds_log(path) returned false })
      and after replay.draw returned _ { holds_log(path) returned false }
  }
}

claim never uses files except [
  io.save_or_print,
  io.reader_or_stdin,
  io.Reader.read_all,
  io.stat,
  io.read,
]

// Replays a glider flight from its position log.
type Command =
  | replay(log: cli.FileOrDash, Replay, FlightOptions)  // draw the flight as an animated SVG
  | report(log: cli.FileOrDash, FlightOptions)          // print each climb and glide, and the wind
  | invent(Invent)                                      // print the log of a made-up flight

type Seconds = Int where it >= 1

data Replay {
  out: cli.File?,     // save the SVG here instead of printing it
  seconds: Seconds?,  // make the whole replay last this long
}

// The options that choose a flight, which `replay` and `report` share.
data FlightOptions {
  gap: GapSeconds = track.default_gap_seconds,  // a longer silence than this is a gap
  release: List<Times>,  // when each launch ended, as H:MM:SS, with commas between
  from: Time?,  // leave out the readings before this time, as H:MM:SS
  to: Time?,  // leave out the readings after this time, as H:MM:SS
}

data Invent {
  seed: Int = 1,  // each number gives a different flight
}

Command is cli.Cli

Replay is cli.Cli { out as "-o --out FILE", seconds as "--seconds N" }

FlightOptions is cli.Cli {
  gap as "--gap SECONDS", release as "--release TIMES", from as "--from TIME", to as "--to TIME"
}

Invent is cli.Cli { seed as "--seed N" }

type AllWild {}
type OutputIsLog {}

// The options that were given for a part with fewer than two readings.
table ShortPart | options: LogLine {
  from          | "--from leaves"
  to            | "--to leaves"
  both          | "--from and --to leave"
}

fn warn_of_damage(lines: [Int]) {
  first = lines.first() else return
  count = lines.size.with_noun("line", "lines")
  io.print_error("glider: skipped {count} that can't be read, starting at line {first}")
}

// Also returns the numbers of the damaged lines, which are still to be warned of.
fn read_track(path: Path?, gap: GapSeconds) -> (Track, List<Int>) {
  input = io.reader_or_stdin(path)
  parsed = log.parse(input.read_all())
  kept = Track.of(parsed.readings, gap) else {
    warn_of_damage(parsed.damaged_lines)
    fail AllWild {}
  }

  (kept, parsed.damaged_lines)
}

// Returns none if the whole log is wanted.
fn chosen_part(whole: Track, options: FlightOptions) -> Part? {
  refusal: ShortPart = match (options.from, options.to) {
    (none, none) => return none
    (some(_), none) => :from
    (none, some(_)) => :to
    (some(_), some(_)) => :both
  }

  whole.part_between(options.from?.seconds, options.to?.seconds) else fail refusal
}

fn read_flight(path: Path?, options: FlightOptions) -> Flight {
  (kept, damaged_lines) = read_track(path, options.gap)
  wanted = chosen_part(kept, options)

  // The releases are judged on the whole log, even if only a part is wanted.
  whole = Flight.of(kept, options.release.flat_map(times => times.seconds))
  flown = if wanted is some(part) { whole.cut_to(part) } else { whole }

  // The warnings come last, since nothing else is printed if a part or a release is refused.
  warn_of_damage(damaged_lines)
  if flown.track.is_mostly_gaps() {
    io.print_error(
      "glider: most readings are more than {options.gap} s apart, so try a longer --gap"
    )
  }

  flown
}

// Going by what's in the file also protects a log that was piped in, or another flight's.
fn holds_log(path: Path) -> Bool {
  found = io.stat(path) else return false
  if found.kind is not :file or found.size == 0 { return false }
  _ = log.parse(io.read(path)) catch log.Problem(_) { return false }
  true
}

fn write_replay(source: Path?, out: Path?, seconds: Seconds?, options: FlightOptions) {
  flown = read_flight(source, options)
  film = Film.of(flown, seconds.map(length => F64(length)))
  picture = replay.draw(film)
  if out is some(path) and holds_log(path) { fail OutputIsLog {} }
  io.save_or_print(out, add => add(picture))
}

// Unlike write_stdout, this ends quietly if the reader goes away, as `head` does.
fn print(text: Str) { io.with_stdout(add => add(text)) }

fn run(command: Command) {
  match command {
    :replay(file, output, options) =>
      write_replay(file.path(), output.out?.path(), output.seconds, options)
    :report(file, options) => print(debrief.text(read_flight(file.path(), options)))
    :invent(options) => print(log.to_csv(made_up.flight(options.seed).readings))
  }
}

pub fn main() -> u8 {
  command = cli.read<Command>("glider") catch e { return cli.report(e) }
  run(command) catch failure {
    return match failure {
      log.Problem(problem) => io.report(1, "glider: {problem.message}")
      AllWild(_) => io.report(1, "glider: no reading in the log has a position")
      BadRelease(bad) =>
        io.report(2, "glider: --release {words.whole_clock(bad.seconds)} {bad.reason.message}")
      ShortPart(short) => io.report(2, "glider: {short.options} fewer than two readings")
      OutputIsLog(_) => io.report(2, "glider: the replay would overwrite a flight log")
      io.Error(reason) => io.report(2, "glider: {reason}")
    }
  }

  0
}
