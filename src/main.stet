// peat-patrol SURVEY [--map FILE]
//
// Reads a patrol's survey, and prints a briefing. Only this module touches the outside world.
import cli
import io
import json
import system
import ./approach { Approach }
import ./briefing { Briefing, Request }
import ./forecast { Days, Runs }
import ./report
import ./survey { Survey }
import ./svg_map

// Forecasts an underground peat fire from a patrol's survey.
data Options {
  survey: cli.FileOrDash,  // the survey as JSON, or - for standard input
  days: Days = 14,         // look this many days ahead
  runs: Runs = 20,         // try this many guesses at the unmeasured ground
  seed: u64 = 1,           // choose those guesses
  plan: Approach?,         // brief the patrol on this plan, in place of the best
  map: cli.File?,          // also draw the maps in this SVG file
}

Options is cli.Cli { survey as "SURVEY", plan as "--plan" }

data Failure { exit_code: u8, message: Text }

const bad_survey: u8 = 1
const cannot_start: u8 = 2
const output_lost: u8 = 3

fn read_source(path: Path?) -> List<u8> {
  io.reader_or_stdin(path).read_all() catch e {
    fail Failure { exit_code: cannot_start, message: "{e}" }
  }
}

fn parse_survey(source: [u8]) -> Survey {
  Survey.parse(source) catch e {
    message = match e {
      json.Error(error) if unknown_field(error) is some(mistake) => "survey, {mistake}"
      json.Error { offset: some(offset), .. } =>
        "survey, line {source[..offset].count(byte => byte == '\n') + 1}: {e}"
      else => "survey: {e}"
    }

    fail Failure { exit_code: bad_survey, message }
  }
}

// The JSON reader tells this mistake apart only by its words, which are meant for a log and leave
// the name out: "line 7: the name at column 2 isn't allowed here. Did you mean pumps?" That line is
// the name's, where the error's offset is the value's.
fn unknown_field(error: json.Error) -> Text? {
  reason = "{error.reason}"
  (start, suggestion) = reason.cut_text(" isn't allowed here")
  "{start.cut(':').0}: \"{error.path}\" isn't allowed here{try suggestion}"
}

// This goes by contents, since a survey that's piped in has no name.
fn holds(path: Path, contents: [u8]) -> Bool {
  io.stat(path) is some(stat)
    and stat.kind is :file
    and stat.size == contents.size
    and io.read(path) == contents
}

fn is_report_file(file: io.Stat?) -> Bool {
  file is some(stat)
    and stat.kind is :file
    and io.stat("/dev/stdout") is some(output)
    and stat.is_same_file(output)
}

fn refuse_to_overwrite(source: [u8], map: Path) {
  if holds(map, source) {
    fail Failure { exit_code: cannot_start, message: "--map would overwrite the survey" }
  }

  // A link to the report's file, such as /dev/stdout, replaces nothing.
  if is_report_file(io.stat_no_follow(map)) {
    fail Failure { exit_code: cannot_start, message: "--map would overwrite the report" }
  }
}

fn save_map(map: Path, svg: Str) {
  // If it leads to the report's file it's printed, or one could be written on top of the other.
  io.save_or_print(if is_report_file(io.stat(map)) { none } else { map }, add => add(svg))
}

fn run(options: Options) {
  // However the survey arrives, the map isn't saved without looking at what it would replace.
  claim before io.save_or_print(_, _) { refuse_to_overwrite returned _ }

  // Once there's a forecast, nothing keeps its report from being sent.
  claim after Briefing.new returned _ { io.with_stdout called or io.write_stdout called }

  // An exit code of 0 means that the report, and any map that was asked for, was written.
  claim if succeeds { io.with_stdout returned _ }
  claim if succeeds and options.map is not none { io.save_or_print returned _ }

  source = read_source(options.survey.path())
  survey = parse_survey(source)

  // A map that can't be checked or saved is given up, and the report is still printed.
  var map_error: io.Error? = none
  if options.map is some(map) {
    refuse_to_overwrite(source, map.path()) catch io.Error(e) { map_error = e }
  }

  request = Request {
    days: options.days,
    runs: options.runs,
    seed: options.seed,
    approach: options.plan,
  }

  briefing = Briefing.new(survey, request)

  // The map comes first, so that it's saved even if the report's reader goes away.
  if options.map is some(map) and map_error is none {
    save_map(map.path(), svg_map.draw(briefing)) catch e { map_error = e }
  }

  text = report.write(briefing)
  if map_error is some(reason) {
    // Unlike with_stdout, this lets the message be given even if the report's reader has gone.
    var message = "the map wasn't saved: {reason}"
    io.write_stdout(text) catch e { message.add(", and the report is incomplete: {e}") }
    fail Failure { exit_code: output_lost, message }
  }

  io.with_stdout(add => add(text)) catch e {
    fail Failure { exit_code: output_lost, message: "the report is incomplete: {e}" }
  }
}

fn main() -> u8 {
  options = cli.read<Options>("peat-patrol") catch e { return cli.report(e) }
  run(options) catch failure {
    return io.report(failure.exit_code, "peat-patrol: {system.unquoted_line(failure.message)}")
  }

  0
}
