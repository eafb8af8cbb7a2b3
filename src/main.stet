import cli
import file_trees { TreeWriter }
import io
import system
import zone { Zone }
import ./destination { Destination }
import ./exclusions { Pattern }
import ./json_report
import ./report { Report }
import ./request { Request }
import ./roots { Roots }
import ./saving
import ./search { Query, Sampling }
import ./survey
import ./tally { Jitter }
import ./text
import ./window { Edge, Window }

type Paths = List<cli.File> where it.size > 0

// Lists the files and byte ranges that cover a time window, and the minutes with no lines.
data Options {
  roots: Paths,         // folders of logs, or single files
  from: Text,           // the window's start: "2027-01-07 14:00", 14:00 for today, or 45m for ago
  to: Text = "0s",      // the first moment after the window, written in the same way
  jitter: Jitter = 0s,  // let a timestamp be this far behind an earlier one, and still be in order
  read_all: Bool,       // read every line, to find any disorder that sampling would miss
  // leave out files with such a name, where * is any characters and ? is one
  patterns: List<Pattern>,
  json: Bool,         // print the report as JSON
  save: cli.File?,    // copy the ranges and the report into this new folder
  save_limit: Text?,  // the most that the saved ranges may add up to (default: 1G)
}

Options is cli.Cli {
  roots as "PATH"
  from as "--from TIME"
  to as "--to TIME"
  patterns as "--exclude PATTERN"
  save as "--save DIR"
  save_limit as "--save-limit SIZE"
}

// Nothing has been surveyed when this is reported.
data BadRequest { message: Text }

fn read_edge(written: Str, edge: Edge, local: Zone, now: Moment) -> Moment {
  window.parse_edge(written, edge, local, now) else fail BadRequest {
    message: "\"{written}\" isn't a time such as \"2027-01-07 14:00\", 14:00 or 45m",
  }
}

fn query_of(options: Options, local: Zone, now: Moment) -> Query {
  from = read_edge(options.from, :start, local, now)
  to = read_edge(options.to, :end, local, now)
  if from >= to {
    fail BadRequest { message: "--from has to be before --to, or before now" }
  }

  sampling = if options.read_all { Sampling { read_whole_up_to: 1 << 56 } } else { Sampling {} }
  Query { window: Window { from, to }, jitter: options.jitter, sampling }
}

fn destination_of(options: Options) -> Destination? {
  if options.save is none and options.save_limit is not none {
    fail BadRequest { message: "--save-limit needs --save" }
  }

  folder = try options.save
  written = options.save_limit else "1G"
  limit = destination.parse_limit(written) else fail BadRequest {
    message: "--save-limit \"{written}\" isn't a size such as 4096, 64K, 200M or 1G",
  }

  Destination { path: folder.path(), name: folder.text(), limit }
}

fn request_of(options: Options) -> Request {
  now = Clock.now()
  local = zone.local(system.time_zone())
  query = query_of(options, local, now)
  folder = destination_of(options)
  var roots = Roots.new(options.roots.map(root => root.setting()))
  roots.find_all()
  Request { roots, patterns: options.patterns, local, query, now, destination: folder }
}

// Returns the exit code.
fn run(options: Options) -> u8 {
  // Without --save, nothing is written.
  claim if options.save is none {
    Destination.create never called and Destination.clear_up never called
  }

  // Nor is it unless the folder has been checked, and wasn't refused.
  claim before Destination.create(_, _) { Destination.refusal returned none }

  request = request_of(options)
  found = carry_out(request) catch saving.Failed(failed) {
    // The reason comes first, since a reader that goes away ends the program.
    code = io.report(3, "logcover: nothing was saved: {system.unquoted_line(failed.reason)}")
    return max(code, print(failed.report, options.json, request.local))
  }

  print(found, options.json, request.local)
}

// Checks the folder to save in, if there is one, and then runs the survey.
fn carry_out(request: Request) -> Report {
  if request.destination is some(folder) {
    refusal = folder.refusal(request.roots.paths()) catch e {
      fail saving.Failed {
        report: survey.run(Request { ..request, destination: none }),
        reason: "{folder.name}: {e.reason}",
      }
    }

    if refusal is some(why) { fail BadRequest { message: "{folder.name} {why.message}" } }
  }

  survey.run(request)
}

// Returns the exit code.
fn print(found: Report, as_json: Bool, local: Zone) -> u8 {
  output = if as_json { json_report.render(found) } else { text.render(found, local) }
  io.with_stdout(add => add(output)) catch e {
    return io.report(3, "logcover: the output is incomplete: {e}")
  }

  if found.is_incomplete() { 1 } else { 0 }
}

fn main() -> u8 {
  // Nothing changes a file but the making of the new folder, and clearing up if that fails.
  claim never uses files except [
    files.read,
    Destination.create,
    TreeWriter.add_file,
    Destination.clear_up,
  ]

  options = cli.read<Options>("logcover") catch e { return cli.report(e) }
  run(options) catch e {
    message = match e {
      BadRequest(bad) => bad.message
      zone.UnknownZone(unknown) => "{unknown}"
      io.Error(failure) => failure.unquoted()
    }

    io.report(2, "logcover: {system.unquoted_line(message)}")
  }
}
