// handover starts PROJECT [--exclude PATTERN]... [--methods]
// handover tour PROJECT FEATURE... [--exclude PATTERN]... [--methods]
//     [--stops N] [--lines N] [--show-starts]
//
// Exits with 0 if all went well, 1 if the output lacks files that couldn't be read, and 2 if
// there's no usable output.
import cli
import io
import system
import ./document
import ./features { FeatureError }
import ./folder { Loaded }
import ./starts
import ./tour

// Arranges a Python project's most important definitions into short reading sessions.
data Options {
  exclude: List<Text>,  // skip what matches this gitignore pattern, such as tests/
  methods: Bool,        // read classes method by method
  command: Command,
}

type Command =
  | starts(project: cli.File)  // list the places where features may start
  // print a tour of features, each NAME, FILE:NAME or FILE, after an optional LABEL=
  | tour(project: cli.File, features: FeatureArguments, TourOptions)

type FeatureArguments = List<Text> where it.size > 0
type Count = Int where 1 <= it

data TourOptions {
  stops: Count = 30,   // how many definitions to include
  lines: Count = 120,  // the line budget of a session
  show_starts: Bool,   // also show the features' starts that aren't stops
}

TourOptions is cli.Cli {
  stops as "-s --stops N", lines as "-l --lines N", show_starts as "--show-starts"
}

Options is cli.Cli {
  exclude as "-x --exclude PATTERN", methods as "-m --methods", command as "COMMAND"
}

type Problem { message: Text }

fn warn(message: Str) { Log.line("handover: {system.unquoted_line(message)}") }

fn load(project: cli.File, options: Options) -> Loaded {
  loaded = folder.load(project.path(), options.exclude, options.methods)
  for skipped in loaded.skipped { warn("skipped {skipped.name}: {skipped.reason}") }
  if loaded.project.definitions.is_empty() {
    fail Problem { message: "found no Python definitions in {project.text()}" }
  }

  loaded
}

fn tour_of(loaded: Loaded, arguments: [Text], options: TourOptions) -> Text {
  project = loaded.project
  chosen = features.choose(project, arguments)
  limits = tour.Limits { stops: options.stops, session_lines: options.lines }
  line_counts = project.definitions.map(definition => definition.line_count())
  planned = tour.plan(project.needs(), line_counts, chosen, limits)
  document.write(loaded, chosen, limits, planned, options.show_starts)
}

fn run(options: Options) -> u8 {
  loaded = match options.command {
    :starts(project) | :tour(project, _, _) => load(project, options)
  }

  output = match options.command {
    :starts(_) => starts.report(loaded.project)
    :tour(_, arguments, tour_options) => tour_of(loaded, arguments, tour_options)
  }

  io.write_stdout(output)
  if loaded.skipped.is_empty() { 0 } else { 1 }
}

fn main() -> u8 {
  // Rule 7: it changes no file, and starts no program that could run the project.
  claim never uses files except [files.read]
  claim never uses programs

  options = cli.read<Options>("handover") catch e { return cli.report(e) }
  run(options) catch e {
    match e {
      Problem(problem) => warn(problem.message)
      FeatureError(error) => warn(error.message(options.methods))
      io.Error(error) => warn(error.unquoted())
    }

    2
  }
}
