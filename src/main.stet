// handover starts PROJECT
//
// Exits with 0 if all went well, 1 if the output lacks files that couldn't be read, and 2 if
// there's no usable output.
import cli
import io
import system
import ./folder { Loaded }
import ./starts

// Arranges a Python project's most important definitions into short reading sessions.
data Options {
  exclude: List<Text>,  // skip what matches this gitignore pattern, such as tests/
  command: Command,
}

type Command =
  | starts(project: cli.File)  // list the places where features may start

Options is cli.Cli { exclude as "-x --exclude PATTERN", command as "COMMAND" }

type Problem { message: Text }

fn warn(message: Str) { Log.line("handover: {system.unquoted_line(message)}") }

fn load(project: cli.File, exclusions: [Text]) -> Loaded {
  loaded = folder.load(project.path(), exclusions)
  for skipped in loaded.skipped { warn("skipped {skipped.name}: {skipped.reason}") }
  if loaded.project.definitions.is_empty() {
    fail Problem { message: "found no Python definitions in {project.text()}" }
  }

  loaded
}

fn run(options: Options) -> u8 {
  :starts(project) = options.command
  loaded = load(project, options.exclude)
  io.write_stdout(starts.report(loaded.project))
  if loaded.skipped.is_empty() { 0 } else { 1 }
}

fn main() -> u8 {
  options = cli.read<Options>("handover") catch e { return cli.report(e) }
  run(options) catch e {
    match e {
      Problem(problem) => warn(problem.message)
      io.Error(error) => warn(error.unquoted())
    }

    2
  }
}
