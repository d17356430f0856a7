// The `pictures` command. It exits with 1 for a mistake in a program, and with 2 for a wrong
// command line or a file that can't be read.
import cli
import io
import screen_io { ScreenIo }
import terminal
import extra/term_ui as ui
import ./examples
import ./parse { parse }
import ./parse/outline { Mistake }
import ./printout
import ./program { Program }
import ./run { Run }
import ./stepper { Stepper }

const guide: Str = embed "../GUIDE.txt"

// Runs little pictures that rewrite a grid.
data Pictures { command: Command }

type Command =
  | run(file: cli.File, RunOptions)    // print every frame
  | step(file: cli.File, StepOptions)  // step through the frames with the arrow keys
  | rules(file: cli.File)              // show every way that the rules can face
  | example(name: Text?)               // list the examples, or print one
  | guide                              // learn the language. Start here

data RunOptions {
  seed: Int = 1,  // another seed makes other random choices
  frames: Size?,  // stop at this frame
  last: Bool,     // print only the last grid
}

data StepOptions {
  seed: Int = 1,  // another seed makes other random choices
}

Pictures is cli.Cli { command as "COMMAND" }
RunOptions is cli.Cli {}
StepOptions is cli.Cli {}

type Failure { exit_code: u8, message: Text }

fn load(file: cli.File) -> Program {
  parse(io.read_text(file.path())) catch e {
    fail match e {
      Mistake(mistake) => Failure {
        exit_code: 1,
        message: "{file.text()}, line {mistake.line}: {mistake.message}",
      }
      io.Error(problem) if problem.reason is :not_utf8 => Failure {
        exit_code: 2,
        message: "{file.text()}: save this file as UTF-8 text, and try again",
      }
      io.Error(problem) => Failure { exit_code: 2, message: "{problem.unquoted()}" }
    }
  }
}

fn print_frames(program: Program, options: RunOptions) {
  // Each frame that's printed is the one with its number, for this program and seed.
  claim before printout.frame(shown) { shown.comes_from(Run(program, options.seed)) }

  var run = Run(program, options.seed)
  loop {
    invariant run.comes_from(Run(program, options.seed))

    if not options.last { Console.print(printout.frame(run)) }
    if options.frames == run.frame or not run.advance() { break }
  }

  last = run.frame
  if options.last {
    Console.print(run.grid.cells.lines().join("\n"))
  } else if run.advance() {
    Console.print("Stopped at frame {last}, with more to come.")
  } else {
    Console.print("Finished at frame {last}.")
  }
}

fn cannot_step(reason: Str) -> Failure {
  Failure { exit_code: 2, message: "can't step here: {reason}. 'pictures run' prints the frames" }
}

fn step_through(program: Program, seed: Int) {
  // For input from a pipe or a file, `full_screen` would only say "invalid".
  if not Terminal.is_terminal(:input) { fail cannot_step("{terminal.NoTerminal {}}") }

  var stepper = Stepper(program, seed)
  (_, received) = terminal.full_screen(grace: 2s, screen => with ScreenIo = screen.io() {
    ui.run_without_undo((edit provider) => with ui.View = edit provider { stepper.show() })
  }) catch e {
    fail cannot_step("{e}")
  }

  if received is some(signal) { Signals.exit_with_signal(signal) }
}

fn print_example(name: Str) {
  example = examples.Example.from_name(name) else {
    choices = examples.names().join(", ")
    fail Failure { exit_code: 2, message: "there's no example '{name}'. Choose from {choices}" }
  }

  Console.print(example.source().trim_end())
}

fn perform(command: Command) {
  // `run` and `step` both begin with the seed that was asked for.
  claim before print_frames(_, options) { command is :run(_, asked) and options == asked }
  claim before Stepper.new(_, seed) { command is :step(_, asked) and seed == asked.seed }

  match command {
    :run(file, options) => print_frames(load(file), options)
    :step(file, options) => step_through(load(file), options.seed)
    :rules(file) => Console.print(printout.rules(load(file)))
    :example(none) => Console.print(examples.names().join("\n"))
    :example(some(name)) => print_example(name)
    :guide => Console.print(guide.trim_end())
  }
}

fn main() -> u8 {
  pictures = cli.read<Pictures>("pictures") catch e { return cli.report(e) }
  perform(pictures.command) catch failure {
    io.print_error("pictures: {failure.message}")
    return failure.exit_code
  }

  0
}
