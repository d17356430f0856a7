// Runs the real main on a simulated machine, and tests how it exits. The tests of what each command
// does are in end_to_end/, and share these helpers.
import server/scenarios { CommandResult, run_command, start_command, write_file }

pub const drop = """
  grid
    o.o
    ..#
    ...
  repeat
    rule fall: everywhere
      o -> .
      .    o
  """

const endless = "grid\n aaaaaaaa\nrepeat\n rule flip: once\n  a -> b\n\n  b -> a"

pub fn with_tool(scene: fn()) {
  scenarios.run(main, autostart: false, files: [("drop", drop), ("endless", endless)], scene)
}

// With this program saved as a.txt, the command succeeds and prints just this.
pub fn expect_prints(command: Str, source: Str, printed: Str) {
  write_file("a.txt", source)
  expect run_command(command) == CommandResult { stdout: printed }
}

// Every command that reads a program refuses this one, in these words.
pub fn expect_refused(source: Str, line: Int, message: Str) {
  write_file("a.txt", source)
  for command in ["run", "step", "rules"] {
    expect run_command("{command} a.txt")
      == CommandResult { exit_code: 1, stderr: "pictures: a.txt, line {line}: {message}\n" }
  }
}

// What `run` prints for the endless program as far as frame 5, split into its frames.
pub fn printed_frames(options: Str) -> List<Text> {
  printed = run_command("run endless --frames 5 {options}").stdout
  printed.split_text("\n\n").map(frame => "{frame}")
}

test "each failure has a message and an exit code" with scenarios {
  with_tool(() => {
    write_file("ragged", "grid\n ab\n c")
    write_file("latin", [u8(0xf1)])
    expect run_command("run ragged") == CommandResult {
      exit_code: 1,
      stderr: "pictures: ragged, line 3: this row is 1 wide, but the top row of its picture is 2 wide\n",
    }

    expect run_command("run latin") == CommandResult {
      exit_code: 2,
      stderr: "pictures: latin: save this file as UTF-8 text, and try again\n",
    }

    expect run_command("run x")
      == CommandResult { exit_code: 2, stderr: "pictures: x: no such file or folder\n" }
    expect run_command("run drop --frames -1").exit_code == 2
  })
}

test "a reader that goes away ends the tool with 141" with scenarios {
  with_tool(() => {
    process = start_command("run drop")
    process.close_output()
    expect process.wait_for_exit(1m) == 141
  })
}
