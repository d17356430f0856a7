// `pictures step`, on a simulated terminal.
import extra/tui
import server/scenarios { HostProcess, becomes_true, run_command, start_command }
import ../main { printed_frames, with_tool }

fn screen_text(process: HostProcess) -> Text {
  var pane = tui.Pane.new(80, 24, 0)
  _ = pane.push(process.terminal_output().bytes)
  pane.frame(0).text()
}

// Types the keys, and waits for the screen to begin with this frame.
fn expect_frame(process: HostProcess, keys: Str, frame: Str) {
  process.type_text(keys)
  expect becomes_true(1s, () => screen_text(process).starts_with("{frame}\n"))
}

test "step needs a terminal, and answers its keys" with scenarios {
  with_tool(() => {
    refused = run_command("step drop")
    expect refused.exit_code == 2 and refused.stderr.contains("'pictures run' prints the frames")

    process = start_command("step drop", has_terminal: true)
    process.type_text("\r")
    expect becomes_true(1s, () => screen_text(process).contains("A = fall (line 7)"))
    process.type_text("q")
    expect process.wait_for_exit(1s) == 0
  })
}

test "step says that it has no keyboard when its input is a pipe" with scenarios {
  with_tool(() => {
    process = start_command("step drop", piped_input: "\n".bytes, has_terminal: true)
    expect process.wait_for_exit(1s) == 2
    expect process.terminal_output()
      == "pictures: can't step here: there's no terminal to read keys from or to draw on. 'pictures run' prints the frames\r\n"
  })
}

test "a signal ends step as it does any other command" with scenarios {
  with_tool(() => {
    process = start_command("step endless", has_terminal: true)
    expect becomes_true(1s, () => screen_text(process).starts_with("Frame 0"))
    process.signal(:term)
    expect process.wait_for_exit(5s) == 143
  })
}

test "step shows the frames that run prints, forward, backward and after b or n" with scenarios {
  (options, seed) = each(("", 1), ("--seed 7", 7), ("--seed -3", -3))
  with_tool(() => {
    frames = printed_frames(options)
    process = start_command("step endless {options}", has_terminal: true)
    expect_frame(process, "", "Frame 0: the start, with seed {seed}")
    for number in 1..=5 { expect_frame(process, "\r", frames[number]) }
    for number in reverse 2..5 { expect_frame(process, "\u{1b}[D", frames[number]) }

    for (key, expected) in [("b", frames), ("n", printed_frames("--seed {seed + 1}"))] {
      expect_frame(process, key, expected[0])
      for number in 1..=5 { expect_frame(process, "\r", expected[number]) }
    }

    process.type_text("q")
    expect process.wait_for_exit(1s) == 0
  })
}
