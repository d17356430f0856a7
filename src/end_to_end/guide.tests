// The programs that a learner is given do what she's told that they do.
import server/scenarios { run_command, write_file }
import ../main { expect_prints, with_tool }

const readme: Str = embed "../../README.md"

// The indented lines that come after these words, without their indentation.
fn shown_after(page: Str, words: Str) -> Text {
  rest = page.cut_text("{words}\n\n").1 else panic("the page has these words")
  lines = rest.lines()
  end = lines.find_where(line => not (line.is_empty() or line.starts_with("    "))) else lines.size
  expect end > 0
  lines[..end].map(line => line.trim_prefix("    ")).join("\n").trim_end() + "\n"
}

test "each of the guide's programs prints what the guide shows" with scenarios {
  (before_program, before_output, is_last_grid) = each(
    ("as rain.txt:", "a new frame:", false),
    ("air and water:", "ends like this:", true),
    ("back on the other:", "comes in on the left:", false),
  )
  with_tool(() => {
    page = run_command("guide").stdout
    (source, shown) = (shown_after(page, before_program), shown_after(page, before_output))
    if is_last_grid {
      expect_prints("run a.txt --last", source, shown)
    } else {
      write_file("a.txt", source)
      expect run_command("run a.txt").stdout.contains("\n\n{shown}\n")
    }
  })
}

fn between(text: Str, start: Str, end: Str) -> Str {
  rest = text.cut_text(start).1 else panic("the text has this start")
  rest.cut_text(end).0
}

test "the README's program prints what the README shows" with scenarios {
  (source, shown) = (between(readme, "<<'END'\n", "END\n"), between(readme, "```text\n", "```"))
  with_tool(() => expect_prints("run a.txt", source, shown))
}

test "an example can be saved and run" with scenarios {
  with_tool(() => {
    expect run_command("example").stdout == "maze\nsand\npath\nfrogs\ntriangle\nlayers\n"
    write_file("mine", run_command("example frogs").stdout)
    expect run_command("run mine --last").stdout == "<<<<.>>>>\n"
    expect run_command("example llama").exit_code == 2
  })
}
