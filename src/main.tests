// These tests run the real main on a simulated machine.
import server/scenarios { CommandResult, read_file, run_command }

fn with_tool(scene: fn()) {
  scenarios.run(
    main,
    autostart: false,
    files: [("a.md", "Itâ€™s `Ã©`\n"), ("lost.txt", "don?t\n"), ("page.html", "Q&amp;amp;A")],
    scene,
  )
}

test "the article goes to standard output, and the explanation to standard error" with scenarios {
  with_tool(() => {
    expect run_command("a.md") == CommandResult {
      stdout: "It’s `Ã©`\n",
      stderr: "a.md:1: repaired\n  was: Itâ€™s\n  now: It’s\n"
        + "  damage 1: UTF-8 was read as Windows-1252\n1 article: 1 stretch repaired, 0 flagged\n",
    }
  })
}

test "a flag makes the exit code 1, and the article is still written" with scenarios {
  with_tool(() => {
    expect run_command("-q lost.txt") == CommandResult {
      exit_code: 1,
      stdout: "don?t\n",
      stderr: "1 article: 0 stretches repaired, 1 flagged\n",
    }
  })
}

test "the format comes from the option, or else from the name" with scenarios {
  with_tool(() => {
    expect run_command("page.html").stdout == "Q&amp;A"
    expect run_command("page.html --format text").stdout == "Q&A"
    expect run_command("", input: "Q&amp;amp;A").stdout == "Q&A"
    expect run_command("", input: "").stdout == ""
  })
}

test "the article and the report can go to files" with scenarios {
  with_tool(() => {
    expect run_command("a.md -o b.md -r report.json").stdout == ""
    expect read_file("b.md") == "It’s `Ã©`\n"
    expect read_file("report.json") is some(report) and report.contains(`"repaired": "It’s"`)
  })
}

fn refusal(message: Str) -> CommandResult {
  CommandResult { exit_code: 2, stderr: "unmangle: {message}\n" }
}

test "an original is never overwritten" with scenarios {
  with_tool(() => {
    expect run_command("a.md -o ./a.md") == refusal("--out would overwrite the input")
    expect run_command("a.md -r a.md") == refusal("--report would overwrite the input")
    expect run_command("a.md -o b -r b") == refusal("--report would overwrite the output")
    expect read_file("a.md") == "Itâ€™s `Ã©`\n"
  })
}

test "input that can't be read is an error" with scenarios {
  with_tool(() => {
    expect run_command("x") == refusal(`"x": no such file or folder`)
    expect run_command("", input: [0xe9]) == refusal("standard input isn't UTF-8")
  })
}
