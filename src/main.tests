// These tests run the real main on a simulated machine.
import server/scenarios { CommandResult, run_command, start_command }

const examples: [(Str, Str)] = embed "../examples/"

fn with_tool(scene: fn()) {
  scenarios.run(main, autostart: false, files: [("story", "clients ann\nann: create A\n")], scene)
}

// The text of a file in examples/, if it's there.
fn example_file(path: Str) -> Text? { examples.first_where(file => file.0 == path)?.1 }

fn example_script(name: Str) -> Text { example_file("{name}.txt") else panic("no script {name}") }

// An example is the files that share a name. NAME.out is what's printed for the script NAME.txt or,
// if there's a NAME.args, for those arguments.
test "each example prints the output that's kept beside it" with scenarios {
  name = each(Set.of(examples.map(file => Text(file.0.cut_last('.').0))).keys())
  stdout = example_file("{name}.out") else panic("no output for {name}")
  with_tool(() => {
    result = if example_file("{name}.args") is some(arguments) {
      if example_file("{name}.txt") is some(story) {
        scenarios.write_file("examples/{name}.txt", story)
      }

      run_command(arguments.trim())
    } else {
      run_command("play -", input: example_script(name))
    }

    expect result == CommandResult { stdout }
  })
}

test "a bad number or name in a step on kept work makes a bad script" with scenarios {
  (input, line) = each(
    ("clients ann bob\nbob: kept\nbob: retry 4294967295 as P\nbob: discard 0\n", 4),
    ("clients ann bob\nbob: retry 1 into P\nbob: retry 1 as P/T\n", 3),
    ("clients ann bob\nbob: retry 1 into P/T\n", 2),
    ("clients ann bob\nbob: retry 1 as P into Q\n", 2),
  )

  with_tool(() => {
    refused = run_command("play -", input: input)
    expect refused.exit_code == 2 and refused.stdout == ""
    expect refused.stderr.starts_with("verdicts: line {line}: expected kept, ")
  })
}

test "a bad number in a cancel makes a bad script" with scenarios {
  with_tool(() => {
    input = "clients bob\noffline bob\nbob: create P\nbob: cancel 0\n"
    stderr = "verdicts: line 4: expected cancel N, where N is from 1 to 4294967295\n"
    expect run_command("play -", input: input) == CommandResult { exit_code: 2, stderr }
  })
}

test "a random run depends on its seed and options, and on nothing else" with scenarios {
  with_tool(() => {
    first = run_command("random --seed 7")
    expect first.exit_code == 0 and first.stdout.contains("REJECTED")
    expect run_command("random --seed 7") == first
    expect run_command("random --seed 8") != first
    expect run_command("random --seed 7 --loss 0 --duplicates 0 --crashes 0").stdout
      .ends_with(" sent, 0 lost, 0 duplicated\nCrashes: 0\n")
    expect run_command("random --clients 12 --steps 100").stdout.contains("user12")
    expect run_command("random --clients 0").exit_code == 2
  })
}

test "made-up users retry and discard in every form, only if they're asked to" with scenarios {
  with_tool(() => {
    lines = run_command("random --steps 1000 --retries 50").stdout.lines().map(line => Text(line))
    forms = lines.filter_map(line => match line.words().list()[..] {
      [_, _, "retries", _] => "plain"
      [_, _, "retries", _, way, _] => Text(way)
      [_, _, "discarded", _, _, _, ..] => "discard"
      else => none
    })

    expect Set.of(forms) == Set.of<Text>(["plain", "as", "into", "discard"])
    expect not lines.any(line => line.contains("refused `retry") or line.contains("refused `disc"))

    plain = run_command("random --steps 1000").stdout
    expect not (plain.contains("retries") or plain.contains("discard") or plain.contains("kept"))
    expect run_command("random --retries 100").exit_code == 2
    expect run_command("play story --retries 1").exit_code == 2
  })
}

test "a name that isn't on the screen is refused, and the run goes on" with scenarios {
  with_tool(() => {
    result = run_command("play -", input: "clients ann\nann: add A/B")
    expect result.exit_code == 0
    expect result.stdout.lines()[..3] == [
      "     0  ann     refused `add A/B`: the project doesn't exist",
      "",
      "Everyone sees an empty list.",
    ]
  })
}

test "names that only look alike are different names" with scenarios {
  name = "Caf\u{e9}"
  twin = each("Cafe\u{301}", "Caf\u{200b}\u{e9}")
  input = "clients ann\nann: create {name}\nann: create {twin}\n"
    + "ann: add {name}/{name}\nann: add {name}/{twin}"
  with_tool(() => {
    expect run_command("play -", input: input).stdout.contains("Commands: 4 accepted, 0 rejected")
  })
}

test "bad input exits with 2 before anything is run" with scenarios {
  with_tool(() => {
    expect run_command("play -", input: "clients ann\nann: create A\ncrash bob")
      == CommandResult { exit_code: 2, stderr: "verdicts: line 3: that isn't one of the clients\n" }
    expect run_command("play x")
      == CommandResult { exit_code: 2, stderr: "verdicts: \"x\": no such file or folder\n" }
    expect run_command("play story --loss 100")
      == CommandResult { exit_code: 2, stderr: "verdicts: --loss must be 0 to 99 (see --help)\n" }
  })
}

test "a command that's run into the line of clients makes a bad script" with scenarios {
  with_tool(() => {
    input = "# A line end is missing.\nclients ann bob ann: create P\n"
    stderr = "verdicts: line 2: a client's name can't end with a colon\n"
    expect run_command("play -", input: input) == CommandResult { exit_code: 2, stderr }
  })
}

test "a script whose lines end in a bare CR is run" with scenarios {
  with_tool(() => {
    stdout = """
           0  ann     queued ann#1 `create P`
           0  ann       + P
          10  server  accepts ann#1
          20  ann     confirmed ann#1 `create P`
          20  bob       + P

      Everyone sees:
        P
      Commands: 1 accepted, 0 rejected, 0 withdrawn
      Messages: 3 sent, 0 lost, 0 duplicated
      Crashes: 0

      """
    expect run_command("play -", input: "clients ann bob\rann: create P\r")
      == CommandResult { stdout }
  })
}

test "line ends may be mixed, and each ends a comment and counts as one line" with scenarios {
  with_tool(() => {
    input = "# Mixed line ends.\rclients ann bob\r\nann: create P\n# A comment ends here.\r"
      + "ann: add P/T\r\rsettle\r\nbob: assign P/T to bob"
    stdout = """
           0  ann     queued ann#1 `create P`
           0  ann       + P
           1  ann     queued ann#2 `add P/T`
           1  ann       + P/T (unclaimed)
          10  server  accepts ann#1
          11  server  accepts ann#2
          20  ann     confirmed ann#1 `create P`
          20  bob       + P
          21  ann     confirmed ann#2 `add P/T`
          21  bob       + P/T (unclaimed)
          21  bob     queued bob#1 `assign P/T to bob`
          21  bob       ~ P/T (unclaimed) -> P/T (assigned to bob)
          31  server  accepts bob#1
          41  ann       ~ P/T (unclaimed) -> P/T (assigned to bob)
          41  bob     confirmed bob#1 `assign P/T to bob`

      Everyone sees:
        P
        P/T (assigned to bob)
      Commands: 3 accepted, 0 rejected, 0 withdrawn
      Messages: 9 sent, 0 lost, 0 duplicated
      Crashes: 0

      """
    expect run_command("play -", input: input) == CommandResult { stdout }

    refused = run_command("play -", input: "clients ann bob\r\n\rann: create P\n\r\nann: shout\r")
    expect refused.exit_code == 2 and refused.stdout == ""
    expect refused.stderr.starts_with("verdicts: line 5: ")
  })
}

test "a damaged script is either run or refused" (position: u16, new_byte: u8?) with scenarios {
  var input = example_script(each("race", "offline", "crashes", "retry")).into_bytes()
  index = Int(position) % input.size
  if new_byte is some(byte) { input[index] = byte } else { input.truncate(index) }
  exit_code = {
    _ = script.parse(input)
    0
  } catch _ {
    2
  }

  with_tool(() => {
    scenarios.write_file("damaged", input)
    expect run_command("play damaged").exit_code == exit_code
  })
}

test "a reader that goes away ends the tool with 141" with scenarios {
  with_tool(() => {
    process = start_command("play story")
    process.close_output()
    expect process.wait_for_exit(1m) == 141
  })
}

test "each option changes a run, and has the default that README.md gives" with scenarios {
  (mode, defaults) = each(
    ("play -", "--loss 0 --duplicates 0 --jitter 0 --crashes 0"),
    (
      "random",
      "--loss 20 --duplicates 10 --jitter 80 --crashes 2 --clients 3 --steps 30 --retries 0",
    ),
  )

  race = example_script("race")
  with_tool(() => {
    plain = run_command(mode, input: race)
    expect run_command("{mode} {defaults} --seed 1", input: race) == plain
    for option in ["--loss", "--duplicates", "--jitter", "--crashes"] {
      changed = run_command("{mode} {option} 60", input: race)
      expect changed.exit_code == 0 and changed.stdout != plain.stdout
    }
  })
}
