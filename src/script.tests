test "every kind of step, with comments, blank lines and CR LF" {
  script = parse(
    "# A story.\r\nclients ann bob\r\n\r\n  bob:  create Launch\r\noffline ann\nonline ann\n"
      + "crash server\nrestart bob\nwait 4294967295\nsettle"
  )

  expect script.clients == ["ann", "bob"]
  expect script.steps == [
    :act("bob", :give(:create("Launch"))),
    :offline("ann"),
    :online("ann"),
    :crash("server"),
    :restart("bob"),
    :wait(4294967295),
    :settle,
  ]
}

expect parse("\u{feff}clients ann").clients == ["ann"]

fn mistake(source: [u8]) -> (Int, Problem)? {
  _ = parse(source) catch found { return (found.line_number, found.problem) }
  none
}

expect mistake("") == (1, :no_clients)
expect mistake("clients") == (1, :no_clients)
expect mistake("\nann: create Launch") == (2, :no_clients)
expect mistake("clients ann server") == (1, :bad_client)
expect mistake("clients ann # and bob") == (1, :bad_client)
expect mistake("clients a/b") == (1, :bad_client)
expect mistake("clients ann ann: add P/T") == (1, :ends_with_colon)
expect mistake("clients ann ann") == (1, :repeated_client)
expect mistake("clients ann\nbob: create Launch") == (2, :unknown_client)
expect mistake("clients ann\nann: assign A/B to bob") == (2, :unknown_client)
expect mistake("clients ann\noffline server") == (2, :unknown_client)
expect mistake("clients ann\ncrash bob") == (2, :unknown_client)
expect mistake("clients ann\nann:") == (2, :bad_action)
expect mistake("clients ann\nann: kept 1") == (2, :bad_kept_action)
expect mistake("clients ann\nbob: kept") == (2, :unknown_client)
expect mistake("clients ann\nwait -1") == (2, :bad_wait)
expect mistake("clients ann\nwait 4294967296") == (2, :bad_wait)
expect mistake("clients ann\nclients bob") == (2, :bad_step)
expect mistake(['\n', 0xff]) == (2, :not_utf8)

table NamePart | content: Str {
  letter       | "a"
  accented     | "é"
  colon        | ":"
}

test "a client's command is never lost in the line of clients, whatever they're called" (
  first: NamePart,
  rest: List<NamePart>,
) {
  name = first.content + rest.map(part => part.content).join("")
  words = each("create P", "add P/T", "assign P/T to bob", "cancel 1", "kept", "retry 1 as P")
  gap = each("", " ", "\t", "\u{c}")
  expect mistake("clients bob {name}{gap}{name}: {words}\nsettle")?.0 == 1

  // With its line end it's read, unless the name itself looks like the start of a command.
  source = "clients bob {name}\n{name}: {words}"
  if (rest.last() else first) is :colon {
    expect mistake(source)?.0 == 1
  } else {
    script = parse(source)
    expect script.clients == ["bob", name] and script.steps.size == 1
  }
}

test "a kept command's number is from 1 to 4294967295" {
  expect parse("clients ann\nann: discard 01\nann: discard 4294967295").steps
    == [:act("ann", :discard(1)), :act("ann", :discard(4294967295))]

  number = each("", "0", "4294967296", "99999999999999999999", "-1", "+1", "1.0", "ann#1", "1 2")
  expect mistake("clients ann\nann: {each("discard", "retry")} {number}") == (2, :bad_kept_action)
}

test "a cancel has a number from 1 to 4294967295, and nothing else" {
  expect parse("clients ann\nann: cancel 01\nann: cancel 4294967295").steps
    == [:act("ann", :cancel(1)), :act("ann", :cancel(4294967295))]

  rest = each("", "0", "4294967296", "-1", "+1", "ann#1", "1 2", "1 as P")
  expect mistake("clients ann\nann: cancel {rest}") == (2, :bad_cancel)
  expect mistake("clients ann\nbob: cancel 1") == (2, :unknown_client)
}

table Line | content: Str {
  blank    | ""
  comment  | "# settle"
  step     | "settle"
  wrong    | "shout"
}

table LineEnd | content: Str {
  lf          | "\n"
  cr_lf       | "\r\n"
  cr          | "\r"
}

test "every line is read and counted, whatever ends it" (lines: List<(LineEnd, Line)>) {
  var source = "clients ann", line_number = 1, steps = List<Step>(), wrong_lines = List<Int>()
  for (end, line) in lines {
    // An LF straight after a CR is the rest of that line end.
    if not (end is :lf and source.ends_with("\r")) { line_number += 1 }
    source.add("{end.content}{line.content}")
    if line is :step { steps.push(:settle) }
    if line is :wrong { wrong_lines.push(line_number) }

    if wrong_lines.first() is some(first) {
      expect mistake(source) == (first, :bad_step)
    } else {
      expect parse(source) == Script { clients: ["ann"], steps }
    }
  }
}
