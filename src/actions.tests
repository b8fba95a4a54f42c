import ./board { Task }
import ./helpers { ann, board_of, seen }

fn read_words(line: Str) -> Action? { parse(line.words().list()) }

test "a command's label reads back as the same command" (typed: TypedCommand) {
  expect read_words(typed.label()) == :give(typed)
}

test "any action reads back from its label" (action: Action) {
  expect read_words(action.label()) == action
}

test "a malformed action is refused" {
  line = each(
    "",
    "create",
    "create a b",
    "create a/b",
    "add a",
    "add a/",
    "add /b",
    "add a/b/c",
    "assign a/b bob",
    "move a/b to c/d",
    "delete /",
    "create a\u{1b}",
    "rename a",
  )
  expect read_words(line) is none
}

fn resolved(line: Str) -> Command {
  view = board_of([
    :put_project(ann(1), "A"),
    :put_project(ann(2), "B"),
    :put_project(ann(3), "C"),
    :put_task(ann(4), Task { project: ann(1), title: "Docs", status: :unclaimed }),
    :put_task(ann(5), Task { project: ann(2), title: "Docs", status: :unclaimed }),
    :put_task(ann(6), Task { project: ann(1), title: "Logo", status: :done("bob") }),
  ])

  some(:give(typed)) = read_words(line) else panic("not a command")
  typed.resolve(view)
}

expect resolved("create D") == :create_project("D")
expect resolved("delete C") == :delete_project(ann(3))
expect resolved("add C/Docs") == :add_task(ann(3), "Docs")
expect resolved("assign A/Docs to bob") == :assign(seen(ann(4), ann(1)), "bob")
expect resolved("release B/Docs") == :release(seen(ann(5), ann(2)))
expect resolved("finish B/Docs") == :finish(seen(ann(5), ann(2)))
expect resolved("move B/Docs to C") == :move(seen(ann(5), ann(2)), ann(3))
expect resolved("delete A/Docs") == :delete_task(seen(ann(4), ann(1)), none)
expect resolved("delete A/Logo") == :delete_task(seen(ann(6), ann(1)), "bob")
expect resolved("finish C/Docs") fails :no_task
expect resolved("move A/Docs to D") fails :no_project
