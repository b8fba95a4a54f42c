import ./board { Reason }
import ./helpers { ann, rejection }

fn labeled(number: Int, label: Str) -> Call {
  Call { id: ann(number), command: :create_project("A"), label }
}

test "a rejection is printed with its reason, and every command that's withdrawn with it" {
  (reason, words) = each(
    (Reason.no_project, "the project doesn't exist"),
    (Reason.no_task, "the task doesn't exist"),
    (Reason.name_taken("A"), "there's already a project called A"),
    (Reason.title_taken("B"), "the project already has a task called B"),
    (Reason.has_tasks, "the project still has tasks"),
    (Reason.not_assigned, "the task isn't assigned to anyone"),
    (Reason.assigned_to("bob"), "the task is assigned to bob"),
    (Reason.finished_by("bob"), "the task was finished by bob"),
    (Reason.moved_to("A"), "the task is now in A"),
  )

  dependents = List.filled_by(each(0, 1, 20), at => labeled(at + 2, "then {at}"))
  lines = Event.told(rejection(labeled(1, "first"), reason, dependents)).lines()
  expect lines[0] == "REJECTED ann#1 `first`: {words}"
  expect lines[1..]
    == List.filled_by(dependents.size, at => "  withdrawn with it: ann#{at + 2} `then {at}`")
}
