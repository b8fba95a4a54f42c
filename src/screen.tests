import ./helpers { ann, board_of, bob }

fn sample() -> Board {
  board_of([
    :put_project(ann(1), "Launch-2"),
    :put_project(ann(2), "Launch"),
    :put_task(ann(3), Task { project: ann(2), title: "Logo", status: :done("bob") }),
    :put_task(ann(4), Task { project: ann(2), title: "Docs", status: :unclaimed }),
  ])
}

expect rows(sample())
  == ["Launch", "Launch/Docs (unclaimed)", "Launch/Logo (done by bob)", "Launch-2"]

expect changes(sample(), sample()).is_empty()

test "rows go, change and come" {
  var after = sample()
  after.apply(:remove_task(ann(3)))
  after.apply(:put_task(ann(4), Task { project: ann(1), title: "Docs", status: :assigned("cy") }))
  after.apply(:remove_project(ann(2)))
  after.apply(:put_project(bob(1), "Launch"))
  after.apply(:put_task(bob(2), Task { project: bob(1), title: "Demo", status: :unclaimed }))
  expect changes(sample(), after) == [
    "- Launch",
    "- Launch/Logo (done by bob)",
    "~ Launch/Docs (unclaimed) -> Launch-2/Docs (assigned to cy)",
    "+ Launch",
    "+ Launch/Demo (unclaimed)",
  ]
}
