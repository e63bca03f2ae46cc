// Reports actions to a Manager that didn't hand them out.

import ondemand { Action, Component, Manager, NotOutstanding }

// Declares unrelated components, and starts the last of them.
fn starting_last(names: [Str]) -> (Manager, Action) {
  var manager = Manager.new(names.map(name => Component { name }))
  action = manager.start(names[names.size - 1]).actions[0]
  (manager, action)
}

fn expect_refused(take manager: Manager, action: Action) {
  before = manager
  expect manager.report(action, each(:succeeded, :failed)) fails NotOutstanding { .. }
  expect manager == before
}

test "another Manager's action is refused, though only its component's name differs" {
  expect_refused(starting_last(["db"]).0, starting_last(["mail"]).1)
}

test "another Manager's action is refused if its component was declared in another place" {
  expect_refused(starting_last(["db"]).0, starting_last(["mail", "db"]).1)
  expect_refused(starting_last(["mail", "db"]).0, starting_last(["db"]).1)
}

test "another Manager's action is refused if this one awaits no report" {
  expect_refused(Manager.new([Component { name: "db" }]), starting_last(["db"]).1)
}

test "another Manager's stop isn't taken for a start, though each is the second action" {
  var (manager, failed) = starting_last(["db"])
  _ = manager.report(failed, :failed)
  _ = manager.start("db")

  var (other, started) = starting_last(["db"])
  _ = other.report(started, :succeeded)
  expect_refused(manager, other.stop("db").actions[0])
}

test "an action that's the same as the awaited one counts as that one" {
  var (manager, own) = starting_last(["db"])
  _ = manager.report(starting_last(["db"]).1, :succeeded)
  expect manager.state("db") == :running
  expect_refused(manager, own)
}
