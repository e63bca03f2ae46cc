// Runs 100,000 components in the shapes that would show deep recursion or quadratic work, and fewer
// in the shapes that README.md says are quadratic.

import ondemand { Change, Component, Manager, Outcome, Update }
import ./support { chain_of, drain, numbered, timed }

const count = 100_000
const quadratic_count = 1_000

data WrongCount { expected: Int, found: Int }

// Reports every action, and checks how many there were.
fn expect_actions(
  edit manager: Manager,
  update: Update,
  expected: Int,
  outcome: Outcome = :succeeded,
) {
  found = drain(edit manager, update, outcome)
  if found != expected { fail WrongCount { expected, found } }
}

fn names() -> List<Text> { numbered("c", count) }

// Starts, restarts and stops an application in which the top needs all the others, and they all
// need the base.
fn cycle_through(components: [Component], top: Str, base: Str) {
  var manager = Manager.new(components)
  expect_actions(edit manager, manager.start(top), components.size)
  expect_actions(edit manager, manager.restart(base), 2 * components.size)
  expect_actions(edit manager, manager.stop(top), components.size)
}

fn chain() { cycle_through(chain_of(count), "c{count - 1}", "c0") }

// One request stops the top of a chain and restarts all the rest, from either end.
fn restart_of_every_helper() {
  restarts = names()[..count - 1].map(name => Change.restart(name))
  for changes in [restarts, restarts.reversed()] {
    var manager = Manager.new(chain_of(count))
    expect_actions(edit manager, manager.start("c{count - 1}"), count)
    expect_actions(edit manager, manager.request(changes + [:stop("c{count - 1}")]), 2 * count - 1)
    expect_actions(edit manager, manager.stop("c{count - 2}"), count - 1)
  }
}

fn fan() {
  middle = names().map(name => Component { name, requires: ["base"] })
  ends = [Component { name: "base" }, Component { name: "top", requires: names() }]
  cycle_through(middle + ends, "top", "base")
}

fn ring_of_wants() {
  var manager = Manager.new(List.filled_by(count, n => {
    Component { name: "c{n}", wants: ["c{(n + 1) % count}"] }
  }))

  expect_actions(edit manager, manager.start("c0"), count)
  expect_actions(edit manager, manager.stop("c0"), count)
}

fn around_one_helper() -> Manager {
  users = names().map(name => Component { name, requires: ["base"] })
  Manager.new(users + [Component { name: "base" }])
}

fn request_for_each() {
  var manager = around_one_helper()
  for n, name in names() {
    expect_actions(edit manager, manager.start(name), if n == 0 { 2 } else { 1 })
  }

  for n, name in names() {
    expect_actions(edit manager, manager.stop(name), if n == count - 1 { 2 } else { 1 })
  }
}

fn all_stops_fail() {
  var manager = around_one_helper()
  expect_actions(edit manager, manager.request(names().map(name => Change.start(name))), count + 1)
  expect_actions(edit manager, manager.stop("base"), count, :failed)
}

// A whole chain is named, and one failed stop keeps it. Only its base was stopped by name.
fn named_chain_is_kept() {
  var manager = Manager.new(chain_of(count))
  expect_actions(edit manager, manager.request(names().map(name => Change.start(name))), count)
  expect_actions(edit manager, manager.stop("c0"), 1, :failed)
  expect_actions(edit manager, manager.stop("c{count - 1}"), 1)
  expect_actions(edit manager, manager.stop("c1"), count - 1)
}

// A whole chain is named, and the failed stop of its wanter keeps it from giving way to a rival.
fn wanted_chain_is_kept() {
  wanter = Component { name: "wanter", wants: names() }
  rival = Component { name: "rival", conflicts: ["wanter", "c0"] }
  var manager = Manager.new(chain_of(count) + [wanter, rival])
  starts = (names() + ["wanter"]).map(name => Change.start(name))
  expect_actions(edit manager, manager.request(starts), count + 1)
  expect_actions(edit manager, manager.start("rival"), 1, :failed)
  expect_actions(edit manager, manager.stop("wanter"), 1)
  expect_actions(edit manager, manager.stop("c0"), count)
}

fn with_a_retry(components: [Component]) -> Manager {
  Manager.new(components.map(each => Component { ..each, retries: 1 }))
}

// The base of a chain dies, is retried, dies again and is given up.
fn base_of_a_chain_dies() {
  var manager = with_a_retry(chain_of(count))
  expect_actions(edit manager, manager.start("c{count - 1}"), count)
  expect_actions(edit manager, manager.report_death("c0"), 2 * count - 1)
  expect_actions(edit manager, manager.report_death("c0"), count - 1)
}

// All but the top of a chain die, from either end. They're held by its failed stop, and brought
// back.
fn whole_chain_dies() {
  for dying in [copy names()[..count - 1], names()[..count - 1].reversed()] {
    var manager = with_a_retry(chain_of(count))
    expect_actions(edit manager, manager.start("c{count - 1}"), count)
    first = manager.report_death(dying[0])
    for name in dying[1..] { expect_actions(edit manager, manager.report_death(name), 0) }
    expect_actions(edit manager, first, 1, :failed)
    expect_actions(edit manager, manager.start("c0"), count + 1)
  }
}

// A helper dies under all its users, twice. First they all fail to stop, and then they all fail to
// start, twice each.
fn helper_of_all_dies() {
  users = names().map(name => Component { name, requires: ["base"] })
  var manager = with_a_retry(users + [Component { name: "base" }])
  expect_actions(edit manager, manager.request(names().map(name => Change.start(name))), count + 1)
  expect_actions(edit manager, manager.report_death("base"), count, :failed)
  expect_actions(edit manager, manager.start("base"), 2 * count + 1)

  var update = manager.report_death("base")
  for stop in copy update.actions { update = manager.report(stop, :succeeded) }
  expect_actions(edit manager, manager.report(update.actions[0], :succeeded), 2 * count, :failed)
}

// All but one of a helper's users are adopted while its restart waits for that one to stop.
fn adoptions_on_a_restart() {
  var manager = around_one_helper()
  expect_actions(edit manager, manager.start("c0"), 2)
  var update = manager.restart("base")
  for name in names()[1..] { update.actions.extend(manager.adopt(name).actions) }
  expect_actions(edit manager, update, 2 * (count + 1))
}

// All but the base of a chain is adopted in one call, from either end, while the base's restart
// waits for another user to stop.
fn chain_is_adopted_at_once() {
  for adopted in [copy names()[1..], names()[1..].reversed()] {
    var manager = Manager.new(chain_of(count) + [Component { name: "other", requires: ["c0"] }])
    expect_actions(edit manager, manager.start("other"), 2)
    update = manager.restart("c0")
    expect_actions(edit manager, manager.adopt_all(adopted), 0)
    expect_actions(edit manager, update, 2 * (count + 1))
  }
}

fn chain_is_adopted() {
  links = chain_of(quadratic_count)
  var manager = Manager.new(links)
  for link in links { expect_actions(edit manager, manager.adopt(link.name), 0) }
  expect_actions(edit manager, manager.stop("c0"), quadratic_count)
}

// Returns a chain of helpers, and the names of as many users that each require its top.
fn around_one_chain() -> (List<Component>, List<Text>) {
  links = chain_of(quadratic_count)
  users = numbered("user", quadratic_count)
  (links + users.map(name => Component { name, requires: ["c{quadratic_count - 1}"] }), users)
}

fn request_for_each_on_a_chain() {
  (components, users) = around_one_chain()
  var manager = Manager.new(components)
  for n, name in users {
    expect_actions(edit manager, manager.start(name), if n == 0 { 1 + quadratic_count } else { 1 })
  }

  for n, name in users {
    is_last = n == quadratic_count - 1
    expect_actions(edit manager, manager.stop(name), if is_last { 1 + quadratic_count } else { 1 })
  }
}

fn starts_fail_on_a_chain() {
  (components, users) = around_one_chain()
  var manager = Manager.new(components)
  var update = manager.request(users.map(name => Change.start(name)))
  for _ in 0..quadratic_count { update = manager.report(update.actions[0], :succeeded) }
  for n, action in update.actions {
    is_last = n == quadratic_count - 1
    expect_actions(
      edit manager,
      manager.report(action, :failed),
      if is_last { quadratic_count } else { 0 },
    )
  }

  if update.actions.size != quadratic_count {
    fail WrongCount { expected: quadratic_count, found: update.actions.size }
  }
}

fn stops_fail_on_a_chain() {
  (components, users) = around_one_chain()
  var manager = Manager.new(components)
  expect_actions(
    edit manager,
    manager.request(users.map(name => Change.start(name))),
    components.size,
  )
  expect_actions(edit manager, manager.stop("c0"), quadratic_count, :failed)
}

fn wants_shed_on_a_chain() {
  (components, users) = around_one_chain()
  var manager =
    Manager.new(components + [Component { name: "top", wants: users, conflicts: ["c0"] }])
  expect_actions(edit manager, manager.start("top"), 1)
}

// Each want conflicts with what it requires.
fn impossible_wants_on_a_chain() {
  (components, users) = around_one_chain()
  impossible = components.map(each => {
    if users.has(each.name) { Component { ..each, conflicts: ["c0"] } } else { each }
  })

  var manager = Manager.new(impossible + [Component { name: "top", wants: users }])
  expect_actions(edit manager, manager.start("top"), 1)
}

fn main() {
  timed("a chain", () => chain())
  timed("a restart of every helper", () => restart_of_every_helper())
  timed("a fan", () => fan())
  timed("a ring of wants", () => ring_of_wants())
  timed("a request for each", () => request_for_each())
  timed("all stops fail", () => all_stops_fail())
  timed("a named chain is kept", () => named_chain_is_kept())
  timed("a wanted chain is kept", () => wanted_chain_is_kept())
  timed("the base of a chain dies", () => base_of_a_chain_dies())
  timed("a whole chain dies", () => whole_chain_dies())
  timed("the helper of all dies", () => helper_of_all_dies())
  timed("adoptions on a restart", () => adoptions_on_a_restart())
  timed("a chain is adopted at once", () => chain_is_adopted_at_once())
  timed("a chain is adopted", () => chain_is_adopted())
  timed("a request for each on a chain", () => request_for_each_on_a_chain())
  timed("starts fail on a chain", () => starts_fail_on_a_chain())
  timed("stops fail on a chain", () => stops_fail_on_a_chain())
  timed("wants shed on a chain", () => wants_shed_on_a_chain())
  timed("impossible wants on a chain", () => impossible_wants_on_a_chain())
}
