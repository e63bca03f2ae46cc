// Checks how errors read, since a user may show or log them.

import ondemand { Component, Manager }

fn refusal<E: Shown>(call: fn() fails E) -> Text {
  call() catch error { return "{error}" }
  "accepted"
}

fn db_and_web() -> Manager {
  Manager.new([Component { name: "db" }, Component { name: "web", requires: ["db"] }])
}

test "an adoption is refused for the first unknown name in its list" {
  var manager = db_and_web()
  expect refusal(() => { _ = manager.adopt_all(["web", "zeta", "alpha"]) })
    == "no component is called zeta"
  expect refusal(() => { _ = manager.adopt_all(["alpha", "web", "zeta"]) })
    == "no component is called alpha"
}

test "a refused request or report says why" {
  var manager = db_and_web()
  expect refusal(() => { _ = manager.request([:start("db"), :stop("db")]) })
    == "the request both needs and stops db"

  start = manager.start("db").actions[0]
  _ = manager.report(start, :succeeded)
  expect refusal(() => { _ = manager.report(start, :succeeded) })
    == "no report is awaited for the action to start db"
}

fn fault_in(components: [Component]) -> Text {
  refusal(() => { _ = Manager.new(components) })
}

test "refused declarations say why" {
  a = Component { name: "a" }
  expect fault_in([a, a]) == "a is declared twice"
  expect fault_in([Component { ..a, requires: ["b"] }])
    == "b is named in a relation, but isn't declared"
  expect fault_in([Component { ..a, conflicts: ["a"] }]) == "a conflicts with itself"
  expect fault_in([Component { ..a, requires: ["b"] }, Component { name: "b", requires: ["a"] }])
    == "requirements form a cycle through a, b"
  expect fault_in([Component { ..a, retries: -1 }]) == "a has a negative number of retries"
}
