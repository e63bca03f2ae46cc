// Adopts several components in one call.

import ondemand {
  Component, Contradiction, Manager, NotRunning, NotStopped, RivalNotStopped, UnknownComponent,
}
import ./driver { Driver, restarting_db }

fn either_order(first: Text, second: Text) -> List<Text> {
  if each(false, true) { [first, second] } else { [second, first] }
}

fn stack() -> List<Component> {
  [
    Component { name: "db" },
    Component { name: "api", requires: ["db"] },
    Component { name: "web", requires: ["api"] },
    Component { name: "job", requires: ["db"] },
    Component { name: "restore", conflicts: ["web"] },
  ]
}

test "a want is shed for a rival that's adopted in the same call" {
  var app = Driver.new([
    Component { name: "backup" },
    Component { name: "web", wants: ["backup"] },
    Component { name: "upgrade", conflicts: ["backup"] },
  ])

  expect app.adopt_all(either_order("web", "upgrade")) == "shed backup"
  expect app.status("web") == "running" and app.status("upgrade") == "running"
}

test "two components can be adopted though each wants the other's rival" {
  var app = Driver.new([
    Component { name: "a", wants: ["x"] },
    Component { name: "b", wants: ["y"] },
    Component { name: "x", conflicts: ["b"] },
    Component { name: "y", conflicts: ["a"] },
  ])

  expect app.adopt_all(["a", "b"]) == "shed x, shed y"
}

test "a want is started on a requirement that's adopted in the same call" {
  var app = Driver.new([
    Component { name: "web", wants: ["backup"] },
    Component { name: "backup", requires: ["disk"] },
    Component { name: "disk" },
  ])

  expect app.adopt_all(["web", "disk"]) == "start backup"
}

test "components that want each other are both adopted by name" {
  var app =
    Driver.new([Component { name: "a", wants: ["b"] }, Component { name: "b", wants: ["a"] }])
  expect app.adopt_all(["a", "b"]) == ""
  expect app.stop("a") == "stop a" and app.finish("stop a") == ""
  expect app.status("b") == "running"
}

test "of two wants that conflict, that of the earlier name wins" {
  components = [
    Component { name: "a", wants: ["x"] },
    Component { name: "b", wants: ["y"] },
    Component { name: "x", conflicts: ["y"] },
    Component { name: "y" },
  ]

  var one = Driver.new(components), other = Driver.new(components)
  expect one.adopt_all(["a", "b"]) == "start x, shed y"
  expect other.adopt_all(["b", "a", "b"]) == "start y, shed x"
}

test "several adoptions are accepted or refused together" {
  var app = Driver.new(stack())
  expect app.adopt_all(either_order("web", "api")) fails NotRunning { name: "db", state: :stopped }
  expect app.adopt_all(["web", "db"]) fails NotRunning { name: "api", state: :stopped }
  expect app.adopt_all(either_order("web", "restore")) fails Contradiction.conflict(
    "web",
    "restore",
  )
  expect app.adopt_all(["web", "api", "db", "mail"]) fails UnknownComponent { name: "mail" }
  expect app.manager == Manager.new(stack())

  expect app.adopt_all(["web", "api", "db", "api"]) == ""
  expect app.adopt_all(["job", "web"]) fails NotStopped { name: "web", state: :running }
  expect app.adopt_all(["web", "api"]) fails NotStopped { name: "api", state: :running }
  expect app.status("job") == "stopped"
}

test "one running rival refuses them all" {
  var app = Driver.new(stack())
  app.run(["restore"])
  before = app.manager
  expect app.adopt_all(["web", "api", "db"]) fails RivalNotStopped {
    name: "restore",
    state: :running,
  }

  expect app.manager == before
}

test "all that's adopted on a waiting restart is restarted too" {
  var app = restarting_db(stack(), ["job"])
  expect app.adopt_all(either_order("web", "api")) == ""
  expect app.status("web") == "running, to restart" and app.status("api") == "running, to restart"
  expect app.finish("stop job") == "stop web"
  expect app.finish("stop web") == "stop api"
  expect app.finish("stop api") == "stop db"
  expect app.finish("stop db") == "start db"
  expect app.finish("start db") == "start api, start job"
  expect app.finish("start api") == "start web"
}

test "adopting nothing is an empty request" {
  var app = restarting_db(stack(), ["job"])
  expect app.adopt("api") == ""
  var other = copy app
  expect app.adopt_all([]) == "stop api" and other.request([]) == "stop api"
  expect app.manager == other.manager
}

test "which conflict an adoption is refused for doesn't depend on the order of its names" {
  var app = Driver.new([
    Component { name: "db", conflicts: ["mock"] },
    Component { name: "mock" },
    Component { name: "api", requires: ["db"] },
    Component { name: "demo", requires: ["mock"] },
  ])

  app.run(each([], ["api"], ["demo"]))
  expect app.adopt_all(either_order("api", "demo")) fails Contradiction.conflict("db", "mock")
  expect app.adopt_all(either_order("db", "mock")) fails Contradiction.conflict("db", "mock")
}
