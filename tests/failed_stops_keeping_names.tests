// Takes down a component that was started by name, and then has a failed stop keep it running.

import ondemand { Change, Component }
import ./driver { Driver }

// Starts these in one request, and then a rival of db, which leaves web stopping.
fn restoring_after(names: [Str]) -> Driver {
  var app = Driver.new([
    Component { name: "db" },
    Component { name: "web", requires: ["db"] },
    Component { name: "job", requires: ["db"] },
    Component { name: "restore", conflicts: ["db"] },
  ])

  expect app.request(names.map(name => Change.start(name))) == "start db"
  expect app.settle() == ["start web"]
  expect app.start("restore") == "stop web"
  app
}

fn fail_to_stop_web(edit app: Driver) {
  expect app.botch("stop web") == "cancel stop db, cancel start restore"
}

test "a named component that a failed stop kept outlasts that user" {
  var app = restoring_after(["db", "web"])
  fail_to_stop_web(edit app)
  expect app.stop_fully("web") == "" and app.status("db") == "running"
}

test "a named component that a failed stop kept outlasts that user's failed restart" {
  var app = restoring_after(["db", "web"])
  fail_to_stop_web(edit app)
  expect app.restart("web") == "stop web"
  expect app.finish("stop web") == "start web"
  expect app.botch("start web") == "" and app.status("db") == "running"
}

test "a component is named again each time that a failed stop keeps it" {
  var app = restoring_after(["db", "web"])
  fail_to_stop_web(edit app)
  expect app.start("restore") == "stop web"
  fail_to_stop_web(edit app)
  expect app.stop_fully("web") == "" and app.status("db") == "running"
}

test "a component that was to stop with its requirement is named again, but not that requirement" {
  var app = Driver.new([
    Component { name: "db" },
    Component { name: "api", requires: ["db"] },
    Component { name: "web", requires: ["api"] },
  ])

  app.run(["api", "web"])
  expect app.stop("db") == "stop web"
  expect app.botch("stop web") == "cancel stop db, cancel stop api"
  expect app.stop_fully("web") == ""
    and app.status("api") == "running"
    and app.status("db") == "running"
  expect app.stop("api") == "stop api"
  expect app.finish("stop api") == "stop db"
}

test "a helper that a failed stop kept is still a helper" {
  var app = restoring_after(["web"])
  fail_to_stop_web(edit app)
  expect app.stop_fully("web") == "stop db"
}

test "a component that a later request stopped by name is only kept as a helper" {
  var app = restoring_after(["db", "web"])
  expect app.stop("db") == ""
  fail_to_stop_web(edit app)
  expect app.stop_fully("web") == "stop db"
}

test "a component that was stopped by name as it was pushed out is only kept as a helper" {
  var app = restoring_after(["db", "web"])
  fail_to_stop_web(edit app)
  expect app.request([:start("restore"), :stop("db")]) == "stop web"
  fail_to_stop_web(edit app)
  expect app.stop_fully("web") == "stop db"
}

test "a component that a later request brought back as a helper stays one" {
  var app = restoring_after(["db", "web"])
  expect app.start("job") == "start job, cancel stop db, cancel start restore"
  expect app.finish("start job") == ""
  expect app.botch("stop web") == ""
  expect app.request([:stop("web"), :stop("job")]) == "stop web, stop job"
  expect app.finish("stop web") == ""
  expect app.finish("stop job") == "stop db"
}
