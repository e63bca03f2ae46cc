import ondemand { Component }
import ./driver { Driver, shop }

test "a restart takes along the dependents that are up, and leaves the requirements running" {
  var app = Driver.new(shop())
  app.run(["web"])
  expect app.restart("db") == "stop web"
  expect app.manager.job("db") == :restart and app.manager.job("web") == :start
  expect app.settle() == ["stop db", "start db", "start web"]
}

test "restarts merge until the start has been handed out" {
  var app = Driver.new(shop())
  app.run(["db"])
  expect app.restart("db") == "stop db"
  expect app.restart("db") == ""
  expect app.finish("stop db") == "start db"
  expect app.restart("db") == ""
  expect app.restart("db") == ""
  expect app.settle() == ["stop db", "start db"]
}

test "a start doesn't cancel a restart, and waits for its requirement's new run" {
  var app = Driver.new(shop())
  app.run(["web"])
  expect app.restart("db") == "stop web"
  expect app.start("api") == ""
  expect app.settle() == ["stop db", "start db", "start web, start api"]
}

test "a stop cancels a restart" {
  var app = Driver.new(shop())
  app.run(["web", "disk"])
  expect app.restart("db") == "stop web"
  expect app.stop("db") == "cancel restart db, cancel start web"
  expect app.settle() == ["stop db"]
}

test "restarting what's stopped starts it for good, but a helper stays a helper" {
  var app = Driver.new(shop())
  expect app.restart("disk") == "start disk"
  app.run(["web"])
  _ = app.restart("db")
  _ = app.settle()
  expect app.stop("web") == "stop web"
  expect app.settle() == ["stop db"]
}

test "a request can't both restart a component and stop what it requires" {
  var app = Driver.new(shop())
  app.run(["web"])
  expect app.request([:restart("web"), :stop("db")]) fails :needed_and_stopped("db")
}

test "a helper is restarted even if the same request stops its last user" {
  var app = Driver.new(shop())
  app.run(["web"])
  expect app.request([:stop("web"), :restart("db")]) == "stop web"
  expect app.settle() == ["stop db", "start db"]
}

test "a restarted helper stays a helper if its user is restarted with it" {
  var app = Driver.new(shop())
  app.run(["web"])
  expect app.request([:stop("web"), :restart("db"), :restart("disk")]) == "stop web"
  expect app.settle() == ["stop db", "stop disk", "start disk", "start db"]
  expect app.stop("db") == "stop db"
  expect app.settle() == ["stop disk"]
}

test "a restart that a stop canceled still happens if that stop is undone" {
  var app = Driver.new([Component { name: "db" }, Component { name: "job", requires: ["db"] }])
  app.run(["job"])
  expect app.restart("db") == "stop job"
  expect app.stop("db") == "cancel restart db, cancel start job"
  expect app.start("db") == "cancel stop db" and app.status("db") == "running, to restart"
  expect app.finish("stop job") == "stop db"
  expect app.finish("stop db") == "start db"
  expect app.finish("start db") == "" and app.status("job") == "stopped"
}
