import ondemand { Component }
import ./driver { Driver, shop }

fn bigger_shop() -> List<Component> {
  shop() + [
    Component { name: "front", wants: ["web", "log"] },
    Component { name: "log" },
    Component { name: "repair", conflicts: ["db"] },
  ]
}

test "a failed start cancels its dependents, and releases their helpers" {
  var app = Driver.new(shop())
  _ = app.start("web")
  expect app.finish("start disk") == "start db"
  expect app.botch("start db") == "stop disk, cancel start web"
  expect app.manager.state("db") == :stopped and app.manager.job("db") is none
  expect app.settle() == []
  expect app.start("web") == "start disk"
}

test "a wanter carries on when what it wants fails" {
  var app = Driver.new(bigger_shop())
  expect app.start("front") == "start disk, start front, start log"
  expect app.botch("start disk") == "cancel start db, cancel start web"
  expect app.settle() == []
  expect app.manager.state("front") == :running
}

test "a restart that arrives during a start gets one attempt of its own" {
  var app = Driver.new(shop())
  _ = app.start("web")
  expect app.restart("disk") == ""
  expect app.botch("start disk") == "start disk"
  expect app.botch("start disk") == "cancel start db, cancel start web"
}

test "a failed stop keeps its requirements running, and their rivals out" {
  var app = Driver.new(bigger_shop())
  app.run(["web"])
  expect app.start("repair") == "stop web"
  expect app.botch("stop web") == "cancel stop disk, cancel stop db, cancel start repair"
  expect app.manager.state("web") == :running and app.manager.job("web") is none
  expect app.start("repair") == "stop web"
  expect app.settle() == ["stop db", "stop disk, start repair"]
}

test "a failed stop cancels the restart that waited for it, but others come back" {
  var app = Driver.new(shop())
  app.run(["web", "api"])
  expect app.restart("db") == "stop web, stop api"
  expect app.botch("stop web") == "cancel restart db, cancel start web"
  expect app.settle() == ["start api"]
}

test "a helper that won't stop isn't tried again until it's asked" {
  var app = Driver.new(shop())
  app.run(["db"])
  _ = app.stop("db")
  expect app.finish("stop db") == "stop disk"
  expect app.botch("stop disk") == ""
  expect app.stop("disk") == "stop disk"
}

test "a failed stop keeps its wanted helpers, but not one that was asked to stop" {
  var app = Driver.new(bigger_shop())
  app.run(["front"])
  expect app.request([:stop("front"), :stop("log")]) == "stop front"
  expect app.botch("stop front") == "stop log, cancel stop disk, cancel stop db, cancel stop web"
}

test "a restart that waited for its own component's stop is listed when that stop fails" {
  var app = Driver.new(shop())
  app.run(["disk"])
  expect app.stop("disk") == "stop disk"
  expect app.restart("disk") == "" and app.manager.job("disk") == :start
  expect app.botch("stop disk") == "cancel start disk"
  expect app.manager.state("disk") == :running and app.manager.job("disk") is none
}

test "a stop that waited for its own component's start is listed when that start fails" {
  var app = Driver.new(shop())
  expect app.start("disk") == "start disk"
  expect app.stop("disk") == "" and app.manager.job("disk") == :stop
  expect app.botch("start disk") == "cancel stop disk"
}

test "a named component that a rival pushed out keeps its own helper if a failed stop keeps it" {
  var app = Driver.new(bigger_shop())
  app.run(["db", "web"])
  expect app.start("repair") == "stop web"
  _ = app.botch("stop web")
  expect app.stop("web") == "stop web"
  expect app.settle() == []
  expect app.stop("db") == "stop db"
  expect app.settle() == ["stop disk"]
}

test "a failed stop cancels a requirement's restart, but not those of its other dependents" {
  var app = Driver.new([
    Component { name: "db" },
    Component { name: "api", requires: ["db"] },
    Component { name: "web", requires: ["api"] },
    Component { name: "job", requires: ["db"] },
  ])

  expect app.request([:start("web"), :start("job")]) == "start db"
  expect app.settle() == ["start api, start job", "start web"]
  expect app.restart("db") == "stop web, stop job"
  expect app.botch("stop job") == "cancel restart db, cancel start job"
  expect app.finish("stop web") == "stop api"
  expect app.finish("stop api") == "start api"
  expect app.finish("start api") == "start web"
  expect app.finish("start web") == ""
}

test "what a rival pushed out doesn't come back when the rival fails to start" {
  var app = Driver.new([
    Component { name: "db" },
    Component { name: "web", requires: ["db"] },
    Component { name: "upgrade", requires: ["db"], conflicts: ["web"] },
  ])

  app.run(["web"])
  expect app.start("upgrade") == "stop web"
  expect app.finish("stop web") == "start upgrade"
  expect app.botch("start upgrade") == "stop db"
  expect app.finish("stop db") == ""
  expect ["db", "web", "upgrade"].all(name => app.status(name) == "stopped")
}
