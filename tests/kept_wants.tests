// Takes down a want for another's sake, and then has its wanter's stop fail.

import ondemand { Change, Component }
import ./driver { Driver }

// Starts these in one request, and then a rival of web and log, which leaves web stopping.
fn upgrading_after(names: [Str]) -> Driver {
  var app = Driver.new([
    Component { name: "log" },
    Component { name: "web", wants: ["log"] },
    Component { name: "upgrade", conflicts: ["web", "log"] },
    Component { name: "purge", conflicts: ["log"] },
  ])

  expect app.request(names.map(name => Change.start(name))) == "start log, start web"
  expect app.settle() == []
  expect app.start("upgrade") == "stop web"
  app
}

// Returns what follows once web has stopped.
fn stop_web(edit app: Driver) -> Text {
  expect app.stop("web") == "stop web"
  app.finish("stop web")
}

test "a named want isn't stopped for a rival that's called off, and is named again" {
  var app = upgrading_after(["log", "web"])
  expect app.botch("stop web") == "cancel stop log, cancel start upgrade"
  expect stop_web(edit app) == "" and app.status("log") == "running"
}

test "a wanted helper isn't stopped for a rival that's called off, and is still a helper" {
  var app = upgrading_after(["web"])
  expect app.botch("stop web") == "cancel stop log, cancel start upgrade"
  expect stop_web(edit app) == "stop log"
}

test "a want isn't stopped for a requirement whose stop is called off" {
  var app = Driver.new([
    Component { name: "db" },
    Component { name: "log", requires: ["db"] },
    Component { name: "web", requires: ["db"], wants: ["log"] },
  ])

  expect app.request([:start("web"), :start("log")]) == "start db"
  expect app.settle() == ["start log, start web"]
  expect app.stop("db") == "stop web"
  expect app.botch("stop web") == "cancel stop db, cancel stop log"
  expect stop_web(edit app) == ""
  expect app.status("db") == "running" and app.status("log") == "running"
}

test "a want is still stopped for a rival that's meant to run" {
  var app = upgrading_after(["log", "web"])
  expect app.start("purge") == ""
  expect app.botch("stop web") == "stop log, cancel start upgrade"
  expect app.finish("stop log") == "start purge"
}

test "a want that a later request stopped by name is still stopped" {
  var app = upgrading_after(["log", "web"])
  expect app.stop("log") == ""
  expect app.botch("stop web") == "stop log, cancel start upgrade"
}
