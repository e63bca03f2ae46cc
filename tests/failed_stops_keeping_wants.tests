// Takes down a want for another's sake, and then has its wanter's stop fail.

import ondemand { Change, Component }
import ./driver { Driver }

// Starts these in one request, and then a rival of web and log, which leaves web stopping.
fn upgrading_after(names: [Str]) -> Driver {
  var app = Driver.new([
    Component { name: "log" },
    Component { name: "web", wants: ["log"] },
    Component { name: "upgrade", conflicts: ["web", "log"] },
    Component { name: "purge", conflicts: ["log"] },
  ])

  expect app.request(names.map(name => Change.start(name))) == "start log, start web"
  expect app.settle() == []
  expect app.start("upgrade") == "stop web"
  app
}

test "a named want isn't stopped for a rival that's called off, and is named again" {
  var app = upgrading_after(["log", "web"])
  expect app.botch("stop web") == "cancel stop log, cancel start upgrade"
  expect app.stop_fully("web") == "" and app.status("log") == "running"
}

test "a wanted helper isn't stopped for a rival that's called off, and is still a helper" {
  var app = upgrading_after(["web"])
  expect app.botch("stop web") == "cancel stop log, cancel start upgrade"
  expect app.stop_fully("web") == "stop log"
}

test "a want isn't stopped for a requirement whose stop is called off" {
  var app = Driver.new([
    Component { name: "db" },
    Component { name: "log", requires: ["db"] },
    Component { name: "web", requires: ["db"], wants: ["log"] },
  ])

  expect app.request([:start("web"), :start("log")]) == "start db"
  expect app.settle() == ["start log, start web"]
  expect app.stop("db") == "stop web"
  expect app.botch("stop web") == "cancel stop db, cancel stop log"
  expect app.stop_fully("web") == ""
  expect app.status("db") == "running" and app.status("log") == "running"
}

test "a want is still stopped for a rival that's meant to run" {
  var app = upgrading_after(["log", "web"])
  expect app.start("purge") == ""
  expect app.botch("stop web") == "stop log, cancel start upgrade"
  expect app.finish("stop log") == "start purge"
}

test "a want that a later request stopped by name is still stopped" {
  var app = upgrading_after(["log", "web"])
  expect app.stop("log") == ""
  expect app.botch("stop web") == "stop log, cancel start upgrade"
}

// web wants log, which requires disk and wants rotate. upgrade leaves all of them to stop.
fn upgrading_with_disk() -> Driver {
  var app = Driver.new([
    Component { name: "disk" },
    Component { name: "rotate" },
    Component { name: "log", requires: ["disk"], wants: ["rotate"] },
    Component { name: "web", wants: ["log"] },
    Component { name: "upgrade", conflicts: ["web", "disk"] },
    Component { name: "format", conflicts: ["disk"] },
  ])

  app.run(["disk", "web"])
  expect app.start("upgrade") == "stop web"
  app
}

test "a want is kept with what it requires and wants, each named or a helper as before" {
  var app = upgrading_with_disk()
  expect app.botch("stop web")
    == "cancel stop disk, cancel stop rotate, cancel stop log, cancel start upgrade"
  expect app.stop_fully("web") == "stop log"
  expect app.settle() == ["stop rotate"] and app.status("disk") == "running"
}

test "a want isn't kept without its requirement" {
  var app = upgrading_with_disk()
  expect app.request([each(Change.stop("disk"), Change.start("format"))]) == ""
  expect app.botch("stop web") == "stop log, cancel start upgrade"
}

test "a want isn't kept on a dead requirement" {
  var app = upgrading_with_disk()
  expect app.kill("disk") == "cancel stop disk"
  expect app.botch("stop web") == "stop log, cancel start upgrade"
}

test "a want that has begun to stop isn't started again" {
  var app = Driver.new([
    Component { name: "log" },
    Component { name: "web", wants: ["log"] },
    Component { name: "upgrade", conflicts: ["log"] },
  ])

  app.run(["log", "web"])
  expect app.start("upgrade") == "stop log"
  expect app.request([:stop("upgrade"), :stop("web")]) == "stop web, cancel start upgrade"
  expect app.botch("stop web") == "" and app.settle() == []
}

test "a kept want still has the restart that was waiting" {
  var app = upgrading_after(["log", "web"])
  expect app.restart("log") == "cancel stop log, cancel start upgrade"
  expect app.start("upgrade") == "cancel restart log"
  expect app.botch("stop web") == "stop log, cancel stop log, cancel start upgrade"
  expect app.settle() == ["start log"]
  expect app.stop_fully("web") == ""
}

test "a called-off rival's helper is still meant to run if the wanter wants it too" {
  var app = Driver.new([
    Component { name: "log" },
    Component { name: "syslog", conflicts: ["log"] },
    Component { name: "web", wants: ["log", "syslog"] },
    Component { name: "upgrade", requires: ["syslog"], conflicts: ["web"] },
  ])

  app.run(["web"])
  expect app.start("upgrade") == "stop web"
  expect app.botch("stop web") == "stop log, cancel start upgrade"
  expect app.settle() == ["start syslog"]
}
