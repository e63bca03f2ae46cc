// Has a failed stop keep something running on a dead component.

import ondemand { Change, Component }
import ./driver { Driver, running_site, running_with_log }

const all_given_up = "cancel start db, cancel restart api, cancel start web, cancel start job"

test "a failed stop gives up on a dead requirement, until a request needs it" {
  var app = running_site()
  _ = app.kill("db")
  expect app.finish("stop job") == ""
  expect app.botch("stop web") == all_given_up
  expect app.status("db") == "dead"
  expect app.status("api") == "running" and app.status("web") == "running"
  expect app.start("mon") == "start mon, shed db"
  expect app.start("job") == "stop web" and app.manager.retries_left("db") == 2
  expect app.finish("stop web") == "stop api"
  expect app.finish("stop api") == "start db"
  expect app.finish("start db") == "start api, start job"
  expect app.finish("start api") == "start web"
}

test "a second failed stop doesn't bring up the first again, but a rival does" {
  var app = running_site()
  _ = app.kill("db")
  expect app.botch("stop web") == all_given_up
  expect app.botch("stop job") == ""
  expect app.start("restore") == "stop web, stop job"
  expect app.finish("stop web") == "stop cache, stop api"
  expect app.finish("stop job") == ""
  expect app.finish("stop api") == "start restore" and app.status("db") == "stopped"
}

// Starts these, and leaves web running on a dead db.
fn stuck(names: [Str] = ["web"]) -> Driver {
  var app = Driver.new([
    Component { name: "disk", retries: 1 },
    Component { name: "db", requires: ["disk"], retries: 1 },
    Component { name: "queue", retries: 1 },
    Component { name: "web", requires: ["db", "queue"], retries: 1 },
    Component { name: "mon", wants: ["db"] },
    Component { name: "front", wants: ["web"] },
  ])

  app.run(names)
  expect app.kill("db") == "stop web"
  expect app.botch("stop web") == "cancel start db, cancel start web"
  app
}

test "a want doesn't bring back a dead component when the last run on it ends" {
  var app = stuck(["web", "mon"])
  expect app.stop("web") == "stop web" and app.status("disk") == "running, to stop"
  expect app.finish("stop web") == "stop disk, stop queue" and app.status("db") == "stopped"
}

test "what failed to stop counts as named, though it was to come back as a helper" {
  var app = stuck(["front"])
  expect app.stop("front") == "stop front"
  expect app.settle() == [] and app.status("web") == "running"
}

test "a want of what runs on a dead component is shed" {
  var app = stuck()
  expect app.start("front") == "start front, shed web" and app.status("web") == "running"
}

test "a dead component that was given up has lost its name" {
  var app = stuck(["db", "web"])
  expect app.start("web") == "stop web"
  expect app.settle() == ["start db", "start web"]
  expect app.stop("web") == "stop web"
  expect app.settle() == ["stop db, stop queue", "stop disk"]
}

test "starting or restarting the dead component names it" {
  var app = stuck()
  expect app.request([each(Change.start("db"), Change.restart("db"))]) == "stop web"
  expect app.settle() == ["start db", "start web"]
  expect app.stop("web") == "stop web"
  expect app.settle() == ["stop queue"]
}

test "a restart that takes along what runs on a dead component brings that back" {
  var app = stuck()
  expect app.restart(each("disk", "queue")) == "stop web"
  expect app.status("db") == "dead, to start" and app.manager.retries_left("db") == 1
  _ = app.settle()
  expect app.status("web") == "running"
}

test "a new death stops what was kept, which stays down" {
  var app = stuck(["web", "queue"])
  expect app.kill("queue") == "stop web" and app.status("web") == "stopping"
  expect app.settle() == ["stop disk, start queue"]
}

test "a helper isn't retried for a user that has to stay down" {
  var app = stuck()
  name = each("disk", "queue")
  expect app.kill(name) == "stop web"
  expect app.status(name) == "dead" and app.manager.retries_left(name) == 1
}

test "what was kept on a dead component isn't retried if it dies too" {
  var app = stuck()
  expect app.kill("web") == "stop disk, stop queue"
  expect app.status("db") == "stopped" and app.manager.retries_left("web") == 1
}

test "bringing back one dead requirement brings back the other" {
  var app = stuck()
  _ = app.kill("queue")
  _ = app.botch("stop web")
  expect app.status("db") == "dead" and app.status("queue") == "dead"
  expect app.start("queue") == "stop web"
  expect app.settle() == ["start db, start queue", "start web"]
}

test "a failed stop doesn't keep a wanted helper that requires the dead component" {
  var app = Driver.new([
    Component { name: "db", retries: each(0, 1) },
    Component { name: "plugin", requires: ["db"] },
    Component { name: "web", requires: ["db"], wants: ["plugin"] },
  ])

  app.run(["web"])
  expect app.kill("db") == "stop web"
  expect app.botch("stop web").starts_with("stop plugin")
  expect app.settle() == [] and app.status("plugin") == "stopped"
}

test "a want of a dead component doesn't keep the helpers that run on it" {
  var app = Driver.new([
    Component { name: "db", wants: ["plugin"] },
    Component { name: "plugin", requires: ["db"] },
    Component { name: "web", requires: ["plugin"] },
    Component { name: "mon", wants: ["db"] },
  ])

  app.run(["web", "mon"])
  expect app.kill("db") == "stop web"
  expect app.botch("stop web") == "cancel stop plugin"
  expect app.stop("web") == "stop web"
  expect app.settle() == ["stop plugin"] and app.status("db") == "stopped"
}

test "a dead component keeps its wants for as long as a failed stop keeps something on it" {
  var app = running_with_log(retries: 1)
  expect app.kill("db") == "stop web"
  expect app.botch("stop web") == "cancel start db, cancel start web"
  expect ["log", "db", "web"].map(name => app.status(name)) == ["running", "dead", "running"]
  expect app.stop("web") == "stop log, stop web"
  expect app.finish("stop web") == "" and app.status("db") == "stopped"
}
