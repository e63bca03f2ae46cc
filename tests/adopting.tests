// Adopts components that are already running.

import ondemand {
  Component, Contradiction, Manager, NotOutstanding, NotRunning, NotStopped, RivalNotStopped,
  UnknownComponent,
}
import ./driver { Driver, restarting_db, running_site, site }

test "an adopted component is running, and counts as started by name" {
  var app = Driver.new(site())
  expect app.adopt("db") == "" and app.status("db") == "running"
  expect app.start("job") == "start job" and app.finish("start job") == ""
  expect app.stop("job") == "stop job" and app.finish("stop job") == ""
  expect app.status("db") == "running"
}

test "an adoption starts what's wanted, as a helper" {
  var app = Driver.new(site())
  expect app.adopt("db") == "" and app.adopt("api") == ""
  expect app.adopt("web") == "start cache" and app.status("web") == "running"
  expect app.finish("start cache") == ""
  expect app.stop("web") == "stop web" and app.finish("stop web") == "stop cache"
}

test "an adoption sheds a want that would take a stop" {
  var app = Driver.new(site())
  expect app.adopt("restore") == "" and app.adopt("mon") == "shed db"
}

test "only what's stopped can be adopted, and only from the bottom up" {
  var app = Driver.new(site())
  expect app.adopt("web") fails NotRunning { name: "db", state: :stopped }
  expect app.adopt("mail") fails UnknownComponent { name: "mail" }
  expect app.manager == Manager.new(site())
  expect app.start("db") == "start db"
  expect app.adopt("db") fails NotStopped { name: "db", state: :starting }
  expect app.adopt("api") fails NotRunning { name: "db", state: :starting }
  expect app.finish("start db") == ""
  expect app.adopt("db") fails NotStopped { name: "db", state: :running }
  expect app.adopt("web") fails NotRunning { name: "api", state: :stopped }
}

test "what could never start is refused as a start is, before its requirements are looked at" {
  var app = Driver.new(site() + [Component { name: "both", requires: ["db", "restore"] }])
  expect app.start("both") fails Contradiction.conflict("db", "restore")
  expect app.adopt("both") fails Contradiction.conflict("db", "restore")
}

test "nothing is adopted that's dead, or has a dead component anywhere under it" {
  var app = running_site()
  _ = app.kill("db")
  expect app.finish("stop web") == "stop api"
  _ = app.botch("stop api")
  expect app.adopt("db") fails NotStopped { name: "db", state: :dead }
  expect app.adopt("web") fails NotRunning { name: "db", state: :dead }
}

test "adopted components are restarted like any others" {
  var app = Driver.new(site())
  expect app.adopt("db") == "" and app.adopt("api") == ""
  expect app.restart("db") == "stop api"
  expect app.finish("stop api") == "stop db"
  expect app.finish("stop db") == "start db"
  expect app.finish("start db") == "start api"
}

test "a component that was given up is adopted with all its retries" {
  var app = Driver.new(site())
  expect app.start("job") == "start db"
  for _ in 0..2 { expect app.botch("start db") == "start db" }
  expect app.botch("start db") == "cancel start job" and app.manager.retries_left("db") == 0
  expect app.adopt("db") == "" and app.manager.retries_left("db") == 2
  expect app.status("job") == "stopped"
  expect app.kill("db") == "start db" and app.manager.retries_left("db") == 1
}

test "an adoption undoes a requirement's waiting stop, and leaves it a helper" {
  var app = Driver.new(site())
  app.run(["job"])
  expect app.stop("job") == "stop job"
  expect app.adopt("api") == "cancel stop db"
  expect app.finish("stop job") == ""
  expect app.stop("api") == "stop api" and app.finish("stop api") == "stop db"
}

test "an adoption doesn't let an earlier action be reported again" {
  var manager = Manager.new(site())
  start = manager.start("db").actions[0]
  _ = manager.report(start, :succeeded)
  stop = manager.stop("db").actions[0]
  _ = manager.report(stop, :succeeded)
  _ = manager.adopt("db")
  expect manager.report(start, :succeeded) fails NotOutstanding { .. }
  expect manager.report(stop, :succeeded) fails NotOutstanding { .. }

  actions = manager.stop("db").actions
  expect actions.map(action => "{action}") == ["stop db"]
  expect manager.report(stop, :succeeded) fails NotOutstanding { .. }
  _ = manager.report(actions[0], :succeeded)
  expect manager.state("db") == :stopped
}

test "an adoption is refused until a rival has fully stopped" {
  var app = Driver.new(site(retries: 0))
  expect app.start("restore") == "start restore"
  expect app.adopt("db") fails RivalNotStopped { name: "restore", state: :starting }
  _ = app.settle()
  expect app.adopt("db") fails RivalNotStopped { name: "restore", state: :running }
  expect app.stop("restore") == "stop restore"
  expect app.adopt("db") fails RivalNotStopped { name: "restore", state: :stopping }
  expect app.finish("stop restore") == "" and app.adopt("db") == ""

  expect app.adopt("job") == "" and app.kill("db") == "stop job"
  expect app.adopt("restore") fails RivalNotStopped { name: "db", state: :dead }
  expect app.finish("stop job") == "" and app.adopt("restore") == ""
}

test "an adoption cancels a rival's start that's still waiting" {
  var app = Driver.new(site() + [Component { name: "mock", conflicts: ["api"] }])
  expect app.start("api") == "start db"
  expect app.adopt("mock") == "cancel start api"
  expect app.settle() == ["stop db"]
}

test "what a canceled start was waiting for doesn't hold up the stop after an adoption" {
  var app = Driver.new(site(retries: 0))
  expect app.start("api") == "start db" and app.botch("start db") == "cancel start api"
  expect app.adopt("db") == "" and app.adopt("api") == ""
  expect app.stop("db") == "stop api"
}

test "what's adopted on a waiting restart is running, and is then restarted too" {
  var app = restarting_db(site(), ["job", "cache"])
  has_start_waiting = each(false, true)
  if has_start_waiting { expect app.start("api") == "" }
  expect app.adopt("api") == "" and app.status("api") == "running, to restart"
  expect app.finish("stop job") == "stop api"
  expect app.settle() == ["stop db", "start db", "start api, start job"]
}

test "a whole chain can be adopted on a waiting restart" {
  var app = restarting_db(site(), ["job", "cache"])
  expect app.adopt("api") == "" and app.adopt("web") == ""
  expect app.settle()
    == ["stop web", "stop api", "stop db", "start db", "start api, start job", "start web"]
}

test "an adoption undoes a stop, but not the restart that it replaced" {
  var app = restarting_db(site(), ["job", "cache"])
  expect app.stop("db") == "cancel restart db, cancel start job"
  expect app.adopt("api") == "cancel stop db"
  expect app.settle() == ["stop api", "stop db", "start db", "start api"]
}
