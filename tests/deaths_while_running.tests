// Reports the death of a running component, and follows what stops and what comes back.

import ondemand { Component, NotRunning, UnknownComponent }
import ./driver { Driver, running_site, running_with_log, shop, site }

test "a dead component comes back once its dependents have stopped, and so do they" {
  var app = running_site()
  expect app.kill("db") == "stop web, stop job"
  expect app.status("db") == "dead, to start" and app.manager.retries_left("db") == 1
  expect app.finish("stop web") == "stop api"
  expect app.finish("stop api") == ""
  expect app.finish("stop job") == "start db"
  expect app.finish("start db") == "start api, start job"
  expect app.finish("start api") == "start web"
  expect app.settle() == [] and app.status("cache") == "running"

  // They're still helpers.
  expect app.request([:stop("web"), :stop("job")]) == "stop web, stop job"
  expect app.settle() == ["stop cache, stop api", "stop db"]
}

test "only a running component can die" {
  var app = running_site()
  _ = app.kill("db")
  _ = app.start("mon")
  before = app.manager
  expect app.kill("db") fails NotRunning { name: "db", state: :dead }
  expect app.kill("web") fails NotRunning { name: "web", state: :stopping }
  expect app.kill("restore") fails NotRunning { name: "restore", state: :stopped }
  expect app.kill("mon") fails NotRunning { name: "mon", state: :starting }
  expect app.kill("mail") fails UnknownComponent { name: "mail" }
  expect app.manager == before
}

test "without a retry, a dead component is given up" {
  var app = running_site(0)
  expect app.kill("db") == "stop web, stop job" and app.status("db") == "dead"
  expect app.finish("stop web") == "stop cache, stop api"
  expect app.finish("stop job") == "" and app.status("db") == "dead"
  expect app.finish("stop api") == "" and app.status("db") == "stopped"
}

test "a wanter carries on through its helper's deaths, and a refill allows another" {
  var app = Driver.new(site(1))
  app.run(["mon"])
  expect app.kill("db") == "start db"
  expect app.finish("start db") == ""
  app.manager.refill_retries("db")
  expect app.kill("db") == "start db"
  expect app.finish("start db") == ""
  expect app.kill("db") == ""
  expect app.status("db") == "stopped" and app.status("mon") == "running"
}

test "starting a dependent of a dead component doesn't spare it its stop" {
  var app = running_site(0)
  _ = app.kill("db")
  expect app.status("api") == "running, to stop"
  expect app.start("api") == "cancel stop api" and app.status("api") == "running, to restart"
  expect app.finish("stop web") == "stop cache, stop api"
  expect app.finish("stop job") == ""
  expect app.finish("stop api") == "start db"
  expect app.finish("start db") == "start api"
}

test "a restart that was waiting for a dead component carries on, and uses no retry" {
  var app = running_site()
  expect app.restart("db") == "stop web, stop job"
  expect app.kill("db") == "" and app.kill("api") == ""
  expect app.finish("stop web") == "" and app.status("api") == "stopped, to start"
  expect app.finish("stop job") == "start db"
  expect app.manager.retries_left("db") == 2
}

test "a death cancels the component's own stop, and uses no retry" {
  var app = running_site()
  expect app.stop("db") == "stop web, stop job"
  expect app.kill("db") == "cancel stop db"
  expect app.finish("stop web") == "stop cache, stop api"
  expect app.finish("stop job") == "" and app.status("db") == "dead"
  expect app.finish("stop api") == "" and app.status("db") == "stopped"
  expect app.manager.retries_left("db") == 2
}

test "a dependent that's starting is stopped after its report, or started again if that fails" {
  var app = Driver.new(site())
  _ = app.request([:start("api"), :start("job")])
  expect app.finish("start db") == "start api, start job"
  expect app.kill("db") == ""
  expect app.finish("start api") == "stop api"
  expect app.botch("start job") == ""
  expect app.settle() == ["start db", "start api, start job"]
}

test "a dead component's rivals wait, and its requirements stay" {
  var app = Driver.new(shop() + [Component { name: "repair", conflicts: ["db"] }])
  app.run(["web"])
  expect app.kill("db") == "stop web"
  expect app.start("repair") == "" and app.status("disk") == "running, to stop"
  expect app.finish("stop web") == "stop disk, start repair"
}

test "a want of a dead component is shed, unless that's to come back" {
  var retried = running_site(), given_up = running_site(0)
  _ = retried.kill("db")
  _ = given_up.kill("db")
  expect retried.start("mon") == "start mon"
  expect given_up.start("mon") == "start mon, shed db"
}

test "a dead helper that's to come back can change hands" {
  var app = Driver.new(site() + [Component { name: "panel", wants: ["mon"] }])
  app.run(["job"])
  expect app.kill("db") == "stop job"
  expect app.request([:stop("job"), :start("panel")]) == "start mon, start panel, cancel start job"
  expect app.finish("stop job") == "start db" and app.manager.retries_left("db") == 1
}

test "a dead component doesn't outlast a wanter, though its stop was waiting for that" {
  var app = Driver.new(site())
  app.run(["mon"])
  expect app.stop("mon") == "stop mon"
  expect app.kill("db") == "cancel stop db" and app.status("db") == "stopped"
}

test "a named component is still named after a retry" {
  var app = Driver.new(site())
  app.run(["db", "job"])
  _ = app.kill("db")
  expect app.settle() == ["start db", "start job"]
  expect app.stop("job") == "stop job"
  expect app.settle() == []
}

test "the helpers that a dead component wants don't wait for it" {
  var app = running_with_log(retries: 0)
  expect app.kill("db") == "stop log, stop web" and app.status("db") == "dead"
}
