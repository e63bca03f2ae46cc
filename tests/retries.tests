import ondemand { Component, UnknownComponent }
import ./driver { Driver, site }

// Starts job, and has db's first start fail. That leaves db starting, with one retry left.
fn retrying() -> Driver {
  var app = Driver.new(site())
  expect app.start("job") == "start db"
  expect app.botch("start db") == "start db"
  expect app.manager.retries_left("db") == 1
  app
}

test "a failed start is retried as often as declared, and again after a new request" {
  var app = retrying()
  expect app.manager.job("job") == :start
  expect app.botch("start db") == "start db" and app.manager.job("job") == :start
  expect app.botch("start db") == "cancel start job"
  expect app.manager.retries_left("db") == 0
  expect app.start("job") == "start db"
  expect app.manager.retries_left("db") == 2
}

test "a retried helper is still a helper, and its success refills nothing" {
  var app = retrying()
  expect app.settle() == ["start job"]
  expect app.manager.retries_left("db") == 1
  expect app.stop("job") == "stop job"
  expect app.settle() == ["stop db"]
}

test "a restart that waited for a failed start uses no retry" {
  var app = retrying()
  expect app.restart("db") == ""
  expect app.botch("start db") == "start db"
  expect app.manager.retries_left("db") == 2
}

test "a failed start of what's no longer meant to run uses no retry" {
  var app = retrying()
  expect app.stop("job") == "cancel start job"
  expect app.botch("start db") == "cancel stop db"
  expect app.manager.retries_left("db") == 1
}

test "a request only refills what it names or brings back" {
  var app = retrying()
  _ = app.request([:start("api"), :start("mon"), :restart("job")])
  expect app.manager.retries_left("db") == 1
  _ = app.start("db")
  expect app.manager.retries_left("db") == 2
}

test "undoing a waiting stop refills, even if only a want does it" {
  var app = retrying()
  _ = app.stop("job")
  _ = app.start(each("job", "mon"))
  expect app.manager.retries_left("db") == 2
}

test "a failed stop that keeps a component doesn't refill it" {
  var app = retrying()
  _ = app.settle()
  _ = app.stop("job")
  expect app.botch("stop job") == "cancel stop db"
  expect app.manager.retries_left("db") == 1
}

test "a retry pulls in no want" {
  var app =
    Driver.new([Component { name: "log" }, Component { name: "db", wants: ["log"], retries: 1 }])
  expect app.start("db") == "start log, start db"
  expect app.botch("start log") == ""
  expect app.botch("start db") == "start db"
}

test "a refill doesn't bring back what was given up" {
  var app = retrying()
  for _ in 0..2 { _ = app.botch("start db") }
  app.manager.refill_retries("db")
  expect app.manager.retries_left("db") == 2
  expect app.manager.state("db") == :stopped and app.manager.job("db") is none
}

test "an unknown name has no retries to tell or refill" {
  var app = retrying()
  expect app.manager.retries_left("mail") fails UnknownComponent { name: "mail" }
  expect app.manager.refill_retries("mail") fails UnknownComponent { name: "mail" }
}

test "any number of retries can be declared" {
  var app = Driver.new(site(Int.max_value()))
  _ = app.start("db")
  expect app.botch("start db") == "start db"
  expect app.manager.retries_left("db") == Int.max_value() - 1
}
