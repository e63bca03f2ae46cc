import ondemand { Component, Manager, NotOutstanding, UnknownComponent }
import ./driver { Driver, shop }

test "requirements start first, and nothing else starts" {
  var app = Driver.new(shop())
  expect app.start("web") == "start disk"
  expect app.manager.state("disk") == :starting and app.manager.job("disk") is none
  expect app.manager.state("web") == :stopped and app.manager.job("web") == :start
  expect app.settle() == ["start db", "start web"]
  expect app.manager.state("web") == :running and app.manager.state("api") == :stopped
}

test "independent requirements start together, and the last to finish releases their dependent" {
  var app = Driver.new([
    Component { name: "web", requires: ["db", "mail", "db"] },
    Component { name: "db" },
    Component { name: "mail" },
  ])

  expect app.start("web") == "start db, start mail"
  expect app.finish("start mail") == ""
  expect app.finish("start db") == "start web"
}

test "overlapping requests share their jobs" {
  var app = Driver.new(shop())
  expect app.start("web") == "start disk"
  expect app.start("api") == ""
  expect app.start("web") == ""
  expect app.settle() == ["start db", "start web, start api"]
  expect app.start("web") == ""
}

test "an unknown name is refused" {
  var manager = Manager.new(shop())
  expect manager.start("mail") fails UnknownComponent { name: "mail" }
  expect manager.state("mail") fails UnknownComponent { name: "mail" }
  expect manager.job("mail") fails UnknownComponent { name: "mail" }
}

test "an action can only be reported once" {
  var manager = Manager.new(shop())
  action = manager.start("disk").actions[0]
  expect manager.report(action, :succeeded).actions.is_empty()
  expect manager.report(action, :succeeded) fails NotOutstanding { .. }
}
