import ondemand { Manager, NotOutstanding }
import ./driver { Driver, shop }

test "whatever requires a component stops before it does" {
  var app = Driver.new(shop())
  app.run(["web", "api"])
  expect app.stop("disk") == "stop web, stop api"
  expect app.manager.state("web") == :stopping and app.manager.job("db") == :stop
  expect app.finish("stop api") == ""
  expect app.finish("stop web") == "stop db"
  expect app.finish("stop db") == "stop disk"
  expect app.finish("stop disk") == ""
  expect app.stop("disk") == ""
}

test "a stop cancels the starts that are waiting, and follows one that's outstanding" {
  var app = Driver.new(shop())
  expect app.start("web") == "start disk"
  expect app.stop("disk") == "cancel start db, cancel start web"
  expect app.finish("start disk") == "stop disk"
}

test "a start cancels the stops that are waiting, and follows one that's outstanding" {
  var app = Driver.new(shop())
  app.run(["web"])
  expect app.stop("disk") == "stop web"
  expect app.start("web") == "cancel stop disk, cancel stop db"
  expect app.settle() == ["start web"]
}

test "a stop and a start that arrive during one action leave nothing to do" {
  var app = Driver.new(shop())
  expect app.start("disk") == "start disk"
  expect app.stop("disk") == ""
  expect app.start("disk") == "cancel stop disk"
  expect app.settle() == []
}

test "a repeated report isn't taken for that of a later action" {
  var manager = Manager.new(shop())
  first = manager.start("disk").actions[0]
  _ = manager.report(first, :succeeded)
  _ = manager.report(manager.stop("disk").actions[0], :succeeded)
  _ = manager.start("disk")
  expect manager.report(first, :succeeded) fails NotOutstanding { .. }
  expect manager.state("disk") == :starting
}
