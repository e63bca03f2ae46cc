import ondemand { Component, UnknownComponent }
import ./driver { Driver, shop }

fn shop_with_repair() -> List<Component> {
  shop() + [
    Component { name: "repair", requires: ["disk"], conflicts: ["db"] },
    Component { name: "impossible", requires: ["web", "repair"] },
  ]
}

test "a start waits until its rival, and all that require the rival, have stopped" {
  var app = Driver.new(shop_with_repair())
  app.run(["web"])
  expect app.start("repair") == "stop web"
  expect app.settle() == ["stop db", "start repair"]

  // Only repair declared the conflict, but it works both ways.
  expect app.start("web") == "stop repair"
  expect app.settle() == ["start db", "start web"]
}

test "a rival that's still starting has to finish and stop first" {
  var app = Driver.new(shop_with_repair())
  app.run(["disk"])
  expect app.start("web") == "start db"
  expect app.start("repair") == "cancel start web"
  expect app.settle() == ["stop db", "start repair"]
}

test "a request that needs two rivals is refused, and leaves the pending work alone" {
  var app = Driver.new(shop_with_repair())
  expect app.start("api") == "start disk"
  before = app.manager
  expect app.start("impossible") fails :conflict("repair", "db")
  expect app.request([:start("db"), :start("repair")]) fails :conflict("db", "repair")
  expect app.manager == before
  expect app.settle() == ["start db", "start api"]
}

test "a request can't stop what it needs" {
  var app = Driver.new(shop())
  expect app.request([:start("db"), :stop("db")]) fails :needed_and_stopped("db")
  expect app.request([:stop("disk"), :start("web")]) fails :needed_and_stopped("disk")
}

test "one unknown name refuses the whole request" {
  var app = Driver.new(shop())
  expect app.request([:start("web"), :stop("mail")]) fails UnknownComponent { name: "mail" }
  expect app.manager.job("web") is none
}

test "one request can start and stop" {
  var app = Driver.new(shop())
  app.run(["web"])
  expect app.request([]) == ""
  expect app.request([:start("api"), :stop("web")]) == "stop web, start api"
}
