import ondemand { Component }
import ./driver { Driver }

fn player() -> List<Component> {
  [
    Component { name: "player", wants: ["lyrics", "speaker", "headset"] },
    Component { name: "lyrics", requires: ["network"], wants: ["fonts"] },
    Component { name: "network" },
    Component { name: "fonts" },
    Component { name: "speaker" },
    Component { name: "headset", requires: ["radio"], conflicts: ["speaker"] },
    Component { name: "radio" },
    Component { name: "offline", conflicts: ["network"] },
  ]
}

test "wants start alongside, and of two that conflict the later is shed with what it requires" {
  var app = Driver.new(player())
  expect app.start("player")
    == "start player, start network, start fonts, start speaker, shed headset"
  expect app.settle() == ["start lyrics"]
}

test "a want gives way to a required job of the same request" {
  var app = Driver.new(player())
  expect app.request([:start("player"), :start("headset"), :stop("network")])
    == "start player, start radio, shed lyrics, shed speaker"
}

test "a want doesn't push out a component that's running or on its way" {
  for is_running in [false, true] {
    var app = Driver.new(player())
    _ = app.start("offline")
    if is_running { _ = app.settle() }
    expect app.start("player") == "start player, start speaker, shed lyrics, shed headset"
    expect app.manager.job("offline") is none
  }
}

test "a wanted component can be pushed out, and its wanter carries on" {
  var app = Driver.new(player())
  app.run(["player"])
  expect app.start("headset") == "stop speaker, start radio"
  expect app.settle() == ["start headset"]
  expect app.manager.state("player") == :running
}

test "a shed want is tried again only when its wanter is started again" {
  var app = Driver.new(player())
  app.run(["offline", "player"])
  expect app.stop("offline") == "stop offline"
  expect app.settle() == []
  expect app.start("player") == "start network, start fonts, shed headset"
}

test "a want whose own requirements conflict is shed" {
  var app = Driver.new([
    Component { name: "a", wants: ["b", "a"] },
    Component { name: "b", requires: ["c"], conflicts: ["c"] },
    Component { name: "c" },
  ])

  expect app.start("a") == "start a, shed b"
}

test "the want of a requirement, however deep, wins over the want of a want" {
  var app = Driver.new([
    Component { name: "shop", requires: ["db"], wants: ["ads"] },
    Component { name: "db", requires: ["disk"] },
    Component { name: "disk", wants: ["backup"] },
    Component { name: "ads", wants: ["video"] },
    Component { name: "video", conflicts: ["backup"] },
    Component { name: "backup" },
  ])

  expect app.start("shop") == "start disk, start ads, start backup, shed video"
}

test "a later want undoes a stop that's still waiting, but not a restart" {
  var app = Driver.new(player())
  app.run(["lyrics"])
  expect app.stop("network") == "stop lyrics"
  _ = app.start("player")
  expect app.manager.state("network") == :running and app.manager.job("network") is none

  _ = app.restart("network")
  _ = app.start("player")
  expect app.manager.job("network") == :restart
}
