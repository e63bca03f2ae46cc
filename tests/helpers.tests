import ondemand { Component }
import ./driver { Driver, shop }

test "a helper stops after the last component that needs it" {
  var app = Driver.new(shop())
  app.run(["web", "api"])
  expect app.stop("web") == "stop web"
  expect app.settle() == []
  expect app.stop("api") == "stop api"
  expect app.settle() == ["stop db", "stop disk"]
}

test "a component that was asked for by name stays, even if it began as a helper" {
  var app = Driver.new(shop())
  app.run(["web", "db"])
  expect app.stop("web") == "stop web"
  expect app.settle() == []
}

test "a helper that hasn't begun to start never does" {
  var app = Driver.new(shop())
  expect app.start("web") == "start disk"
  expect app.stop("web") == "cancel start db, cancel start web"
  expect app.settle() == ["stop disk"]
}

test "a helper passes to a new user without stopping" {
  var app = Driver.new(shop())
  app.run(["web"])
  expect app.stop("web") == "stop web"
  expect app.start("api") == "start api, cancel stop disk, cancel stop db"
  expect app.settle() == []
}

fn editor() -> List<Component> {
  [
    Component { name: "editor", wants: ["log", "spelling"] },
    Component { name: "spelling", wants: ["grammar"] },
    Component { name: "grammar", requires: ["spelling"] },
    Component { name: "log" },
    Component { name: "viewer", wants: ["log", "preview"], conflicts: ["editor"] },
    Component { name: "preview", conflicts: ["spelling"] },
  ]
}

test "wanted helpers outlast their wanter, and a cycle doesn't keep itself running" {
  var app = Driver.new(editor())
  app.run(["editor"])
  expect app.stop("editor") == "stop editor, stop grammar"
  expect app.finish("stop grammar") == ""
  expect app.finish("stop editor") == "stop spelling, stop log"
}

test "restarted helpers that only need each other all count as named, in any order" {
  (first, second) = each(("spelling", "grammar"), ("grammar", "spelling"))
  var app = Driver.new(editor())
  app.run(["editor"])
  _ = app.request([:restart(first), :stop("editor"), :restart(second)])
  _ = app.settle()
  expect app.stop("grammar") == "stop grammar"
  expect app.settle() == [] and app.manager.state("spelling") == :running
}

test "a want isn't shed for a helper that the same request makes unneeded" {
  var app = Driver.new(editor())
  app.run(["editor"])
  expect app.start("viewer") == "stop editor, stop grammar"
  expect app.settle() == ["start viewer, stop spelling", "start preview"]
  expect app.manager.state("log") == :running
}

fn audio(phone_wants: [Text]) -> List<Component> {
  [
    Component { name: "radio", requires: ["speaker"] },
    Component { name: "phone", wants: phone_wants },
    Component { name: "ringer", wants: ["speaker"] },
    Component { name: "speaker" },
    Component { name: "headset", conflicts: ["speaker"] },
  ]
}

test "a helper that passes to a new wanter doesn't give way to that one's earlier want" {
  var app = Driver.new(audio(["headset", "speaker"]))
  app.run(["radio"])
  expect app.request([:stop("radio"), :start("phone")]) == "stop radio, start phone, shed headset"
  expect app.settle() == []
}

test "a helper that only a new want would want is unneeded, so a nearer want takes its place" {
  var app = Driver.new(audio(["headset", "ringer"]))
  app.run(["radio"])
  expect app.request([:stop("radio"), :start("phone")])
    == "stop radio, start phone, start ringer, shed speaker"
  expect app.settle() == ["stop speaker", "start headset"]
}

// web and log are running, and audit has been shed.
fn running_without_audit(audit_wants: [Text]) -> Driver {
  var app = Driver.new([
    Component { name: "web", wants: ["log"] },
    Component { name: "log", wants: ["audit"] },
    Component { name: "audit", wants: audit_wants, conflicts: ["log"] },
  ])

  expect app.start("web") == "start web, start log, shed audit"
  expect app.settle() == []
  app
}

test "a wanter stops first unless it's on a cycle, even one that's partly stopped" {
  var on_cycle = running_without_audit(["web"]), off_cycle = running_without_audit([])
  expect on_cycle.stop("web") == "stop web, stop log"
  expect off_cycle.stop("web") == "stop web" and off_cycle.finish("stop web") == "stop log"
}
