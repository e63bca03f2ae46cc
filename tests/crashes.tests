// Follows README.md when a component crashes, whatever the Manager is waiting for at the time.

import ./driver { Driver, shop }

// The crash is heard of first, and then how any outstanding action ended, which is that the start
// worked or that the stop found nothing to stop. These are README.md's steps, so the two have to
// change together.
fn crash(edit app: Driver, name: Str) -> Text {
  app.kill(name) catch _ {
    if app.manager.state(name) == :starting {
      app.finish("start {name}")
    } else {
      app.botch("stop {name}")
    }
  }
}

test "nothing is started on a component that crashed during its start" {
  var app = Driver.new(shop())
  app.run(["disk"])
  expect app.start("web") == "start db"
  expect crash(edit app, "db") == "cancel start web" and app.status("db") == "stopped"
}

test "a component that crashed during its stop has stopped" {
  var app = Driver.new(shop())
  app.run(["db"])
  expect app.stop("db") == "stop db"
  expect crash(edit app, "db") == "stop disk" and app.status("db") == "stopped"
}
