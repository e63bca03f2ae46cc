// Follows README.md when a component crashes, whatever the Manager is waiting for at the time.

import ondemand { NotRunning }
import random
import ./driver { Driver, shop }
import ./worlds { random_mortals, random_request }

// These are README.md's steps, so the two have to change together.
fn crash(edit app: Driver, name: Str) -> Text {
  app.kill(name) catch NotRunning(refusal) {
    if refusal.state == :starting { app.botch("start {name}") } else { app.finish("stop {name}") }
  }
}

test "nothing is started on a component that crashed during its start" {
  var app = Driver.new(shop())
  app.run(["disk"])
  expect app.start("web") == "start db"
  expect crash(edit app, "db") == "cancel start web" and app.status("db") == "stopped"
}

test "a component that crashed during its stop has stopped" {
  var app = Driver.new(shop())
  app.run(["db"])
  expect app.stop("db") == "stop db"
  expect crash(edit app, "db") == "stop disk" and app.status("db") == "stopped"
}

test "whenever a component crashes, it no longer counts as running, and nothing starts on it" {
  for seed in 0..500 {
    var rng = random.new(u64(seed))
    components = random_mortals(edit rng)
    var app = Driver.new(components)
    for _ in 0..30 {
      name = components[rng.below(components.size)].name
      if rng.below(2) == 0 and app.manager.state(name) is :starting | :running | :stopping {
        earlier = app.outstanding
        _ = crash(edit app, name)
        expect app.manager.state(name) != :running
        for user in components.filter(each => each.requires.has(name)) {
          expect app.outstanding.all(action => {
            action.component != user.name or action.operation == :stop or earlier.has(action)
          })
        }
      } else if rng.choice(app.outstanding) is some(action) {
        _ = app.finish("{action}")
      } else {
        _ = app.request(random_request(edit rng, components.size)) catch _ { continue }
      }
    }
  }
}
