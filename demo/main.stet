// Runs a small shop on pretend time. Requests arrive while earlier ones are still being carried
// out, and the cache fails to start.

import ondemand { Action, Change, Component, Manager, Outcome, Update }

fn shop() -> List<Component> {
  [
    Component { name: "db" },
    Component { name: "cache" },
    Component { name: "web", requires: ["db"], wants: ["cache", "backup"] },
    Component { name: "backup", conflicts: ["web"] },
    Component { name: "upgrade", requires: ["db"], conflicts: ["web"] },
  ]
}

// Each request, and the second at which it arrives.
fn requests() -> List<(Int, List<Change>)> {
  [
    (0, [:start("web")]),
    (1, [:start("web"), :start("upgrade")]),
    (5, [:restart("db")]),
    (8, [:start("upgrade")]),
    (15, [:stop("upgrade")]),
  ]
}

const seconds_per_action = 2

data Work { action: Action, ends_at: Int }

// A real program would start or stop something here, and report when that's done.
fn begin(edit work: Deque<Work>, update: Update, now: Int) {
  for name in update.shed { log(now, "  leaving out {name}") }
  for each in update.canceled {
    log(now, "  no longer going to {each.job.name} {each.component}")
  }

  for action in update.actions {
    log(now, "  {action}")
    work.push_back(Work { action, ends_at: now + seconds_per_action })
  }
}

fn describe(change: Change) -> Text {
  match change {
    :start(name) => "start {name}"
    :stop(name) => "stop {name}"
    :restart(name) => "restart {name}"
  }
}

fn log(now: Int, text: Str) { Console.print("{now.zero_pad(2)}s {text}") }

fn main() {
  var manager = Manager.new(shop()), work = Deque<Work>()
  for now in 0..20 {
    while work.first()?.ends_at == now and work.pop_front() is some(done) {
      outcome: Outcome = if done.action.component == "cache" { :failed } else { :succeeded }
      log(now, "{done.action} {outcome.name}")
      begin(edit work, manager.report(done.action, outcome), now)
    }

    for (arrives_at, changes) in requests() {
      if arrives_at != now { continue }
      log(now, "request: {changes.map(describe).join(", ")}")
      update = manager.request(changes) catch refusal {
        log(now, "  refused, since {refusal}")
        continue
      }

      begin(edit work, update, now)
    }
  }
}
