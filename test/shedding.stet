// Checks that passing over wants takes about as long as bringing them up, so that many calls take
// quadratic time and not cubic.

import ondemand { Change, Component, Manager, Outcome, Update }

const count = 1_000

// Going through the chain again for each plugin takes hundreds of times as long as shedding none.
const allowed_ratio = 30

data Wrong { what: Text }

fn drain(edit manager: Manager, update: Update, outcome: Outcome = :succeeded) {
  var outstanding = copy update.actions
  while outstanding.pop() is some(action) {
    outstanding.extend(manager.report(action, outcome).actions)
  }
}

fn numbered(prefix: Str) -> List<Text> { List.filled_by(count, n => "{prefix}{n}") }

// Apps require a host, which wants plugins that all require one chain of helpers.
fn application() -> List<Component> {
  chain = List.filled_by(count, n => {
    Component { name: "c{n}", requires: if n == 0 { [] } else { ["c{n - 1}"] } }
  })

  chain
    + numbered("plugin").map(name => Component { name, requires: ["c{count - 1}"] })
    + [Component { name: "host", wants: numbered("plugin") }]
    + numbered("app").map(name => Component { name, requires: ["host"] })
    + [Component { name: "offline", conflicts: ["c0"] }]
}

fn check_settled(manager: Manager, names: [Text], state: ondemand.State) {
  for name in names {
    if manager.state(name) != state or manager.job(name) is not none {
      fail Wrong { what: "{name} isn't {state.name}, or has a job" }
    }
  }
}

fn check_only_apps_run(manager: Manager) {
  check_settled(manager, numbered("app") + ["host"], :running)
  check_settled(manager, numbered("c") + numbered("plugin"), :stopped)
}

fn start_each_app(edit manager: Manager, shed_count: Int) {
  for name in numbered("app") {
    update = manager.start(name)
    if update.shed.size != shed_count { fail Wrong { what: "{name} shed {update.shed.size}" } }
    drain(edit manager, update)
  }
}

fn nothing_is_shed() {
  var manager = Manager.new(application())
  start_each_app(edit manager, shed_count: 0)
}

fn starts_shed() {
  var manager = Manager.new(application())
  drain(edit manager, manager.start("offline"))
  start_each_app(edit manager, shed_count: count)
  check_only_apps_run(manager)
}

fn failed_stops_pass_over() {
  var manager = Manager.new(application())
  drain(edit manager, manager.request(numbered("app").map(name => Change.start(name))))
  drain(edit manager, manager.stop("c0"))
  drain(edit manager, manager.request(numbered("app").map(name => Change.stop(name))), :failed)
  check_only_apps_run(manager)
}

fn time_of<E>(work: fn() fails E) -> Duration fails E {
  began = Clock.monotonic()
  work()
  Clock.monotonic() - began
}

fn check_time(name: Str, taken: Duration, limit: Duration) {
  Console.print("{name}: {taken.ms()} ms")
  if taken > limit { fail Wrong { what: "{name} took over {limit.ms()} ms" } }
}

fn main() {
  limit = time_of(() => nothing_is_shed()) * allowed_ratio
  check_time("starts shed the plugins", time_of(() => starts_shed()), limit)
  check_time("failed stops pass over them", time_of(() => failed_stops_pass_over()), limit)
}
