// Checks that passing over wants takes about as long as bringing them up, so that many calls take
// quadratic time and not cubic.

import ondemand { Change, Component, Manager }
import ./support { chain_of, drain, numbered, timed }

const count = 1_000

// One call on this many does as much needless work, if it does any, as `count` calls on `count`.
const one_call_count = 30_000

// Going through the chain again for each plugin takes hundreds of times as long as shedding none.
const allowed_ratio = 30

data Wrong { what: Text }

type Shape = chain | fan

// Returns helpers of which the last needs all the others, and they all need c0.
fn helpers(shape: Shape, size: Size) -> List<Component> {
  match shape {
    :chain => chain_of(size)
    :fan => List.filled_by(size, n => {
      requires: List<Text> = if n == size - 1 {
        numbered("c", n)
      } else if n == 0 {
        []
      } else {
        ["c0"]
      }

      Component { name: "c{n}", requires }
    })
  }
}

// Apps require a host, which wants plugins that all require one chain of helpers.
fn application() -> List<Component> {
  chain_of(count)
    + numbered("plugin", count).map(name => Component { name, requires: ["c{count - 1}"] })
    + [Component { name: "host", wants: numbered("plugin", count) }]
    + numbered("app", count).map(name => Component { name, requires: ["host"] })
    + [Component { name: "offline", conflicts: ["c0"] }]
}

fn check_settled(manager: Manager, names: [Text], state: ondemand.State) {
  for name in names {
    if manager.state(name) != state or manager.job(name) is not none {
      fail Wrong { what: "{name} isn't {state.name}, or has a job" }
    }
  }
}

fn check_only_apps_run(manager: Manager) {
  check_settled(manager, numbered("app", count) + ["host"], :running)
  check_settled(manager, numbered("c", count) + numbered("plugin", count), :stopped)
}

fn start_each_app(edit manager: Manager, shed_count: Int) {
  for name in numbered("app", count) {
    update = manager.start(name)
    if update.shed.size != shed_count { fail Wrong { what: "{name} shed {update.shed.size}" } }
    drain(edit manager, update)
  }
}

fn nothing_is_shed() {
  var manager = Manager.new(application())
  start_each_app(edit manager, shed_count: 0)
}

fn starts_shed() {
  var manager = Manager.new(application())
  drain(edit manager, manager.start("offline"))
  start_each_app(edit manager, shed_count: count)
  check_only_apps_run(manager)
}

fn failed_stops_pass_over() {
  var manager = Manager.new(application())
  drain(edit manager, manager.request(numbered("app", count).map(name => Change.start(name))))
  drain(edit manager, manager.stop("c0"))
  drain(
    edit manager,
    manager.request(numbered("app", count).map(name => Change.stop(name))),
    :failed,
  )
  check_only_apps_run(manager)
}

// The reasons for which a want that could run at another time is shed.
type Obstacle =
  | rival_of_base
  | rival_of_each_plugin
  | rival_of_other_requirement
  | rival_wanted_midway
  | base_is_told_to_stop
  | base_is_dead

// One request sheds plugins that share their requirements.
fn one_call_sheds(shape: Shape, obstacle: Obstacle) {
  plugins = numbered("plugin", one_call_count)
  top = "c{one_call_count - 1}"
  conflicts: List<Text> = match obstacle {
    :rival_of_base | :rival_wanted_midway => ["c0"]
    :rival_of_each_plugin => plugins
    :rival_of_other_requirement => ["other"]
    :base_is_told_to_stop | :base_is_dead => []
  }

  // The first plugins are shed for the host's own sake, while the helpers are still free to run.
  host = Component {
    name: "host",
    wants: plugins[..9] + ["rival"] + plugins[9..],
    conflicts: plugins[..9],
  }

  var manager = Manager.new(
    helpers(shape, one_call_count)
      + plugins.map(name => Component { name, requires: [top, "other"] })
      + [host, Component { name: "other" }, Component { name: "rival", conflicts }]
      + [Component { name: "user", requires: ["c0"] }]
  )

  if obstacle != :rival_wanted_midway { drain(edit manager, manager.start("rival")) }
  if obstacle == :base_is_dead {
    drain(edit manager, manager.start("user"))
    drain(edit manager, manager.report_death("c0"), :failed)
  }

  var changes: List<Change> = [:start("host")]
  if obstacle == :base_is_told_to_stop { changes.push(:stop("c0")) }
  if manager.request(changes).shed != plugins { fail Wrong { what: "the wrong wants were shed" } }
}

fn check_time<E>(name: Str, limit: Duration, work: fn() fails E) fails E | Wrong {
  if timed(name, work) > limit { fail Wrong { what: "{name} took over {limit.ms()} ms" } }
}

fn main() {
  limit = timed("nothing is shed", () => nothing_is_shed()) * allowed_ratio
  check_time("starts shed the plugins", limit, () => starts_shed())
  check_time("failed stops pass over them", limit, () => failed_stops_pass_over())
  for shape in Shape.all {
    for obstacle in Obstacle.all {
      check_time("{shape.name}, {obstacle.name}", limit, () => one_call_sheds(shape, obstacle))
    }
  }
}
