// Watches for the harms that NOTES.md rules out, knowing only the declarations, the requests and
// the actions, as a user would.

import ondemand { Action, Change, Component, Manager, Outcome, Update }
import random
import ./worlds { random_components, random_outcome, random_request }

type Watcher {
  components: List<Component>,
  manager: Manager,
  running: Set<Text> = Set(),
  outstanding: List<Action> = [],
  // Those that were asked to be up, or wouldn't stop, and haven't been asked to stop since.
  asked_for: Set<Text> = Set(),
}

fn Watcher.new(components: [Component]) -> Watcher {
  Watcher { components, manager: Manager.new(components) }
}

fn Watcher.declared(self, name: Str) -> Component {
  @components.first_where(each => each.name == name) else panic("an undeclared name")
}

fn Watcher.is_busy(self, name: Str) -> Bool { @outstanding.any(action => action.component == name) }

fn Watcher.is_active(self, name: Str) -> Bool { @running.has(name) or @is_busy(name) }

// Returns the names and all that they lead to, through the given relation.
fn Watcher.closure(self, names: [Text], next: fn(Component) -> List<Text>) -> Set<Text> {
  var found = Set.of(names)
  for _ in @components {
    for name in found.keys() { found.extend(next(@declared(name))) }
  }

  found
}

fn Watcher.request(edit self, changes: [Change]) {
  stops = changes.filter_map(change => if change is :stop(name) { name } else { none })
  ups: List<Text> =
    changes.filter_map(change => if change is :start(name) | :restart(name) { name } else { none })
  needed = @closure(ups, each => each.requires)
  is_contradictory = needed.any(name => {
    stops.has(name) or @declared(name).conflicts.any(rival => needed.has(rival))
  })

  before = @manager
  update = @manager.request(changes) catch _ {
    expect is_contradictory and @manager == before
    return
  }

  expect not is_contradictory
  expect update.shed.all(name => not needed.has(name))
  @asked_for.retain(name => not stops.has(name))
  @asked_for.extend(ups)
  @accept(update)
}

fn Watcher.report(edit self, at: Int, outcome: Outcome) {
  action = @outstanding.remove(at)
  if (action.operation == :start) == (outcome == :succeeded) { @running.add(action.component) }
  if action.operation == :stop and outcome == :failed { @asked_for.add(action.component) }
  @accept(@manager.report(action, outcome))
}

fn Watcher.accept(edit self, update: Update) {
  for action in update.actions {
    expect not @is_busy(action.component)
    expect @running.swap_remove(action.component) == (action.operation == :stop)
    @outstanding.push(action)
  }

  for each in @components {
    if @is_active(each.name) {
      expect each.requires.all(name => @running.has(name))
      expect not each.conflicts.any(name => @is_active(name))
    }
  }

  if @outstanding.is_empty() {
    expect @components.all(each => @manager.job(each.name) is none)
    in_use = @closure(@asked_for.intersection(@running).keys(), each => {
      (each.requires + each.wants).filter(name => @running.has(name))
    })

    expect in_use == @running
  }
}

// Each component has at most three actions left: the outstanding one, a stop and a start.
fn Watcher.settle(edit self) {
  for _ in 0..3 * @components.size {
    if not @outstanding.is_empty() { @report(0, :succeeded) }
  }

  expect @outstanding.is_empty()
}

test "no harm is done, however requests overlap and whichever actions fail" {
  for seed in 0..1500 {
    var rng = random.new(u64(seed))
    var watcher = Watcher.new(random_components(edit rng))
    for _ in 0..60 {
      if watcher.outstanding.is_empty() or rng.below(3) == 0 {
        watcher.request(random_request(edit rng, watcher.components.size))
      } else {
        watcher.report(rng.below(watcher.outstanding.size), random_outcome(edit rng))
      }
    }

    watcher.settle()
  }
}

test "if nothing fails, what ends up running doesn't depend on how quickly actions finish" {
  for seed in 0..1000 {
    var rng = random.new(u64(seed))
    components = random_components(edit rng)
    var patient = Watcher.new(components), hasty = Watcher.new(components)
    for _ in 0..12 {
      changes = random_request(edit rng, components.size)
      patient.request(changes)
      patient.settle()
      hasty.request(changes)
      while not hasty.outstanding.is_empty() and rng.below(2) == 0 {
        hasty.report(rng.below(hasty.outstanding.size), :succeeded)
      }
    }

    hasty.settle()
    expect hasty.running == patient.running
  }
}

test "the work comes to an end even if every action fails" {
  for seed in 0..500 {
    var rng = random.new(u64(seed))
    var watcher = Watcher.new(random_components(edit rng))
    for round in 0..8 {
      watcher.request(random_request(edit rng, watcher.components.size))
      if round < 4 { watcher.settle() }
    }

    for _ in 0..3 * watcher.components.size {
      if not watcher.outstanding.is_empty() { watcher.report(0, :failed) }
    }

    expect watcher.outstanding.is_empty()
  }
}
