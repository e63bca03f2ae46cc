// Follows README.md's steps for taking over, and watches what's really up.

import ondemand { Change, Component, Manager, Update }
import random { Rng }
import ./blueprint { Blueprint }
import ./worlds { random_mortals, random_request }

// What's really up needn't be what the Manager has been told.
type Machine { blueprint: Blueprint, manager: Manager, up: Set<Text> }

fn Machine.new(components: [Component], survivors: [Text]) -> Machine {
  Machine {
    blueprint: Blueprint { components },
    manager: Manager.new(components),
    up: Set.of(survivors),
  }
}

fn Machine.start(edit self, name: Text) {
  expect not @up.has(name)
  for other in @up {
    expect not @blueprint.are_rivals(name, other)
    expect not @blueprint.declared(other).requires.has(name)
  }

  expect @blueprint.declared(name).requires.all(other => @up.has(other))
  @up.add(name)
}

fn Machine.stop(edit self, name: Text) {
  expect @up.swap_remove(name)
  expect not @up.any(other => @blueprint.declared(other).requires.has(name))
}

fn Machine.carry_out(edit self, update: Update) {
  var to_do = copy update.actions
  while to_do.pop() is some(action) {
    match action.operation {
      :start => @start(action.component)
      :stop => @stop(action.component)
    }

    to_do.extend(@manager.report(action, :succeeded).actions)
  }
}

// These are README.md's steps, so the two have to change together.
fn Machine.take_over(edit self) {
  stranded = @up.keys().filter(name => not @up.has_all(@blueprint.under(name)))
  for name in stranded { @stop_with_dependents(name) }
  @carry_out(@manager.adopt_all(@up.keys()))
  @carry_out(@manager.request(stranded.map(name => Change.start(name))))
}

fn Machine.stop_with_dependents(edit self, name: Text) {
  if not @up.has(name) { return }
  for user in @up.keys() {
    if @blueprint.declared(user).requires.has(name) { @stop_with_dependents(user) }
  }

  @stop(name)
}

// Returns what's up afterward.
fn after_taking_over(components: [Component], survivors: [Text]) -> List<Text> {
  var machine = Machine.new(components, survivors)
  machine.take_over()
  for each in components {
    expect not machine.up.has(each.name) or each.requires.all(name => machine.up.has(name))
    expect machine.manager.state(each.name)
      == if machine.up.has(each.name) { :running } else { :stopped }
  }

  machine.up.keys().sorted()
}

test "taking over doesn't start a want that conflicts with a survivor" {
  components = [
    Component { name: "backup" },
    Component { name: "web", wants: ["backup"] },
    Component { name: "upgrade", conflicts: ["backup"] },
  ]

  expect after_taking_over(components, ["web", "upgrade"]) == ["upgrade", "web"]
}

test "taking over doesn't start a survivor that a want requires" {
  components = [
    Component { name: "web", wants: ["backup"] },
    Component { name: "backup", requires: ["disk"] },
    Component { name: "disk" },
  ]

  expect after_taking_over(components, ["web", "disk"]) == ["backup", "disk", "web"]
}

test "a survivor doesn't keep a run that lost its requirement" {
  components = [
    Component { name: "db" },
    Component { name: "api", requires: ["db"] },
    Component { name: "web", requires: ["api"] },
    Component { name: "mon", wants: ["api"] },
  ]

  expect after_taking_over(components, ["api", "web", "mon"]) == ["api", "db", "mon", "web"]
}

// Returns what an earlier run of the program left running, in any order.
fn left_running(edit rng: Rng, components: [Component]) -> List<Text> {
  var earlier = Machine.new(components, [])
  for _ in 0..6 {
    update = earlier.manager.request(random_request(edit rng, components.size)) catch _ { continue }
    earlier.carry_out(update)
  }

  var names = earlier.up.keys()
  rng.shuffle(edit names)
  names
}

test "whatever lived on is taken over, and neither it nor a rival of it is started" {
  for seed in 0..1000 {
    var rng = random.new(u64(seed))
    components = random_mortals(edit rng)
    survivors = left_running(edit rng, components)
    up = after_taking_over(components, survivors)
    expect survivors.all(name => up.has(name))
  }
}

test "whichever components didn't live on, none is started under a survivor" {
  for seed in 0..1000 {
    var rng = random.new(u64(seed))
    components = random_mortals(edit rng)
    survivors = left_running(edit rng, components).filter(_ => rng.below(3) != 0)
    up = after_taking_over(components, survivors)
    expect survivors.all(name => up.has(name))
  }
}
