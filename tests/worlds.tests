// Makes up small, tangled applications, and requests for them.

import ondemand { Action, Change, Component, Outcome }
import random { Rng }

// Requirements only point at earlier components, since a cycle of them can't be declared. The
// declarations are shuffled afterward.
pub fn random_components(edit rng: Rng) -> List<Component> {
  count = 2 + rng.below(8)
  var components = List<Component>()
  for id in 0..count {
    components.push(Component {
      name: "c{id}",
      requires: some_names(edit rng, id, 3),
      wants: some_names(edit rng, count, 3),
      conflicts: some_names(edit rng, count, 2).filter(name => name != "c{id}"),
    })
  }

  rng.shuffle(edit components)
  components
}

// The same with up to two retries each. There are fewer conflicts, so that more runs at once.
pub fn random_mortals(edit rng: Rng) -> List<Component> {
  var components = random_components(edit rng)
  for edit each in components {
    each.retries = rng.below(3)
    if rng.below(2) == 0 { each.conflicts.clear() }
  }

  components
}

fn some_names(edit rng: Rng, among: Int, fewer_than: Int) -> List<Text> {
  if among == 0 { return [] }
  count = rng.below(fewer_than)
  List.filled_by(count, _ => "c{rng.below(among)}")
}

pub fn random_request(edit rng: Rng, component_count: Int) -> List<Change> {
  size = if rng.below(4) == 0 { 2 + rng.below(2) } else { 1 }
  List.filled_by(size, _ => {
    name = "c{rng.below(component_count)}"
    match rng.below(4) {
      0 => Change.stop(name)
      1 => Change.restart(name)
      else => Change.start(name)
    }
  })
}

// One change of any kind, along with restarts of many of the components that are in use.
pub fn random_sweep(edit rng: Rng, component_count: Int, in_use: [Text]) -> List<Change> {
  var changes = random_request(edit rng, component_count)
  changes.truncate(1)
  for name in in_use {
    if rng.below(2) == 0 { changes.push(:restart(name)) }
  }

  rng.shuffle(edit changes)
  changes
}

// Names to adopt in one call, which may be none. Most are stopped, and some are repeated.
pub fn random_batch(edit rng: Rng, components: [Component], stopped: [Text]) -> List<Text> {
  var names = stopped.filter(_ => rng.below(2) == 0)
  if rng.below(4) == 0 { names.push(components[rng.below(components.size)].name) }
  rng.shuffle(edit names)
  names
}

pub fn random_outcome(edit rng: Rng) -> Outcome {
  if rng.below(5) == 0 { :failed } else { :succeeded }
}

// Half of the stops fail, so that a dead component is often left with something running on it.
pub fn stubborn_outcome(edit rng: Rng, action: Action) -> Outcome {
  if action.operation == :stop and rng.below(2) == 0 { :failed } else { random_outcome(edit rng) }
}
