// No claim says when declarations are accepted, so this draws faulty ones and checks each answer.

import ondemand { Component, Manager }
import random { Rng }

// Any relation may point anywhere. Now and then a name is repeated or isn't declared, or a number
// of retries is negative.
fn careless_components(edit rng: Rng) -> List<Component> {
  count = 1 + rng.below(7)
  List.filled_by(count, id => Component {
    name: if rng.below(40) == 0 { "c0" } else { "c{id}" },
    requires: careless_names(edit rng, count, 3),
    wants: careless_names(edit rng, count, 3),
    conflicts: if rng.below(3) == 0 { careless_names(edit rng, count, 2) } else { [] },
    retries: if rng.below(40) == 0 { -1 } else { rng.below(3) },
  })
}

fn careless_names(edit rng: Rng, among: Int, fewer_than: Int) -> List<Text> {
  count = rng.below(fewer_than)
  List.filled_by(count, _ => if rng.below(60) == 0 { "unknown" } else { "c{rng.below(among)}" })
}

fn count_of(components: [Component], name: Str) -> Int {
  components.count(each => each.name == name)
}

fn related(component: Component) -> List<Text> {
  component.requires + component.wants + component.conflicts
}

// Each can be started after all that it requires, in some order.
fn has_an_order(components: [Component]) -> Bool {
  var started = Set<Text>()
  for _ in components {
    for each in components {
      if each.requires.all(name => started.has(name)) { started.add(each.name) }
    }
  }

  started.size == components.size
}

// Each requires the next, and the last requires the first.
fn is_cycle(components: [Component], names: [Text]) -> Bool {
  for at, name in names {
    next = names[(at + 1) % names.size]
    if not components.any(each => each.name == name and each.requires.has(next)) { return false }
  }

  not names.is_empty()
}

test "declarations are refused exactly if they're faulty, and the error names a real fault" {
  for seed in 0..3000 {
    var rng = random.new(u64(seed))
    components = careless_components(edit rng)
    _ = Manager.new(components) catch fault {
      expect match fault {
        :declared_twice(name) => count_of(components, name) > 1
        :undeclared(name) =>
          count_of(components, name) == 0 and components.any(each => related(each).has(name))
        :conflicts_with_itself(name) =>
          components.any(each => { each.name == name and each.conflicts.has(name) })
        :requirement_cycle(names) => is_cycle(components, names)
        :negative_retries(name) =>
          components.any(each => { each.name == name and each.retries < 0 })
      }

      continue
    }

    expect has_an_order(components)
    for each in components {
      expect count_of(components, each.name) == 1 and not each.conflicts.has(each.name)
      expect related(each).all(name => count_of(components, name) == 1) and each.retries >= 0
    }
  }
}
