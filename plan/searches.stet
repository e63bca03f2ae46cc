// Searches through requirements and conflicts. None of these changes a goal.

part of plan

fn with_requirements(nodes: [Node], ids: [Id]) -> Set<Id> {
  proved require stay_inside(nodes) and every id in ids { id < nodes.size }
  claim every id in ids { result.has(id) }
  claim every id in result {
    id < nodes.size and every other in nodes[id].requires { result.has(other) }
  }

  claim is_required_by(nodes, result.keys(), ids)

  graph.reachable(ids, id => nodes[id].requires)
}

// Returns a component, and those of its requirements that aren't included yet.
fn with_missing_requirements(nodes: [Node], root: Id, included: Set<Id>) -> Set<Id> {
  proved require stay_inside(nodes) and root < nodes.size
  claim result.has(root)
  claim every id in result { id < nodes.size }
  claim is_required_by(nodes, result.keys(), [root])
  claim every id in result.keys() {
    every other in nodes[id].requires { result.has(other) or included.has(other) }
  }

  found = graph.reachable([root], id => missing_from(included, nodes[id].requires))
  prove every id in found.keys() { id < nodes.size }
  found
}

fn Plan.with_dependents(self, nodes: [Node], ids: [Id]) -> Set<Id> {
  proved require stay_inside(nodes)
    and @intents.size == nodes.size
    and every id in ids { id < nodes.size }
  claim every id in ids { result.has(id) }
  claim every id in result { id < nodes.size }
  claim every id in result { ids.has(id) or is_up(@goals(), id) }
  claim depends_on(nodes, result.keys(), ids)
  claim every id in result.keys() {
    every user in nodes[id].required_by { result.has(user) or not is_up(@goals(), user) }
  }

  found = graph.reachable(ids, id => @up_among(nodes[id].required_by))
  prove every id in found.keys() { id < nodes.size }
  found
}

fn conflict_within(nodes: [Node], group: Set<Id>) -> (Id, Id)? {
  claim if result is some((first, second)) {
    first < nodes.size
      and group.has(first)
      and group.has(second)
      and nodes[first].conflicts.has(second)
  }

  claim if result is none {
    every id in group {
      id < nodes.size and every other in nodes[id].conflicts { not group.has(other) }
    }
  }

  for id in group {
    if nodes[id].conflicts.first_where(other => group.has(other)) is some(rival) {
      return (id, rival)
    }
  }

  none
}

fn Plan.rivals_up(self, nodes: [Node], group: Set<Id>) -> List<Id> {
  proved require is_two_way(nodes)
    and @intents.size == nodes.size
    and every id in group { id < nodes.size }
  claim every id in result {
    id < nodes.size
      and is_up(@goals(), id)
      and any other in group { nodes[other].conflicts.has(id) }
  }

  claim every id in group {
    every other in nodes[id].conflicts { result.has(other) or not is_up(@goals(), other) }
  }

  group.keys().flat_map(id => @up_among(nodes[id].conflicts))
}

fn Plan.up_among(self, ids: [Id]) -> List<Id> {
  claim every id in ids { result.has(id) or not is_up(@goals(), id) }
  claim every id in result { ids.has(id) and is_up(@goals(), id) }

  ids.filter(id => @is_up(id))
}

// Of a component that's mid-run, says whether a failed stop has left it on a dead one, with no stop
// to come. The dead one counts as stuck too.
fn Plan.is_stuck(self, states: States, id: Id) -> Bool {
  states.broken.has(id) and not @intents[id].is_stale
}

fn Plan.stuck_among(self, states: States, group: Set<Id>) -> List<Id> {
  if states.broken.is_empty() { [] } else { group.keys().filter(id => @is_stuck(states, id)) }
}

fn missing_from(included: Set<Id>, ids: [Id]) -> List<Id> {
  claim every id in ids { result.has(id) or included.has(id) }
  claim every id in result { ids.has(id) }

  ids.filter(id => not included.has(id))
}
