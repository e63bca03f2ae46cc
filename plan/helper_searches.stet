// Searches that tell which helpers are still in use. None of these changes a goal.

part of plan

// Of these helpers and their own helpers, returns those that no requested component leads to.
// Helpers can want each other in a cycle, so counting their users wouldn't do.
fn Plan.unused_helpers(self, nodes: [Node], helpers: [Id]) -> Set<Id> {
  proved require is_two_way(nodes) and @intents.size == nodes.size
  proved require every id in helpers { id < nodes.size and @goals()[id].is_helper }
  proved require is_only_doubtful(nodes, @goals(), helpers)
  claim is_unneeded(nodes, @goals(), result.keys())
    and has_all_unneeded(nodes, @goals(), result.keys())

  in_doubt = @with_helpers(nodes, helpers)
  used_outside = @used_from_outside(nodes, in_doubt)
  used = @with_helpers(nodes, used_outside)
  unused = in_doubt.difference(used)

  proof rest_is_unneeded(nodes, @goals(), in_doubt, used, unused)
  proof unneeded_are_in_doubt(nodes, @goals(), helpers, in_doubt.keys())
  proof unneeded_are_unused(
    nodes,
    @goals(),
    in_doubt.keys(),
    used_outside,
    used.keys(),
    unused.keys(),
  )
  unused
}

fn Plan.used_from_outside(self, nodes: [Node], group: Set<Id>) -> List<Id> {
  proved require is_two_way(nodes) and every id in group { id < nodes.size }
  claim every id in result {
    group.has(id) and is_used_from_outside(nodes, @goals(), id, group.keys())
  }

  claim every id in group.keys() {
    result.has(id) or not is_used_from_outside(nodes, @goals(), id, group.keys())
  }

  group.keys().filter(id => @has_user_outside(nodes, id, group))
}

fn Plan.has_user_outside(self, nodes: [Node], id: Id, group: Set<Id>) -> Bool {
  proved require is_two_way(nodes) and id < nodes.size
  claim result == is_used_from_outside(nodes, @goals(), id, group.keys())

  nodes[id].required_by.any(user => @is_up(user) and not group.has(user))
    or (not @is_held(id) and nodes[id].wanted_by.any(user => @is_up(user) and not group.has(user)))
}

// Of these helpers, returns those that none of the others leads to, except around a cycle.
fn Plan.topmost(self, nodes: [Node], helpers: [Id]) -> List<Id> {
  proved require is_two_way(nodes) and @intents.size == nodes.size
  proved require every id in helpers { is_up(@goals(), id) }
  claim every id in result { helpers.has(id) }
  claim leads_to_all(nodes, @goals(), result, helpers)

  // A pass in each direction leaves just one from each cycle at the top. Whatever leads to that one
  // is on the same cycle.
  once = @without_helpers_of_earlier(nodes, helpers)
  leaders = @without_helpers_of_earlier(nodes, once.reversed())
  cycles = graph.reachable(leaders, id => {
    @up_among(nodes[id].required_by + if @is_held(id) { [] } else { nodes[id].wanted_by })
  })

  helpers.filter(id => cycles.has(id))
}

// Leaves out each component that an earlier one leads to, through helpers.
fn Plan.without_helpers_of_earlier(self, nodes: [Node], ids: [Id]) -> List<Id> {
  proved require stay_inside(nodes) and @intents.size == nodes.size
  proved require every id in ids { is_up(@goals(), id) }
  claim every id in result { ids.has(id) }
  claim leads_to_all(nodes, @goals(), result, ids)

  var leaders = List<Id>(), reached = Set<Id>()
  for id in ids {
    invariant leads_to_all(nodes, @goals(), leaders, reached.keys())

    if reached.has(id) { continue }
    leaders.push(id)
    found = @with_missing_helpers(nodes, id, reached)
    prove every group: [Id] {
      if is_unneeded(nodes, @goals(), group) and not group.has(id) {
        every each in found { not group.has(each) }
      }
    } by {
      helpers_are_needed(nodes, @goals(), found.keys(), [id], group)
    }

    reached.add_all(found)
  }

  leaders
}

// Returns these components, their helpers, the helpers of those, and so on.
fn Plan.with_helpers(self, nodes: [Node], ids: [Id]) -> Set<Id> {
  proved require stay_inside(nodes)
    and @intents.size == nodes.size
    and every id in ids { id < nodes.size }
  claim every id in ids { result.has(id) }
  claim every id in result { id < nodes.size }
  claim are_helpers_of(nodes, @goals(), result.keys(), ids)
  claim every id in result.keys() {
    every other, goal in @goals() {
      if goal.is_helper and is_user(nodes, @goals(), id, other) { result.has(other) }
    }
  }

  graph.reachable(ids, id => @helpers_of(nodes[id]))
}

// The same for one component, leaving out the helpers that are already included.
fn Plan.with_missing_helpers(self, nodes: [Node], root: Id, included: Set<Id>) -> Set<Id> {
  proved require stay_inside(nodes) and @intents.size == nodes.size and root < nodes.size
  claim result.has(root)
  claim are_helpers_of(nodes, @goals(), result.keys(), [root])

  graph.reachable([root], id => @missing_helpers_of(nodes[id], included))
}

fn Plan.helpers_of_all(self, nodes: [Node], ids: [Id]) -> List<Id> {
  proved require stay_inside(nodes)
    and @intents.size == nodes.size
    and every id in ids { id < nodes.size }
  claim every id in result { id < nodes.size and @goals()[id].is_helper }
  claim every id in ids {
    every other, goal in @goals() {
      if goal.is_helper and is_user(nodes, @goals(), id, other) { result.has(other) }
    }
  }

  ids.flat_map(id => @helpers_of(nodes[id]))
}

fn Plan.missing_helpers_of(self, node: Node, included: Set<Id>) -> List<Id> {
  claim every id in result {
    id < @goals().size and @goals()[id].is_helper and keeps_up(node, @goals(), id)
  }

  missing_from(included, @helpers_of(node))
}

fn Plan.helpers_of(self, node: Node) -> List<Id> {
  claim every id in result {
    id < @goals().size and @goals()[id].is_helper and keeps_up(node, @goals(), id)
  }

  claim every id, goal in @goals() {
    if goal.is_helper and keeps_up(node, @goals(), id) { result.has(id) }
  }

  node.requires.filter(id => @intents.get(id)?.goal is some(:helper | :held))
    + node.wants.filter(id => @intents.get(id)?.goal == :helper)
}
