// Lemmas for the claims in plan.stet.

part of plan

proof fn keys_can_run_together(nodes: [Node], group: Set<Id>) {
  require every id in group {
    id < nodes.size and every other in nodes[id].requires { group.has(other) }
  }

  require every id in group {
    every other in nodes[id].conflicts { not group.has(other) }
  }

  claim can_run_together(nodes, group.keys())
}

proof fn has_all_required(nodes: [Node], order: [Id], roots: [Id], group: [Id]) {
  require is_required_by(nodes, order, roots)
  require can_run_together(nodes, group), every id in roots { group.has(id) }
  claim every at in 0..order.size { group.has(order[at]) }
}

proof fn has_no_dependents(nodes: [Node], order: [Id], roots: [Id], group: [Id]) {
  require is_two_way(nodes), depends_on(nodes, order, roots)
  require can_run_together(nodes, group), every id in roots { not group.has(id) }
  claim every at in 0..order.size { not group.has(order[at]) }
}

proof fn requirements_are_up(nodes: [Node], goals: [Goal], order: [Id], roots: [Id]) {
  require is_required_by(nodes, order, roots)
  require has_requirements(nodes, goals), every id in roots { is_up(goals, id) }
  claim every at in 0..order.size { is_up(goals, order[at]) }
}

proof fn dependents_left(nodes: [Node], before: [Goal], after: [Goal], leaving: [Id]) {
  require is_two_way(nodes), has_requirements(nodes, before), after.size == before.size
  require every id, goal in before {
    after[id] == if leaving.has(id) { :stopped } else { goal }
  }

  require every id in leaving {
    id < nodes.size
      and every user in nodes[id].required_by { leaving.has(user) or not is_up(before, user) }
  }

  claim has_requirements(nodes, after)
}

proof fn unneeded_left(nodes: [Node], before: [Goal], after: [Goal], unused: [Id]) {
  require has_requirements(nodes, before),
    is_unneeded(nodes, before, unused),
    after.size == before.size
  require every id, goal in before {
    after[id] == if unused.has(id) { :unneeded } else { goal }
  }

  claim has_requirements(nodes, after)
}

proof fn still_no_rivals(nodes: [Node], before: [Goal], after: [Goal], group: [Id]) {
  require is_two_way(nodes), has_no_rivals(nodes, before)
  require every id in 0..nodes.size {
    if is_up(after, id) { is_up(before, id) or group.has(id) }
  }

  require every id in group {
    id < nodes.size and every other in nodes[id].conflicts { not is_up(after, other) }
  }

  claim has_no_rivals(nodes, after)
}

proof fn group_joined(nodes: [Node], before: [Goal], after: [Goal], group: Set<Id>) {
  require is_two_way(nodes), is_sound(nodes, before), after.size == before.size
  require every id, goal in before {
    after[id] == if group.has(id) and not goal.is_up { :helper } else { goal }
  }

  require every id in group.keys() {
    id < nodes.size
      and (every other in nodes[id].requires { is_up(before, other) or group.has(other) })
      and every other in nodes[id].conflicts { not is_up(before, other) and not group.has(other) }
  }

  claim is_sound(nodes, after)

  still_no_rivals(nodes, before, after, group.keys())
}

proof fn rest_is_unneeded(
  nodes: [Node],
  goals: [Goal],
  in_doubt: Set<Id>,
  used: Set<Id>,
  rest: Set<Id>,
) {
  require every id: Id { rest.has(id) == (in_doubt.has(id) and not used.has(id)) }
  require every id in in_doubt.keys() { id < goals.size and goals[id] == :helper }
  require every id in in_doubt.keys() {
    used.has(id) or not is_used_from_outside(nodes, goals, id, in_doubt.keys())
  }

  require every id in in_doubt.keys() {
    every user in used.keys() {
      if is_user(nodes, user, id) { used.has(id) }
    }
  }

  claim is_unneeded(nodes, goals, rest.keys())
}
