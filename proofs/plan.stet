// Lemmas for the claims in plan.stet and plan/.

part of plan

proof fn keys_can_run_together(nodes: [Node], group: Set<Id>) {
  require every id in group {
    id < nodes.size and every other in nodes[id].requires { group.has(other) }
  }

  require every id in group {
    every other in nodes[id].conflicts { not group.has(other) }
  }

  claim can_run_together(nodes, group.keys())
}

proof fn has_all_required(nodes: [Node], order: [Id], roots: [Id], group: [Id]) {
  require is_required_by(nodes, order, roots)
  require can_run_together(nodes, group), every id in roots { group.has(id) }
  claim every at in 0..order.size { group.has(order[at]) }
}

// The component could run, and the set is what a search of its requirements found.
proof fn found_what_it_runs_on(nodes: [Node], id: Id, required: Set<Id>) {
  require any group: [Id] { can_run_together(nodes, group) and group.has(id) }
  require required.has(id), is_required_by(nodes, required.keys(), [id])
  require every each in required {
    each < nodes.size and every other in nodes[each].requires { required.has(other) }
  }

  claim can_run_together(nodes, required.keys())
  claim every each: Id { required.has(each) == needs(nodes, id, each) }

  prove every group: [Id] {
    if can_run_together(nodes, group) and group.has(id) {
      every each in required { group.has(each) }
    }
  } by {
    has_all_required(nodes, required.keys(), [id], group)
  }

  keys_can_run_together(nodes, required)
}

pub proof fn order_is_no_matter(nodes: [Node], one: Targets, other: Targets) {
  require every id: Id {
    one.ups.has(id) == other.ups.has(id) and one.stops.has(id) == other.stops.has(id)
  }

  claim every group: [Id] {
    one.are_met_by(nodes, group) == other.are_met_by(nodes, group)
  }

  claim every required: Set<Id> {
    if one.require_just(nodes, required) { other.require_just(nodes, required) }
  } by {
    prove every id: Id { one.ups.keys().has(id) == other.ups.keys().has(id) }
  }
}

proof fn uses_all_required(nodes: [Node], order: [Id], roots: [Id], group: [Id]) {
  require is_required_by(nodes, order, roots)
  require has_all_it_uses(nodes, group), every id in roots { group.has(id) }
  claim every at in 0..order.size { group.has(order[at]) }
}

proof fn want_is_reached(
  nodes: [Node],
  roots: Set<Id>,
  included: Set<Id>,
  wanted: Id,
  group: Set<Id>,
) {
  require every id in included { is_reached_from(nodes, roots, id) }
  require is_wanted_by(nodes, included, wanted), is_required_by(nodes, group.keys(), [wanted])
  claim every id in group { is_reached_from(nodes, roots, id) }

  prove every all: [Id] {
    if has_all_it_uses(nodes, all) and all.has(wanted) {
      every id in group { all.has(id) }
    }
  } by {
    uses_all_required(nodes, group.keys(), [wanted], all)
  }
}

proof fn required_are_needed(nodes: [Node], order: [Id], roots: [Id]) {
  require is_required_by(nodes, order, roots)
  claim every at in 0..order.size {
    any root in roots { needs(nodes, root, order[at]) }
  }
}

proof fn requirements_are_up(nodes: [Node], goals: [Goal], order: [Id], roots: [Id]) {
  require is_required_by(nodes, order, roots)
  require has_requirements(nodes, goals), every id in roots { is_up(goals, id) }
  claim every at in 0..order.size { is_up(goals, order[at]) }
}

proof fn dependents_left(nodes: [Node], before: [Goal], after: [Goal], leaving: [Id]) {
  require is_two_way(nodes), has_requirements(nodes, before), after.size == before.size
  require every id, goal in before {
    if leaving.has(id) { not after[id].is_up } else { after[id] == goal }
  }

  require every id in leaving {
    id < nodes.size
      and every user in nodes[id].required_by { leaving.has(user) or not is_up(before, user) }
  }

  claim has_requirements(nodes, after)
}

proof fn unneeded_left(nodes: [Node], before: [Goal], after: [Goal], unused: [Id]) {
  require has_requirements(nodes, before),
    is_unneeded(nodes, before, unused),
    after.size == before.size
  require every id, goal in before {
    after[id] == if unused.has(id) { :released } else { goal }
  }

  claim has_requirements(nodes, after)
}

proof fn still_no_rivals(nodes: [Node], before: [Goal], after: [Goal], group: [Id]) {
  require is_two_way(nodes), has_no_rivals(nodes, before)
  require every id in 0..nodes.size {
    if is_up(after, id) { is_up(before, id) or group.has(id) }
  }

  require every id in group {
    id < nodes.size and every other in nodes[id].conflicts { not is_up(after, other) }
  }

  claim has_no_rivals(nodes, after)
}

proof fn group_joined(nodes: [Node], before: [Goal], after: [Goal], group: Set<Id>) {
  require is_two_way(nodes), is_sound(nodes, before), after.size == before.size
  require every id, goal in before { after[id].is_up == (group.has(id) or goal.is_up) }

  require every id in group.keys() {
    id < nodes.size
      and (every other in nodes[id].requires { is_up(before, other) or group.has(other) })
      and every other in nodes[id].conflicts { not is_up(before, other) and not group.has(other) }
  }

  claim has_requirements(nodes, after) and has_no_rivals(nodes, after)
}

proof fn rest_is_unneeded(
  nodes: [Node],
  goals: [Goal],
  in_doubt: Set<Id>,
  used: Set<Id>,
  rest: Set<Id>,
) {
  require every id: Id { rest.has(id) == (in_doubt.has(id) and not used.has(id)) }
  require every id in in_doubt.keys() { id < goals.size and goals[id].is_helper }
  require every id in in_doubt.keys() {
    used.has(id) or not is_used_from_outside(nodes, goals, id, in_doubt.keys())
  }

  require every id in in_doubt.keys() {
    every user in used.keys() {
      if is_user(nodes, goals, user, id) { used.has(id) }
    }
  }

  claim is_unneeded(nodes, goals, rest.keys())
}

// The lemmas below each take a group of helpers that's unneeded after a change, and find one that
// was unneeded before it.

spec fn except(group: [Id], others: [Id]) -> [Id] {
  claim result.size <= group.size
  claim every id: Id { result.has(id) == (group.has(id) and not others.has(id)) }

  group.filter(id => not others.has(id))
}

// The components of `order` were brought up, for roots that are requested or already had a user.
proof fn none_idle_after_adding(
  nodes: [Node],
  before: [Goal],
  after: [Goal],
  order: [Id],
  roots: [Id],
) {
  require has_no_idle_helpers(nodes, before), is_required_by(nodes, order, roots)
  require after.size == before.size, every id in order { is_up(after, id) }
  require every id, goal in before {
    after[id] == goal
      or after[id] == :requested
      or (not goal.is_meant_to_run and after[id] == :helper and order.has(id))
  }

  require every id in roots {
    id < after.size
      and (after[id] == :requested
        or any user: Id { is_up(before, user) and is_user(nodes, after, user, id) })
  }

  claim has_no_idle_helpers(nodes, after)

  prove every group: [Id] {
    if is_unneeded(nodes, after, group) { group.is_empty() }
  } by {
    spec earlier = group.filter(id => is_up(before, id))
    prove is_unneeded(nodes, before, earlier)
    requirements_are_needed(nodes, after, order, roots, group)
  }
}

proof fn sound_after_reviving(nodes: [Node], before: [Goal], after: [Goal]) {
  require is_sound(nodes, before), only_revives(before, after)
  claim is_sound(nodes, after)
}

// Some of what a requested component requires has come to be held. None of that needed a want.
proof fn sound_after_holding(nodes: [Node], before: [Goal], after: [Goal], order: [Id], root: Id) {
  require is_sound(nodes, before), after.size == before.size, is_required_by(nodes, order, [root])
  require every id in order { is_up(before, id) }
  require root < after.size, after[root] == :requested
  require every id, goal in before { after[id] == goal or (after[id] == :held and order.has(id)) }
  claim is_sound(nodes, after)

  prove every group: [Id] {
    if is_unneeded(nodes, after, group) { group.is_empty() }
  } by {
    requirements_are_needed(nodes, after, order, [root], group)
  }
}

proof fn requirements_are_needed(
  nodes: [Node],
  goals: [Goal],
  order: [Id],
  roots: [Id],
  group: [Id],
) {
  require is_required_by(nodes, order, roots), every id in order { is_up(goals, id) }
  require is_unneeded(nodes, goals, group), every id in roots { not group.has(id) }
  claim every at in 0..order.size { not group.has(order[at]) }
}

proof fn helpers_are_needed(nodes: [Node], goals: [Goal], order: [Id], roots: [Id], group: [Id]) {
  require are_helpers_of(nodes, goals, order, roots), every id in roots { is_up(goals, id) }
  require is_unneeded(nodes, goals, group), every id in roots { not group.has(id) }
  claim every at in 0..order.size { not group.has(order[at]) }
}

proof fn doubtful_after_leaving(
  nodes: [Node],
  before: [Goal],
  after: [Goal],
  leaving: [Id],
  served: [Id],
) {
  require has_no_idle_helpers(nodes, before), after.size == before.size
  require every id, goal in before {
    if leaving.has(id) { not after[id].is_up } else { after[id] == goal }
  }

  require every id in leaving {
    every other, goal in after {
      if goal.is_helper and is_user(nodes, after, id, other) { served.has(other) }
    }
  }

  claim is_only_doubtful(nodes, after, served)
}

proof fn doubtful_after_demoting(nodes: [Node], before: [Goal], after: [Goal], ids: [Id]) {
  require has_no_idle_helpers(nodes, before), after.size == before.size
  require every id, goal in before {
    after[id] == if ids.has(id) { :helper } else { goal }
  }

  claim is_only_doubtful(nodes, after, ids)
}

proof fn none_idle_after_promoting(
  nodes: [Node],
  before: [Goal],
  after: [Goal],
  ids: [Id],
  unused: [Id],
  stranded: [Id],
  named: [Id],
) {
  require is_only_doubtful(nodes, before, ids), has_all_unneeded(nodes, before, unused)
  require every id in ids { stranded.has(id) or not unused.has(id) }
  require leads_to_all(nodes, before, named, stranded), every id in named { is_up(before, id) }
  require after.size == before.size
  require every id, goal in before {
    after[id] == if named.has(id) { :requested } else { goal }
  }

  claim has_no_idle_helpers(nodes, after)
}

proof fn none_idle_after_releasing(nodes: [Node], before: [Goal], after: [Goal], unused: [Id]) {
  require is_unneeded(nodes, before, unused), has_all_unneeded(nodes, before, unused)
  require before.size <= Size.max_items()
  require after.size == before.size
  require every id, goal in before {
    after[id] == if unused.has(id) { :released } else { goal }
  }

  claim has_no_idle_helpers(nodes, after)

  prove every group: [Id] {
    if is_unneeded(nodes, after, group) { group.is_empty() }
  } by {
    spec both = ids_below(before.size).filter(id => group.has(id) or unused.has(id))
    prove every id: Id { both.has(id) == (group.has(id) or unused.has(id)) }
    prove is_unneeded(nodes, before, both)
    prove every id in both { unused.has(id) }
    prove every id in group { false }
  }
}

proof fn unneeded_are_in_doubt(nodes: [Node], goals: [Goal], suspects: [Id], in_doubt: [Id]) {
  require is_only_doubtful(nodes, goals, suspects), every id in suspects { in_doubt.has(id) }
  require every id in in_doubt {
    every other, goal in goals {
      if goal.is_helper and is_user(nodes, goals, id, other) { in_doubt.has(other) }
    }
  }

  claim has_all_unneeded(nodes, goals, in_doubt)

  prove every group: [Id] {
    if is_unneeded(nodes, goals, group) {
      every id in group { in_doubt.has(id) }
    }
  } by {
    spec rest = except(group, in_doubt)
    prove is_unneeded(nodes, goals, rest)
    prove rest.is_empty()
    prove every id in group { not rest.has(id) }
  }
}

proof fn unneeded_are_unused(
  nodes: [Node],
  goals: [Goal],
  in_doubt: [Id],
  roots: [Id],
  used: [Id],
  unused: [Id],
) {
  require has_all_unneeded(nodes, goals, in_doubt), are_helpers_of(nodes, goals, used, roots)
  require every id in roots {
    is_up(goals, id) and is_used_from_outside(nodes, goals, id, in_doubt)
  }

  require every id in in_doubt { used.has(id) or unused.has(id) }
  claim has_all_unneeded(nodes, goals, unused)

  prove every group: [Id] {
    if is_unneeded(nodes, goals, group) {
      every id in group { unused.has(id) }
    }
  } by {
    helpers_are_needed(nodes, goals, used, roots, group)
  }
}

// The lemmas below show that nothing in use is given up.

proof fn used_are_needed(nodes: [Node], goals: [Goal], chain: [Id], group: [Id]) {
  require is_in_use(nodes, goals, chain), is_unneeded(nodes, goals, group)
  claim every at in 0..chain.size { not group.has(chain[at]) }
}

proof fn only_unneeded_left(
  nodes: [Node],
  before: [Goal],
  between: [Goal],
  after: [Goal],
  unused: [Id],
  group: [Id],
) {
  require between.size == before.size,
    after.size == before.size,
    is_unneeded(nodes, between, unused)
  require every id, goal in before {
    if group.has(id) { between[id] == goal }
  }

  require every id, goal in between { unused.has(id) or after[id] == goal }
  claim spares(nodes, before, after, group)

  prove every chain: [Id] {
    if is_in_use(nodes, before, chain) and every id in chain { group.has(id) } {
      is_in_use(nodes, after, chain)
    }
  } by {
    used_are_needed(nodes, between, chain, unused)
  }
}

proof fn spares_requested(nodes: [Node], before: [Goal], after: [Goal], group: [Id]) {
  require spares(nodes, before, after, group), after.size == before.size
  claim every id in group {
    if id < before.size and before[id] == :requested { after[id] == :requested }
  } by {
    prove is_in_use(nodes, before, [id])
  }
}

proof fn spares_from_less(
  nodes: [Node],
  before: [Goal],
  raised: [Goal],
  after: [Goal],
  group: [Id],
) {
  require spares(nodes, raised, after, group), raised.size == before.size
  require every id, goal in before {
    if goal.is_up {
      raised[id] == goal or raised[id] == :requested or (goal == :held and raised[id] == :helper)
    }
  }

  claim spares(nodes, before, after, group)
}

proof fn still_spares(nodes: [Node], before: [Goal], between: [Goal], after: [Goal], group: [Id]) {
  require spares(nodes, before, between, group),
    between.size == before.size,
    after.size == before.size
  require every id, goal in between {
    if goal.is_up {
      after[id].is_up
        and (before[id] != :requested or goal != :requested or after[id] == goal)
        and (after[id] != :held or goal == :held)
    }
  }

  claim spares(nodes, before, after, group)
}

// A request's own wants can't bring back what it displaced. All that's up afterward could run along
// with the request, so none of that was taken down.
proof fn none_come_back(nodes: [Node], before: [Goal], after: [Goal], targets: Targets) {
  require is_sound(nodes, after), before.size == after.size, after.size <= Size.max_items()
  require every id in targets.ups { is_up(after, id) }
  require every id in targets.stops { not is_up(after, id) }
  require every group: [Id] {
    if targets.are_met_by(nodes, group) { spares(nodes, before, after, group) }
  }

  claim every id, goal in before {
    if goal == :requested { after[id] != :helper }
  }

  spec up = ids_below(after.size).filter(id => is_up(after, id))
  prove every id: Id { up.has(id) == is_up(after, id) }
  prove targets.are_met_by(nodes, up)
  spares_requested(nodes, before, after, up)
}

proof fn living_are_spared(nodes: [Node], before: [Goal], after: [Goal], id: Id, states: [State]) {
  require spares_what_can_stay(nodes, before, after, id, states)
  claim every group: [Id] {
    if can_run_together(nodes, group) and group.has(id) {
      spares_the_living(nodes, before, after, group, states)
    }
  }
}
