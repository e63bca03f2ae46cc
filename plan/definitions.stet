// The terms that a Plan's claims are written in. None of this is compiled.

part of plan

// The group could run together, and has all that's to be up and nothing that's to stop.
pub spec fn Targets.are_met_by(self, nodes: [Node], group: [Id]) -> Bool {
  can_run_together(nodes, group)
    and (every id in @ups { group.has(id) })
    and every id in @stops { not group.has(id) }
}

// The set meets the request, and has only what the request can't be met without.
pub spec fn Targets.require_just(self, nodes: [Node], required: Set<Id>) -> Bool {
  @are_met_by(nodes, required.keys())
    and is_required_by(nodes, required.keys(), @ups.keys())
    and (every group: [Id] {
      if @are_met_by(nodes, group) {
        every id in required { group.has(id) }
      }
    })
    and every id: Id {
      required.has(id) == any user in @ups { needs(nodes, user, id) }
    }
}

pub spec fn Plan.goals(self) -> [Goal] { @intents.map(intent => intent.goal) }

pub spec fn is_up(goals: [Goal], id: Id) -> Bool { id < goals.size and goals[id].is_up }

pub spec fn is_held(goals: [Goal], id: Id) -> Bool { id < goals.size and goals[id] == :held }

pub spec fn is_meant_to_run(goals: [Goal], id: Id) -> Bool {
  id < goals.size and goals[id].is_meant_to_run
}

// All that it requires, however indirectly, is meant to run.
pub spec fn has_all_it_needs(nodes: [Node], goals: [Goal], id: Id) -> Bool {
  opaque
  every other: Id {
    if needs(nodes, id, other) { is_meant_to_run(goals, other) }
  }
}

pub spec fn is_newly_requested(before: [Goal], after: [Goal], id: Id) -> Bool {
  id < before.size and id < after.size and before[id] != :requested and after[id] == :requested
}

// It counts as started by name, or will again if a failed stop keeps it.
pub spec fn has_name(goal: Goal) -> Bool { goal is :requested | :displaced }

// A component keeps its name, unless it was displaced and has been brought back as a helper.
pub spec fn survives_request(before: Goal, after: Goal) -> Bool {
  not has_name(before) or has_name(after) or (before == :displaced and after == :helper)
}

// Whatever is displaced now was requested before, or was already displaced.
pub spec fn displaces_only_requested(before: [Goal], after: [Goal]) -> Bool {
  after.size == before.size and every id, goal in before {
    if after[id] == :displaced { has_name(goal) }
  }
}

// What was stopped by name can't pass for something that was taken down for another's sake.
pub spec fn off_stays_off_or_comes_up(before: [Goal], after: [Goal]) -> Bool {
  after.size == before.size and every id, goal in before {
    if goal == :off { after[id] == :off or after[id].is_up }
  }
}

spec fn off_stays_off(before: [Goal], after: [Goal]) -> Bool {
  after.size == before.size and every id, goal in before {
    if goal == :off { after[id] == :off }
  }
}

spec fn holds_no_more(before: [Goal], after: [Goal]) -> Bool {
  after.size == before.size and every id, goal in before {
    if after[id] == :held { goal == :held }
  }
}

spec fn only_takes_down(before: [Goal], after: [Goal]) -> Bool {
  displaces_only_requested(before, after)
    and off_stays_off(before, after)
    and every id, goal in after {
      if goal.is_up { before[id] == goal }
    }
}

// Nothing has come up or changed its kind, and only the one that went down may have lost its name.
pub spec fn only_gives_up(before: [Goal], after: [Goal], went_down: Id) -> Bool {
  only_takes_down(before, after) and every id, goal in before {
    if has_name(goal) and id != went_down { has_name(after[id]) }
  }
}

spec fn only_revives(before: [Goal], after: [Goal]) -> Bool {
  after.size == before.size and every id, goal in before {
    after[id] == goal or (goal == :held and after[id] == :helper)
  }
}

spec fn is_named_again(goal: Goal, cause: Cause) -> Bool {
  goal == :displaced and cause == :failed_stop
}

spec fn goal_once_up(goal: Goal, cause: Cause) -> Goal {
  if goal == :requested or is_named_again(goal, cause) { :requested } else { :helper }
}

spec fn has_brought_up(before: [Goal], after: [Goal], group: Set<Id>, cause: Cause) -> Bool {
  after.size == before.size and every id, goal in before {
    after[id] == if group.has(id) { goal_once_up(goal, cause) } else { goal }
  }
}

// Requirements and wants lead to it from the roots.
spec fn is_reached_from(nodes: [Node], roots: Set<Id>, id: Id) -> Bool {
  every group: [Id] {
    if has_all_it_uses(nodes, group) and every root in roots { group.has(root) } { group.has(id) }
  }
}

spec fn is_wanted_by(nodes: [Node], wanters: Set<Id>, id: Id) -> Bool {
  any wanter: Id {
    wanters.has(wanter) and wanter < nodes.size and nodes[wanter].wants.has(id)
  }
}

// The group is a wanted component and some of its requirements, and the rest of those are up. None
// of it is held, or conflicts with another of it or with what's up.
spec fn fits(nodes: [Node], goals: [Goal], wanted: Id, group: Set<Id>) -> Bool {
  group.has(wanted) and is_required_by(nodes, group.keys(), [wanted]) and every id in group.keys() {
    id < nodes.size
      and not is_held(goals, id)
      and (every other in nodes[id].requires { is_up(goals, other) or group.has(other) })
      and every other in nodes[id].conflicts { not is_up(goals, other) and not group.has(other) }
  }
}

spec fn only_raises(before: [Goal], after: [Goal], cause: Cause) -> Bool {
  after.size == before.size
    and every id, goal in before { after[id] == goal or after[id] == goal_once_up(goal, cause) }
}

// What a Plan always keeps.
pub spec fn is_sound(nodes: [Node], goals: [Goal]) -> Bool {
  opaque
  has_requirements(nodes, goals)
    and has_no_rivals(nodes, goals)
    and has_no_idle_helpers(nodes, goals)
}

// Every group of helpers has a user outside it, so each leads back to a requested component.
spec fn has_no_idle_helpers(nodes: [Node], goals: [Goal]) -> Bool {
  opaque
  every group: [Id] {
    if is_unneeded(nodes, goals, group) { group.is_empty() }
  }
}

// No group of helpers is unneeded, unless it has one of the suspects.
spec fn is_only_doubtful(nodes: [Node], goals: [Goal], suspects: [Id]) -> Bool {
  opaque
  every group: [Id] {
    if is_unneeded(nodes, goals, group) and every id in suspects { not group.has(id) } {
      group.is_empty()
    }
  }
}

// Every helper that's unneeded is in the list.
spec fn has_all_unneeded(nodes: [Node], goals: [Goal], list: [Id]) -> Bool {
  opaque
  every group: [Id] {
    if is_unneeded(nodes, goals, group) {
      every id in group { list.has(id) }
    }
  }
}

// So long as the roots are needed, all of these are.
spec fn leads_to_all(nodes: [Node], goals: [Goal], roots: [Id], ids: [Id]) -> Bool {
  every group: [Id] {
    if is_unneeded(nodes, goals, group) and every id in roots { not group.has(id) } {
      every id in ids { not group.has(id) }
    }
  }
}

// Each component in the chain should be up, and was requested or is used by an earlier one.
spec fn is_in_use(nodes: [Node], goals: [Goal], chain: [Id]) -> Bool {
  every at, id in chain {
    is_up(goals, id)
      and (goals[id] == :requested
        or any earlier in 0..at { is_user(nodes, goals, chain[earlier], id) })
  }
}

// Within the group, what was requested still is, and it has kept its helpers, and theirs.
pub spec fn spares(nodes: [Node], before: [Goal], after: [Goal], group: [Id]) -> Bool {
  opaque
  every chain: [Id] {
    if is_in_use(nodes, before, chain) and every id in chain { group.has(id) } {
      is_in_use(nodes, after, chain)
    }
  }
}

// The same, leaving out the dead and all that require them. If none is dead, that's the whole
// group.
pub spec fn spares_the_living(
  nodes: [Node],
  before: [Goal],
  after: [Goal],
  group: [Id],
  states: [State],
) -> Bool {
  every living: [Id] {
    if is_living_part(nodes, living, group, states) { spares(nodes, before, after, living) }
  }
}

spec fn is_living_part(nodes: [Node], living: [Id], group: [Id], states: [State]) -> Bool {
  are_living(nodes, living, states) and every id in living { group.has(id) }
}

// They could run together, and none is dead.
spec fn are_living(nodes: [Node], group: [Id], states: [State]) -> Bool {
  can_run_together(nodes, group) and every id in group { not is_dead(states, id) }
}

// The chain is within a living part of some group that could run along with this component.
spec fn can_stay(nodes: [Node], chain: [Id], id: Id, states: [State]) -> Bool {
  opaque
  any group: [Id] {
    can_run_together(nodes, group) and group.has(id) and any living: [Id] {
      is_living_part(nodes, living, group, states) and every each in chain { living.has(each) }
    }
  }
}

// This is `spares_the_living` for each such group, in a form that carries from step to step.
spec fn spares_what_can_stay(
  nodes: [Node],
  before: [Goal],
  after: [Goal],
  id: Id,
  states: [State],
) -> Bool {
  every chain: [Id] {
    if can_stay(nodes, chain, id, states) and is_in_use(nodes, before, chain) {
      is_in_use(nodes, after, chain)
    }
  }
}

// The component is requested, and it's up with all that it requires, which is the set.
spec fn stays_up(nodes: [Node], goals: [Goal], id: Id, required: Set<Id>) -> Bool {
  id < goals.size
    and goals[id] == :requested
    and is_required_by(nodes, required.keys(), [id])
    and can_run_together(nodes, required.keys())
    and required.has(id)
    and every each in required { is_up(goals, each) }
}

// No component that should be up requires one that shouldn't be.
spec fn has_requirements(nodes: [Node], goals: [Goal]) -> Bool {
  goals.size == nodes.size and every id, node in nodes {
    if is_up(goals, id) {
      every other in node.requires { is_up(goals, other) }
    }
  }
}

// Of the components that should be up, no two conflict.
spec fn has_no_rivals(nodes: [Node], goals: [Goal]) -> Bool {
  every id, node in nodes {
    if is_up(goals, id) {
      every other in node.conflicts { not is_up(goals, other) }
    }
  }
}

spec fn is_user(nodes: [Node], goals: [Goal], user: Id, id: Id) -> Bool {
  user < nodes.size and keeps_up(nodes[user], goals, id)
}

spec fn keeps_up(user: Node, goals: [Goal], id: Id) -> Bool {
  user.requires.has(id) or (user.wants.has(id) and not is_held(goals, id))
}

// A component that should be up, and isn't in the group, requires or wants this one.
spec fn is_used_from_outside(nodes: [Node], goals: [Goal], id: Id, group: [Id]) -> Bool {
  any user: Id {
    is_up(goals, user) and is_user(nodes, goals, user, id) and not group.has(user)
  }
}

// They're all helpers, and at most need each other.
spec fn is_unneeded(nodes: [Node], goals: [Goal], group: [Id]) -> Bool {
  every id in group {
    id < goals.size and goals[id].is_helper and not is_used_from_outside(nodes, goals, id, group)
  }
}

// Each component in the list is one of the roots, or is a helper of an earlier one.
spec fn are_helpers_of(nodes: [Node], goals: [Goal], order: [Id], roots: [Id]) -> Bool {
  every at, id in order {
    roots.has(id)
      or (id < goals.size
        and goals[id].is_helper
        and any earlier in 0..at { is_user(nodes, goals, order[earlier], id) })
  }
}

// Each component in the list is one of the roots, or is required by an earlier one.
spec fn is_required_by(nodes: [Node], order: [Id], roots: [Id]) -> Bool {
  every at, id in order {
    id < nodes.size
      and (roots.has(id) or any earlier in 0..at {
        order[earlier] < nodes.size and nodes[order[earlier]].requires.has(id)
      })
  }
}
