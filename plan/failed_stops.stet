// How a failed stop changes the goals. In these steps, `id` is the component that failed to stop,
// and `required` is that one with all that it requires. Some only need those for their claims.

part of plan

// Accepts that a component is still running, and so gives up on all that waited for it to stop.
// That includes whatever is dead under it.
pub fn Plan.stop_failed(edit self, nodes: [Node], states: States, id: Id) {
  proved require is_two_way(nodes) and is_sound(nodes, @goals())
  proved require any group: [Id] { can_run_together(nodes, group) and group.has(id) }
  proved require not is_dead(states.of, id)
  claim is_sound(nodes, @goals()) and is_up(@goals(), id)
  claim every group: [Id] {
    if can_run_together(nodes, group) and group.has(id) {
      spares_the_living(nodes, (old self).goals(), @goals(), group, states.of)
    }
  }

  claim every each, state in states.of {
    if state == :dead and needs(nodes, id, each) { is_held(@goals(), each) }
  }

  claim every each: Id {
    if is_held(@goals(), each) {
      is_held((old self).goals(), each) or is_dead(states.of, each)
    }
  }

  claim every each: Id {
    if is_newly_requested((old self).goals(), @goals(), each) {
      each == id
        or ((old self).goals()[each] == :displaced
          and (needs(nodes, id, each) or (states.is_mid_run(each) and leads_to(nodes, id, each))))
    }
  }

  claim every each, goal in (old self).goals() {
    if goal == :off and @goals()[each] != :off { needs(nodes, id, each) and is_up(@goals(), each) }
  }

  claim displaces_only_requested((old self).goals(), @goals())
  claim every each, goal in (old self).goals() {
    if has_name(goal) and not is_dead(states.of, each) { has_name(@goals()[each]) }
  }

  required = with_requirements(nodes, [id])
  proof found_what_it_runs_on(nodes, id, required)
  dead = states.dead_among(required)
  were_coming_back = dead.filter(each => @intents[each].goal.is_meant_to_run)
  @cancel_restarts(required)

  // If it was only being restarted, all that it requires is still meant to run.
  if @is_up(id) and dead.is_empty() { return }

  @keep_running(nodes, states, id, required)
  @hold(nodes, states, id, required, dead)
  @give_up_dependents(nodes, states, id, required, were_coming_back)
  @keep_wants(nodes, states, id, required)
  proof living_are_spared(nodes, (old self).goals(), @goals(), id, states.of)
}

fn Plan.cancel_restarts(edit self, required: Set<Id>) {
  claim @goals() == (old self).goals()

  for each in required { @set_stale(each, false) }
}

// Brings up all that it requires, and calls off their rivals. It counts as named itself. As a
// helper, it would be found unneeded and stopped again, perhaps forever.
fn Plan.keep_running(edit self, nodes: [Node], states: States, id: Id, required: Set<Id>) {
  proved require is_two_way(nodes) and is_sound(nodes, @goals())
  proved require is_required_by(nodes, required.keys(), [id]) and required.has(id)
  proved require can_run_together(nodes, required.keys())
  claim is_sound(nodes, @goals()) and stays_up(nodes, @goals(), id, required)
  claim spares_what_can_stay(nodes, (old self).goals(), @goals(), id, states.of)
  claim displaces_only_requested((old self).goals(), @goals())
  claim holds_no_more((old self).goals(), @goals())
  claim every each, goal in (old self).goals() {
    (not has_name(goal) or has_name(@goals()[each]))
      and (goal != :off or required.has(each) or @goals()[each] == :off)
      and (not is_newly_requested((old self).goals(), @goals(), each)
        or each == id
        or (required.has(each) and goal == :displaced))
  }

  @make_room_for(nodes, [id], required, [], :failed_stop)
  prove every group: [Id] {
    if can_run_together(nodes, group) and group.has(id) {
      spares(nodes, (old self).goals(), @goals(), group)
    }
  } by {
    has_all_required(nodes, required.keys(), [id], group)
  }
}

// The dead that it requires can't come back while it runs on them.
fn Plan.hold(edit self, nodes: [Node], states: States, id: Id, required: Set<Id>, dead: [Id]) {
  proved require is_sound(nodes, @goals()) and stays_up(nodes, @goals(), id, required)
  proved require every each in dead {
    each != id and required.has(each) and is_dead(states.of, each)
  }

  claim is_sound(nodes, @goals()) and stays_up(nodes, @goals(), id, required)
  claim spares_what_can_stay(nodes, (old self).goals(), @goals(), id, states.of)
  claim @goals().size == (old self).goals().size and every each, goal in (old self).goals() {
    @goals()[each] == if dead.has(each) { :held } else { goal }
  }

  @set_goals(dead, :held)
  proof sound_after_holding(nodes, (old self).goals(), @goals(), required.keys(), id)
}

// Gives up all else that was to come back with these dead components.
fn Plan.give_up_dependents(
  edit self,
  nodes: [Node],
  states: States,
  id: Id,
  required: Set<Id>,
  dead: [Id],
) {
  proved require is_two_way(nodes) and is_sound(nodes, @goals())
  proved require stays_up(nodes, @goals(), id, required)
  proved require every each in dead { each < nodes.size and is_dead(states.of, each) }
  claim is_sound(nodes, @goals()) and stays_up(nodes, @goals(), id, required)
  claim spares_what_can_stay(nodes, (old self).goals(), @goals(), id, states.of)
  claim only_takes_down((old self).goals(), @goals())
  claim every each, goal in (old self).goals() {
    if has_name(goal) { has_name(@goals()[each]) }
  }

  dependents = @with_dependents(nodes, dead).keys()
  @displace(nodes, missing_from(required, dependents))
  proof requirements_are_up(nodes, @goals(), required.keys(), [id])
  prove every living: [Id] {
    if are_living(nodes, living, states.of) { spares(nodes, (old self).goals(), @goals(), living) }
  } by {
    has_no_dependents(nodes, dependents, dead, living)
  }
}

// Keeps the wants that haven't begun to stop, unless they were stopped by name or require one of
// the dead.
fn Plan.keep_wants(edit self, nodes: [Node], states: States, id: Id, take required: Set<Id>) {
  proved require is_two_way(nodes) and is_sound(nodes, @goals())
  proved require stays_up(nodes, @goals(), id, required)
  claim is_sound(nodes, @goals()) and only_raises((old self).goals(), @goals(), :failed_stop)
  claim spares_what_can_stay(nodes, (old self).goals(), @goals(), id, states.of)
  claim every each, goal in (old self).goals() {
    @goals()[each] == goal
      or (goal is :released | :displaced and states.is_mid_run(each) and leads_to(nodes, id, each))
  }

  spec needed = required.keys()
  broken = required.filter(each => states.broken.has(each))
  _ = @add_wants(nodes, states, required, :failed_stop, (each, goal) => {
    (goal.is_up or (goal != :off and states.is_mid_run(each)))
      and not nodes[each].requires.any(other => broken.has(other))
  })

  prove every group: [Id] {
    if has_all_it_uses(nodes, group) and group.has(id) {
      every each in needed { group.has(each) }
    }
  } by {
    uses_all_required(nodes, needed, [id], group)
  }
}
