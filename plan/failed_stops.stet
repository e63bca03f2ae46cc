// How a failed stop changes the goals.

part of plan

// Accepts that a component is still running, and so gives up on all that waited for it to stop.
// That includes whatever is dead under it.
pub fn Plan.stop_failed(edit self, nodes: [Node], states: States, id: Id) {
  proved require is_two_way(nodes) and is_sound(nodes, @goals())
  proved require any group: [Id] { can_run_together(nodes, group) and group.has(id) }
  proved require not is_dead(states.of, id)
  claim is_sound(nodes, @goals()) and is_up(@goals(), id)
  claim every group: [Id] {
    if can_run_together(nodes, group) and group.has(id) {
      spares_the_living(nodes, (old self).goals(), @goals(), group, states.of)
    }
  }

  claim every each, state in states.of {
    if state == :dead and needs(nodes, id, each) { is_held(@goals(), each) }
  }

  claim every each: Id {
    if is_held(@goals(), each) {
      is_held((old self).goals(), each) or is_dead(states.of, each)
    }
  }

  claim every each: Id {
    if is_newly_requested((old self).goals(), @goals(), each) {
      each == id
        or ((old self).goals()[each] == :displaced
          and (needs(nodes, id, each) or (states.is_mid_run(each) and leads_to(nodes, id, each))))
    }
  }

  claim every each, goal in (old self).goals() {
    if goal == :off and @goals()[each] != :off { needs(nodes, id, each) and is_up(@goals(), each) }
  }

  claim displaces_only_requested((old self).goals(), @goals())
  claim every each, goal in (old self).goals() {
    if has_name(goal) and not is_dead(states.of, each) { has_name(@goals()[each]) }
  }

  required = with_requirements(nodes, [id])
  prove every group: [Id] {
    if can_run_together(nodes, group) and group.has(id) {
      every each in required { group.has(each) }
    }
  } by {
    has_all_required(nodes, required.keys(), [id], group)
  }

  // A new search doesn't find the proof without this step.
  proof keys_can_run_together(nodes, required)

  broken = required.filter(each => states.broken.has(each))
  dead = required.keys().filter(each => states.is_dead(each))
  given_up = dead.filter(each => @intents[each].goal.is_meant_to_run)
  for each in required {
    invariant @goals() == (old self).goals()

    @set_stale(each, false)
  }

  prove every each in dead { states.is_dead(each) }
  prove every each in given_up { dead.has(each) }
  prove every each, state in states.of {
    if state == :dead and needs(nodes, id, each) { dead.has(each) }
  }

  if @is_up(id) and dead.is_empty() { return }

  // It counts as named. As a helper, it would be found unneeded and stopped again, perhaps forever.
  @make_room_for(nodes, [id], required, [], :failed_stop)
  spec raised = @goals()
  @set_goals(dead, :held)
  proof sound_after_holding(nodes, raised, @goals(), required.keys(), id)
  spec held = @goals()

  // All else that was to come back with them is given up too.
  dependents = @with_dependents(nodes, given_up).keys()
  @displace(nodes, missing_from(required, dependents))
  spec between = @goals()
  proof spares_requested(nodes, held, between, required.keys())
  proof requirements_are_up(nodes, between, required.keys(), [id])
  prove every each in required.keys() { between[each] == held[each] }

  // It keeps the wants that haven't begun to stop, unless they were stopped by name or require one
  // of the dead.
  _ = @add_wants(
    nodes,
    states,
    required,
    :failed_stop,
    (each, goal) => (goal.is_up or (goal != :off and states.is_mid_run(each)))
      and not nodes[each].requires.any(other => broken.has(other)),
  )
  prove every each in dead { is_held(@goals(), each) }
  prove every group: [Id] {
    if can_run_together(nodes, group) and group.has(id) {
      spares_the_living(nodes, (old self).goals(), @goals(), group, states.of)
    }
  } by {
    prove every living: [Id] {
      if is_living_part(nodes, living, group, states.of) {
        spares(nodes, (old self).goals(), @goals(), living)
      }
    } by {
      has_no_dependents(nodes, dependents, given_up, living)
      spares_part(nodes, (old self).goals(), raised, held, between, group, living)
      still_spares(nodes, (old self).goals(), between, @goals(), living)
    }
  }
}
