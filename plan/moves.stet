// The steps that bring components up and take them down, which all kinds of call share.

part of plan

// Why components are being brought up.
type Cause = request | failed_stop

// Brings up the named components and all that they require, and takes down their rivals along with
// the stops.
fn Plan.make_room_for(
  edit self,
  nodes: [Node],
  named: [Id],
  required: Set<Id>,
  stops: [Id],
  cause: Cause,
) {
  proved require is_two_way(nodes) and is_sound(nodes, @goals())
  proved require is_required_by(nodes, required.keys(), named)
    and can_run_together(nodes, required.keys())
  proved require every id in named { required.has(id) }
  proved require every id in stops { id < nodes.size and not required.has(id) }
  claim is_sound(nodes, @goals())
  claim every id in named { id < nodes.size and @goals()[id] == :requested }
  claim every id in required { is_meant_to_run(@goals(), id) }
  claim every id in stops { @goals()[id] == :off }
  claim every group: [Id] {
    if can_run_together(nodes, group)
        and (every id in required { group.has(id) })
        and every id in stops { not group.has(id) } {
      spares(nodes, (old self).goals(), @goals(), group)
    }
  }

  claim every id: Id {
    if is_newly_requested((old self).goals(), @goals(), id) {
      named.has(id) or (required.has(id) and is_named_again((old self).goals()[id], cause))
    }
  }

  claim displaces_only_requested((old self).goals(), @goals())
  claim holds_no_more((old self).goals(), @goals())
  claim every id, goal in (old self).goals() {
    if goal == :off and not required.has(id) { @goals()[id] == :off }
  }

  claim every id, goal in (old self).goals() {
    if has_name(goal) and not stops.has(id) {
      has_name(@goals()[id]) or (goal == :displaced and required.has(id) and cause == :request)
    }
  }

  @set_goals(named, :requested)
  @bring_up(required, cause)
  rivals = @rivals_up(nodes, required)
  spec leaving = stops + rivals
  spec raised = @goals()
  prove every id in named { raised[id] == :requested }
  prove every id in 0..nodes.size {
    is_up(raised, id) == (is_up((old self).goals(), id) or required.keys().has(id))
  }

  prove every id in leaving { not required.keys().has(id) }
  proof none_idle_after_adding(nodes, (old self).goals(), raised, required.keys(), named)
  @take_down(nodes, turned_off: stops, giving_way: rivals)
  proof spares_requested(nodes, raised, @goals(), required.keys())
  prove every id in required.keys() {
    if raised[id] == :requested { @goals()[id] == :requested }
  }

  prove every group: [Id] {
    if can_run_together(nodes, group)
        and (every id in required { group.has(id) })
        and every id in stops { not group.has(id) } {
      spares(nodes, (old self).goals(), @goals(), group)
    }
  } by {
    prove every id in leaving { not group.has(id) }
    spares_from_less(nodes, (old self).goals(), raised, @goals(), group)
  }

  proof requirements_are_up(nodes, @goals(), required.keys(), named)
  prove every id in required.keys() {
    every other in nodes[id].conflicts { not is_up(@goals(), other) }
  }

  proof still_no_rivals(nodes, (old self).goals(), @goals(), required.keys())
}

// Those of the group that aren't meant to run become helpers. But a failed stop means that what was
// displaced doesn't go down after all, so that gets its name back.
fn Plan.bring_up(edit self, group: Set<Id>, cause: Cause) {
  claim has_brought_up((old self).goals(), @goals(), group, cause)

  for id in group {
    invariant @goals().size == (old self).goals().size and every each, goal in (old self).goals() {
      @goals()[each]
        == if group.has(each) and not _rest.has(each) { goal_once_up(goal, cause) } else { goal }
    }

    match @intents[id].goal {
      :requested | :helper => {}
      :displaced if cause == :failed_stop => @set_goal(id, :requested)
      :held | :released | :displaced | :off => @set_goal(id, :helper)
    }
  }
}

// Plans to stop these components, all that require them, and the helpers that only they needed.
// Only the first list ends up off. The rest are displaced or released, so a failed stop may keep
// them.
fn Plan.take_down(edit self, nodes: [Node], turned_off: [Id], giving_way: [Id]) {
  spec ids = turned_off + giving_way

  proved require is_two_way(nodes) and has_requirements(nodes, @goals())
  proved require every id in ids { id < nodes.size }
  proved require every id in giving_way { is_up(@goals(), id) }
  proved require has_no_idle_helpers(nodes, @goals())
  claim has_requirements(nodes, @goals()) and has_no_idle_helpers(nodes, @goals())
  claim every id in ids { not is_up(@goals(), id) }
  claim every id, goal in @goals() {
    if goal.is_up { (old self).goals()[id] == goal }
  }

  claim every id in turned_off { @goals()[id] == :off }
  claim displaces_only_requested((old self).goals(), @goals())
  claim off_stays_off((old self).goals(), @goals())
  claim every id, goal in (old self).goals() {
    if has_name(goal) and not turned_off.has(id) { has_name(@goals()[id]) }
  }

  claim every group: [Id] {
    if can_run_together(nodes, group) and every id in ids { not group.has(id) } {
      spares(nodes, (old self).goals(), @goals(), group)
    }
  }

  leaving = @with_dependents(nodes, turned_off + giving_way).keys()
  requested = leaving.filter(id => @intents[id].goal == :requested)
  @set_goals(leaving, :released)
  @set_goals(requested, :displaced)
  @set_goals(turned_off, :off)
  proof dependents_left(nodes, (old self).goals(), @goals(), leaving)
  served = @helpers_of_all(nodes, leaving)
  proof doubtful_after_leaving(nodes, (old self).goals(), @goals(), leaving, served)
  unused = @unused_helpers(nodes, served).keys()
  spec before = @goals()
  @set_goals(unused, :released)
  proof unneeded_left(nodes, before, @goals(), unused)
  proof none_idle_after_releasing(nodes, before, @goals(), unused)
  prove every group: [Id] {
    if can_run_together(nodes, group) and every id in ids { not group.has(id) } {
      spares(nodes, (old self).goals(), @goals(), group)
    }
  } by {
    has_no_dependents(nodes, leaving, ids, group)
    only_unneeded_left(nodes, (old self).goals(), before, @goals(), unused, group)
  }
}

// Takes down those of these components that are up, for another's sake.
fn Plan.displace(edit self, nodes: [Node], ids: [Id]) {
  proved require is_two_way(nodes) and is_sound(nodes, @goals())
  claim is_sound(nodes, @goals()) and only_takes_down((old self).goals(), @goals())
  claim every id, goal in (old self).goals() {
    if has_name(goal) { has_name(@goals()[id]) }
  }

  claim every group: [Id] {
    if can_run_together(nodes, group) and every id in ids { not group.has(id) } {
      spares(nodes, (old self).goals(), @goals(), group)
    }
  }

  @take_down(nodes, turned_off: [], giving_way: @up_among(ids))
}
