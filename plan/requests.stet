// How a request or an adoption changes the goals.

part of plan

// The components that one request names.
pub data Targets {
  // The starts and the restarts, in the request's order.
  ups: Set<Id> = Set(),
  starts: Set<Id> = Set(),
  stops: Set<Id> = Set(),
  restarts: Set<Id> = Set(),
}

pub fn Targets.add_start(edit self, id: Id) {
  @ups.add(id)
  @starts.add(id)
}

pub fn Targets.add_restart(edit self, id: Id) {
  @ups.add(id)
  @restarts.add(id)
}

pub type Contradiction =
  // The request needs this component to be running, and also asks for it to stop.
  | needed_and_stopped(Text)
  // The request needs both of these components to be running.
  | conflict(Text, Text)

Contradiction is Shown {
  fn text(self) -> Text {
    match self {
      :needed_and_stopped(name) => "the request both needs and stops {name}"
      :conflict(first, second) => "the request needs {first} and {second}, which conflict"
    }
  }
}

// Returns all that has to run for a request to be met.
pub fn required_for(nodes: [Node], targets: Targets) -> Set<Id> fails Contradiction {
  proved require is_two_way(nodes) and every id in targets.ups { id < nodes.size }
  claim succeeds == any group: [Id] { targets.are_met_by(nodes, group) }
  claim if succeeds { targets.require_just(nodes, result) }

  required = with_requirements(nodes, targets.ups.keys())
  proof required_are_needed(nodes, required.keys(), targets.ups.keys())
  prove every group: [Id] {
    if targets.are_met_by(nodes, group) {
      every id in required { group.has(id) }
    }
  } by {
    // Any group that meets the request has all that the search found, so a clash there refuses it.
    has_all_required(nodes, required.keys(), targets.ups.keys(), group)
  }

  if targets.stops.keys().first_where(id => required.has(id)) is some(id) {
    fail :needed_and_stopped(nodes[id].name)
  }

  if conflict_within(nodes, required) is some((first, second)) {
    fail :conflict(nodes[first].name, nodes[second].name)
  }

  proof keys_can_run_together(nodes, required)
  prove targets.are_met_by(nodes, required.keys())
  required
}

// Merges a request into the plan. Where it contradicts earlier requests, it wins. Returns the
// wanted components that were shed.
pub fn Plan.apply(
  edit self,
  nodes: [Node],
  states: States,
  targets: Targets,
  take required: Set<Id>,
) -> List<Id> {
  proved require is_two_way(nodes) and is_sound(nodes, @goals())
  proved require targets.require_just(nodes, required)
  proved require every id in targets.stops { id < nodes.size }
  claim is_sound(nodes, @goals())
  claim every id in targets.ups {
    is_meant_to_run(@goals(), id) and has_all_it_needs(nodes, @goals(), id)
  }

  claim every id in targets.ups {
    if targets.starts.has(id) { @goals()[id] == :requested }
  }

  claim every id in targets.stops { id < nodes.size and @goals()[id] == :off }
  claim every group: [Id] {
    if targets.are_met_by(nodes, group) { spares(nodes, (old self).goals(), @goals(), group) }
  }

  claim every id: Id {
    if is_newly_requested((old self).goals(), @goals(), id) { targets.ups.has(id) }
  }

  claim displaces_only_requested((old self).goals(), @goals())
  claim holds_no_more((old self).goals(), @goals())
  claim off_stays_off_or_comes_up((old self).goals(), @goals())
  claim every id, goal in (old self).goals() {
    targets.stops.has(id) or survives_request(goal, @goals()[id])
  }

  spec needed = required.keys()
  prove targets.are_met_by(nodes, needed)
  restarted_helpers =
    targets.ups.keys().filter(id => { @intents[id].goal == :helper and not targets.starts.has(id) })

  @make_room_for(nodes, targets.ups.keys(), required, targets.stops.keys(), :request)
  spec between = @goals()
  prove every id in restarted_helpers { targets.ups.has(id) }
  prove every id: Id {
    if is_newly_requested((old self).goals(), between, id) { targets.ups.has(id) }
  }

  @end_runs(nodes, states, targets.restarts.keys() + @stuck_among(states, required))
  prove every id, goal in (old self).goals() {
    targets.stops.has(id) or survives_request(goal, between[id])
  }

  // Wants come after that, so that none is shed for a rival that's no longer needed.
  shed = @add_wants(nodes, states, required, :request, (id, _) => not targets.stops.has(id))
  @return_to_helpers(nodes, restarted_helpers)
  prove every group: [Id] {
    if targets.are_met_by(nodes, group) { spares(nodes, (old self).goals(), @goals(), group) }
  } by {
    still_spares(nodes, (old self).goals(), between, @goals(), group)
  }

  prove every id in needed { is_meant_to_run(@goals(), id) }
  proof none_come_back(nodes, (old self).goals(), @goals(), targets)
  shed
}

// Ends the present runs of these components, and of all that require them, which brings back any
// that are held. One that isn't mid-run will get a new run anyway, if it gets one at all.
fn Plan.end_runs(edit self, nodes: [Node], states: States, ids: [Id]) {
  proved require is_sound(nodes, @goals())
  claim is_sound(nodes, @goals()) and only_revives((old self).goals(), @goals())

  runs = graph.reachable(ids.filter(id => states.is_mid_run(id)), id => {
    users = nodes[id].required_by.filter(user => states.is_mid_run(user))
    if not @is_stuck(states, id) or not @is_up(id) { return users }

    // It's to start again, so whatever is dead under it has to come back too.
    users + nodes[id].requires.filter(other => @is_stuck(states, other))
  })

  for id in runs { @set_stale(id, true) }
  @set_goals(runs.keys().filter(id => @is_held(id)), :helper)
  proof sound_after_reviving(nodes, (old self).goals(), @goals())
}

// Restarting a helper leaves it a helper, unless the same request took its last user away.
fn Plan.return_to_helpers(edit self, nodes: [Node], ids: [Id]) {
  proved require is_two_way(nodes) and is_sound(nodes, @goals())
  proved require every id in ids { is_up(@goals(), id) }
  claim is_sound(nodes, @goals())
  claim every id, goal in (old self).goals() {
    if ids.has(id) { is_meant_to_run(@goals(), id) } else { @goals()[id] == goal }
  }

  @set_goals(ids, :helper)
  spec between = @goals()
  proof doubtful_after_demoting(nodes, (old self).goals(), between, ids)
  unused = @unused_helpers(nodes, ids)
  stranded = ids.filter(id => unused.has(id))

  // The topmost keep the rest in use, so those are still helpers.
  named = @topmost(nodes, stranded)
  @set_goals(named, :requested)
  proof none_idle_after_promoting(nodes, between, @goals(), ids, unused.keys(), stranded, named)
}

// No start is handed out on a run that has to end, but an adoption may find itself on one. Then the
// runs that it takes over have to end too.
pub fn Plan.inherit_restarts(edit self, nodes: [Node], adopted: Set<Id>) {
  claim @goals() == (old self).goals()

  lowest = adopted.keys().filter(id => nodes[id].requires.any(other => @intents[other].is_stale))
  stale = graph.reachable(lowest, id => nodes[id].required_by.filter(user => adopted.has(user)))
  for id in stale { @set_stale(id, true) }
}
