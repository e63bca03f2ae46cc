// Keeps a goal for each component, and works out how a request changes the goals.
//
// There's no queue of jobs. A component's job is the difference between its state and its goal, so
// requests that overlap merge just by setting the same goals.

part proofs/plan

import graph
import ./relations {
  Id, Node, can_run_together, has_all_it_uses, ids_below, is_two_way, leads_to, needs, stay_inside,
}
import ./survey { Survey }

// A requested component was asked for by name. A helper is only up for the sake of others. If one
// of them is taken down without being stopped by name, a failed stop may still keep it as what it
// was. Until then, the requested one is displaced, and the helper is released. A stopped one never
// ran, was stopped by name or was given up, so a failed stop only keeps it as a requirement.
//
// A held one is dead and isn't to come back, but a failed stop has kept something running on it.
// It's up like a helper, to keep its requirements and hold off its rivals, but no want keeps it.
pub table Goal | is_up: Bool | is_meant_to_run: Bool | is_helper: Bool {
  requested    | true        | true                  | false
  helper       | true        | true                  | true
  held         | true        | false                 | true
  released     | false       | false                 | false
  displaced    | false       | false                 | false
  stopped      | false       | false                 | false
}

pub data Intent {
  goal: Goal = :stopped,
  // The component's present run has to end, even if its goal is to be up. A dead component's run
  // lasts until all that require it have stopped, so it's stale unless a failed stop has kept one.
  is_stale: Bool = false,
}

// The components that one request names.
pub data Targets {
  // The starts and the restarts, in the request's order.
  ups: Set<Id> = Set(),
  starts: Set<Id> = Set(),
  stops: Set<Id> = Set(),
  restarts: Set<Id> = Set(),
}

pub fn Targets.add_start(edit self, id: Id) {
  @ups.add(id)
  @starts.add(id)
}

pub fn Targets.add_restart(edit self, id: Id) {
  @ups.add(id)
  @restarts.add(id)
}

// The group could run together, and has all that's to be up and nothing that's to stop.
pub spec fn Targets.are_met_by(self, nodes: [Node], group: [Id]) -> Bool {
  can_run_together(nodes, group)
    and (every id in @ups { group.has(id) })
    and every id in @stops { not group.has(id) }
}

pub type Contradiction =
  // The request needs this component to be running, and also asks for it to stop.
  | needed_and_stopped(Text)
  // The request needs both of these components to be running.
  | conflict(Text, Text)

Contradiction is Shown {
  fn text(self) -> Text {
    match self {
      :needed_and_stopped(name) => "the request both needs and stops {name}"
      :conflict(first, second) => "the request needs {first} and {second}, which conflict"
    }
  }
}

// `is_sound` says what it always keeps.
pub type Plan {
  pub readonly intents: List<Intent>,
  earlier: Map<Id, Intent> = Map(),
  // Those that have died, and don't count as stopped yet.
  pub readonly dead: Set<Id> = Set(),
  // Those, and all that require them and haven't stopped.
  pub readonly broken: Set<Id> = Set(),
}

pub fn Plan.new(component_count: Size) -> Plan {
  claim result.goals().size == component_count and every goal in result.goals() { goal == :stopped }

  Plan { intents: List.filled(component_count, Intent {}) }
}

// Merges a request into the plan. Where it contradicts earlier requests, it wins. Returns the
// wanted components that were shed.
pub fn Plan.apply(edit self, nodes: [Node], targets: Targets, has_run: fn(Id) -> Bool) -> List<Id>
    fails Contradiction {
  proved require is_two_way(nodes) and is_sound(nodes, @goals())
  proved require every id in targets.ups { id < nodes.size }
  proved require every id in targets.stops { id < nodes.size }
  claim is_sound(nodes, @goals())
  claim if fails { identical(self, old self) }
  claim succeeds == any group: [Id] { targets.are_met_by(nodes, group) }
  claim if succeeds {
    (every id in targets.ups {
      is_meant_to_run(@goals(), id) and has_all_it_needs(nodes, @goals(), id)
    })
      and (every id in targets.ups {
        if targets.starts.has(id) { @goals()[id] == :requested }
      })
      and every id in targets.stops { id < nodes.size and @goals()[id] == :stopped }
  }

  claim every group: [Id] {
    if targets.are_met_by(nodes, group) { spares(nodes, (old self).goals(), @goals(), group) }
  }

  claim every id: Id {
    if is_newly_requested((old self).goals(), @goals(), id) { targets.ups.has(id) }
  }

  claim displaces_only_requested((old self).goals(), @goals())
  claim holds_no_more((old self).goals(), @goals())
  claim stays_stopped_until_up((old self).goals(), @goals())
  claim every id, goal in (old self).goals() {
    targets.stops.has(id) or survives_request(goal, @goals()[id])
  }

  required = required_for(nodes, targets)
  spec needed = required.keys()
  prove targets.are_met_by(nodes, needed)
  restarted_helpers =
    targets.ups.keys().filter(id => { @intents[id].goal == :helper and not targets.starts.has(id) })

  @make_room_for(nodes, targets.ups.keys(), required, targets.stops.keys())
  spec between = @goals()
  prove every id in restarted_helpers { targets.ups.has(id) }
  prove every id: Id {
    if is_newly_requested((old self).goals(), between, id) { targets.ups.has(id) }
  }

  @end_runs(nodes, targets.restarts.keys() + @kept_among(required), has_run)
  prove every id, goal in (old self).goals() {
    targets.stops.has(id) or survives_request(goal, between[id])
  }

  // Wants come after that, so that none is shed for a rival that's no longer needed.
  shed = @add_wants(nodes, required, (id, _) => not targets.stops.has(id)).shed
  @return_to_helpers(nodes, restarted_helpers)
  prove every group: [Id] {
    if targets.are_met_by(nodes, group) { spares(nodes, (old self).goals(), @goals(), group) }
  } by {
    still_spares(nodes, (old self).goals(), between, @goals(), group)
  }

  prove every id in needed { is_meant_to_run(@goals(), id) }
  proof none_come_back(nodes, (old self).goals(), @goals(), targets)
  shed
}

// Returns all that has to run for a request to be met.
pub fn required_for(nodes: [Node], targets: Targets) -> Set<Id> fails Contradiction {
  proved require is_two_way(nodes) and every id in targets.ups { id < nodes.size }
  claim succeeds == any group: [Id] { targets.are_met_by(nodes, group) }
  claim if succeeds {
    targets.are_met_by(nodes, result.keys())
      and is_required_by(nodes, result.keys(), targets.ups.keys())
  }

  claim if succeeds {
    every group: [Id] {
      if targets.are_met_by(nodes, group) {
        every id in result { group.has(id) }
      }
    }
  }

  claim if succeeds {
    every id: Id {
      result.has(id) == any user in targets.ups { needs(nodes, user, id) }
    }
  }

  required = with_requirements(nodes, targets.ups.keys())
  proof required_are_needed(nodes, required.keys(), targets.ups.keys())
  prove every group: [Id] {
    if targets.are_met_by(nodes, group) {
      every id in required { group.has(id) }
    }
  } by {
    has_all_required(nodes, required.keys(), targets.ups.keys(), group)
  }

  if targets.stops.keys().first_where(id => required.has(id)) is some(id) {
    fail :needed_and_stopped(nodes[id].name)
  }

  if conflict_within(nodes, required) is some((first, second)) {
    fail :conflict(nodes[first].name, nodes[second].name)
  }

  proof keys_can_run_together(nodes, required)
  prove targets.are_met_by(nodes, required.keys())
  required
}

// Restarting a helper leaves it a helper, unless the same request took its last user away.
fn Plan.return_to_helpers(edit self, nodes: [Node], ids: [Id]) {
  proved require is_two_way(nodes) and is_sound(nodes, @goals())
  proved require every id in ids { is_up(@goals(), id) }
  claim is_sound(nodes, @goals())
  claim every id, goal in (old self).goals() {
    if ids.has(id) { is_meant_to_run(@goals(), id) } else { @goals()[id] == goal }
  }

  @set_goals(ids, :helper)
  spec between = @goals()
  proof doubtful_after_demoting(nodes, (old self).goals(), between, ids)
  unused = @unused_helpers(nodes, ids)
  stranded = ids.filter(id => unused.has(id))

  // The topmost keep the rest in use, so those are still helpers.
  named = @topmost(nodes, stranded)
  @set_goals(named, :requested)
  proof none_idle_after_promoting(nodes, between, @goals(), ids, unused.keys(), stranded, named)
}

// Of these helpers, returns those that none of the others leads to, except around a cycle.
fn Plan.topmost(self, nodes: [Node], helpers: [Id]) -> List<Id> {
  proved require is_two_way(nodes) and @intents.size == nodes.size
  proved require every id in helpers { is_up(@goals(), id) }
  claim every id in result { helpers.has(id) }
  claim leads_to_all(nodes, @goals(), result, helpers)

  // A pass in each direction leaves just one from each cycle at the top. Whatever leads to that one
  // is on the same cycle.
  once = @without_helpers_of_earlier(nodes, helpers)
  leaders = @without_helpers_of_earlier(nodes, once.reversed())
  cycles = graph.reachable(leaders, id => {
    @up_among(nodes[id].required_by + if @is_held(id) { [] } else { nodes[id].wanted_by })
  })

  helpers.filter(id => cycles.has(id))
}

// Leaves out each component that an earlier one leads to, through helpers.
fn Plan.without_helpers_of_earlier(self, nodes: [Node], ids: [Id]) -> List<Id> {
  proved require stay_inside(nodes) and @intents.size == nodes.size
  proved require every id in ids { is_up(@goals(), id) }
  claim every id in result { ids.has(id) }
  claim leads_to_all(nodes, @goals(), result, ids)

  var kept = List<Id>(), reached = Set<Id>()
  for id in ids {
    invariant leads_to_all(nodes, @goals(), kept, reached.keys())

    if reached.has(id) { continue }
    kept.push(id)
    found = @with_missing_helpers(nodes, id, reached)
    prove every group: [Id] {
      if is_unneeded(nodes, @goals(), group) and not group.has(id) {
        every each in found { not group.has(each) }
      }
    } by {
      helpers_are_needed(nodes, @goals(), found.keys(), [id], group)
    }

    reached.add_all(found)
  }

  kept
}

// Decides what becomes of a component whose start failed. Returns whether it uses a retry.
pub fn Plan.start_failed(edit self, nodes: [Node], id: Id, has_retry: Bool) -> Bool {
  proved require is_two_way(nodes) and is_sound(nodes, @goals()) and id < nodes.size
  claim is_sound(nodes, @goals())
  claim result == (has_retry and is_up((old self).goals(), id) and not (old @intents)[id].is_stale)
  claim if result or (old @intents)[id].is_stale {
    @goals() == (old self).goals()
  } else {
    not is_up(@goals(), id)
  }

  claim every group: [Id] {
    if can_run_together(nodes, group) and not group.has(id) {
      spares(nodes, (old self).goals(), @goals(), group)
    }
  }

  claim only_gives_up((old self).goals(), @goals(), id)

  is_retried = @retry_or_give_up(nodes, id, has_retry)
  @set_stale(id, false)
  is_retried
}

// Ends the runs of a component that died and of all that require it, and decides whether they come
// back. Returns whether it uses a retry.
pub fn Plan.died(
  edit self,
  nodes: [Node],
  id: Id,
  has_retry: Bool,
  has_run: fn(Id) -> Bool,
) -> Bool {
  proved require is_two_way(nodes) and is_sound(nodes, @goals()) and id < nodes.size
  claim is_sound(nodes, @goals()) and only_gives_up((old self).goals(), @goals(), id)
  claim if result {
    has_retry and is_up(@goals(), id) and not (old @intents)[id].is_stale
  }

  claim result or (old @intents)[id].is_stale or not is_up(@goals(), id)

  // Whatever runs on a stale component is stale already.
  runs = graph.reachable([id], each => {
    nodes[each].required_by.filter(user => has_run(user) and not @intents[user].is_stale)
  })

  // What a failed stop has kept on another dead component can't start again.
  @displace(nodes, @kept_among(runs))

  is_retried = @retry_or_give_up(nodes, id, has_retry)
  for each in runs { @set_stale(each, true) }
  is_retried
}

// Gives up on a component that died or failed to start, unless a restart was waiting for it, or
// it's meant to run and has a retry. Returns whether it uses that retry.
fn Plan.retry_or_give_up(edit self, nodes: [Node], id: Id, has_retry: Bool) -> Bool {
  proved require is_two_way(nodes) and is_sound(nodes, @goals()) and id < nodes.size
  claim is_sound(nodes, @goals()) and only_gives_up((old self).goals(), @goals(), id)
  claim result == (has_retry and is_up((old self).goals(), id) and not (old @intents)[id].is_stale)
  claim if result or (old @intents)[id].is_stale {
    @goals() == (old self).goals()
  } else {
    not is_up(@goals(), id)
  }

  claim every group: [Id] {
    if can_run_together(nodes, group) and not group.has(id) {
      spares(nodes, (old self).goals(), @goals(), group)
    }
  }

  if @intents[id].is_stale { return false }
  if has_retry and @is_up(id) { return true }
  @take_down(nodes, [id], [])
  false
}

// Notes that a component is dead. `is_active` says whether a component hasn't stopped.
pub fn Plan.mark_dead(edit self, nodes: [Node], id: Id, is_active: fn(Id) -> Bool) {
  proved require is_two_way(nodes) and id < nodes.size
  claim identical(@intents, old @intents)
  claim every each in @broken { (old @broken).has(each) or needs(nodes, each, id) }
  claim every each: Id { @dead.has(each) == (each == id or (old @dead).has(each)) }
  claim @broken.has(id) and every each in old @broken { @broken.has(each) }
  claim every each in @broken {
    (old @broken).has(each)
      or ((each == id or is_active(each))
        and each < nodes.size
        and every user in nodes[each].required_by { @broken.has(user) or not is_active(user) })
  }

  @dead.add(id)
  dependents = with_active_dependents(nodes, id, @broken, is_active)
  proof dependents_need_root(nodes, dependents.keys(), id)
  @broken.add_all(dependents)
}

// Returns a component, and the active ones that require it and aren't included yet.
fn with_active_dependents(
  nodes: [Node],
  root: Id,
  included: Set<Id>,
  is_active: fn(Id) -> Bool,
) -> Set<Id> {
  proved require stay_inside(nodes) and root < nodes.size
  claim result.has(root)
  claim depends_on(nodes, result.keys(), [root])
  claim every id in result { id < nodes.size and (id == root or is_active(id)) }
  claim every id in result.keys() {
    every user in nodes[id].required_by {
      result.has(user) or included.has(user) or not is_active(user)
    }
  }

  graph.reachable([root], id => active_users(nodes, id, included, is_active))
}

fn active_users(nodes: [Node], id: Id, included: Set<Id>, is_active: fn(Id) -> Bool) -> List<Id> {
  proved require stay_inside(nodes)
  claim every user in result { user < nodes.size and is_active(user) }
  claim id < nodes.size and every user in result { nodes[id].required_by.has(user) }
  claim id < nodes.size and every user in nodes[id].required_by {
    result.has(user) or included.has(user) or not is_active(user)
  }

  nodes[id].required_by.filter(user => is_active(user) and not included.has(user))
}

// Notes that a component has stopped, or that a dead one counts as stopped.
pub fn Plan.mark_stopped(edit self, id: Id) {
  claim identical(@intents, old @intents)
  claim every each: Id { @dead.has(each) == (each != id and (old @dead).has(each)) }
  claim every each: Id {
    @broken.has(each) == (each != id and (old @broken).has(each))
  }

  if @dead.is_empty() and @broken.is_empty() { return }
  @dead.swap_remove(id)
  @broken.swap_remove(id)
}

// Of a component that has a run, says whether a failed stop has kept that going on a dead one. The
// dead one's own run is kept too.
fn Plan.is_kept(self, id: Id) -> Bool { @broken.has(id) and not @intents[id].is_stale }

fn Plan.kept_among(self, group: Set<Id>) -> List<Id> {
  if @broken.is_empty() { [] } else { group.keys().filter(id => @is_kept(id)) }
}

// It's dead, and isn't to come back. A helper that changes hands is released for a moment, so its
// goal from before this call counts too.
fn Plan.stays_dead(self, id: Id) -> Bool {
  claim result or not is_held(@goals(), id)

  goal = @intents[id].goal
  if goal.is_up { return goal == :held }
  @dead.has(id) and not (@earlier.get(id)?.goal.is_meant_to_run else false)
}

// Accepts that a component is still running, and so gives up on all that waited for it to stop.
// That includes whatever is dead under it.
pub fn Plan.stop_failed(edit self, nodes: [Node], id: Id, has_run: fn(Id) -> Bool) {
  proved require is_two_way(nodes) and is_sound(nodes, @goals())
  proved require any group: [Id] { can_run_together(nodes, group) and group.has(id) }
  proved require not @dead.has(id)
  claim is_sound(nodes, @goals()) and is_up(@goals(), id)
  claim every group: [Id] {
    if can_run_together(nodes, group) and group.has(id) {
      spares_the_living(nodes, (old self).goals(), @goals(), group, @dead)
    }
  }

  claim every each in @dead {
    if needs(nodes, id, each) { is_held(@goals(), each) }
  }

  claim every each: Id {
    if is_held(@goals(), each) { is_held((old self).goals(), each) or @dead.has(each) }
  }

  claim every each: Id {
    if is_newly_requested((old self).goals(), @goals(), each) {
      each == id
        or ((old self).goals()[each] == :displaced
          and (needs(nodes, id, each) or (has_run(each) and leads_to(nodes, id, each))))
    }
  }

  claim every each, goal in (old self).goals() {
    if goal == :stopped and @goals()[each] != :stopped {
      needs(nodes, id, each) and is_up(@goals(), each)
    }
  }

  claim displaces_only_requested((old self).goals(), @goals())
  claim every each, goal in (old self).goals() {
    if has_name(goal) and not @dead.has(each) { has_name(@goals()[each]) }
  }

  required = with_requirements(nodes, [id])
  prove every group: [Id] {
    if can_run_together(nodes, group) and group.has(id) {
      every each in required { group.has(each) }
    }
  } by {
    has_all_required(nodes, required.keys(), [id], group)
  }

  // A new search doesn't find the proof without this step.
  proof keys_can_run_together(nodes, required)

  broken = required.filter(each => @broken.has(each))
  dead = required.keys().filter(each => @dead.has(each))
  given_up = dead.filter(each => @intents[each].goal.is_meant_to_run)
  for each in required {
    invariant identical(@dead, old @dead) and @goals() == (old self).goals()

    @set_stale(each, false)
  }

  prove every each in dead { @dead.has(each) }
  prove every each in given_up { dead.has(each) }
  prove every each in @dead {
    if needs(nodes, id, each) { dead.has(each) }
  }

  if @is_up(id) and dead.is_empty() { return }

  // It counts as named. As a helper, it would be found unneeded and stopped again, perhaps forever.
  // Those of its requirements that were displaced haven't gone down, so they're named again too.
  named = required.keys()
    .filter(each => each == id or (@intents[each].goal == :displaced and not @dead.has(each)))
  @make_room_for(nodes, named, required, [])
  spec raised = @goals()
  @set_goals(dead, :held)
  proof sound_after_holding(nodes, raised, @goals(), required.keys(), id)
  spec held = @goals()

  // All else that was to come back with them is given up too.
  dependents = @with_dependents(nodes, given_up).keys()
  @displace(nodes, missing_from(required, dependents))
  spec between = @goals()
  proof spares_requested(nodes, held, between, required.keys())
  proof requirements_are_up(nodes, between, required.keys(), [id])
  prove every each in required.keys() { between[each] == held[each] }
  spec needed = required.keys()

  // It keeps the wants that haven't begun to stop, unless they were stopped by name or require one
  // of the dead. Those that were displaced haven't gone down either.
  wants = @add_wants(
    nodes,
    required,
    (each, goal) => (goal.is_up or (goal != :stopped and has_run(each)))
      and not nodes[each].requires.any(other => broken.has(other)),
  )
  spec kept = @goals()
  @set_goals(wants.were_displaced, :requested)
  proof sound_after_naming(nodes, kept, @goals())
  prove every each in wants.were_displaced { leads_to(nodes, id, each) } by {
    prove every group: [Id] {
      if has_all_it_uses(nodes, group) and group.has(id) { group.has(each) }
    } by {
      uses_all_required(nodes, needed, [id], group)
    }
  }

  prove identical(@dead, old @dead)
  prove every each in dead { is_held(@goals(), each) }
  prove every group: [Id] {
    if can_run_together(nodes, group) and group.has(id) {
      spares_the_living(nodes, (old self).goals(), @goals(), group, @dead)
    }
  } by {
    prove every living: [Id] {
      if is_living_part(nodes, living, group, @dead) {
        spares(nodes, (old self).goals(), @goals(), living)
      }
    } by {
      has_no_dependents(nodes, dependents, given_up, living)
      spares_part(nodes, (old self).goals(), raised, held, between, group, living)
      still_spares(nodes, (old self).goals(), between, @goals(), living)
    }
  }
}

// Ends the present runs of these components, and of all that require them, which brings back any
// that are held. `has_run` says whether a component is starting, running or dead. Any other will
// get a new run anyway, if it gets one at all.
fn Plan.end_runs(edit self, nodes: [Node], ids: [Id], has_run: fn(Id) -> Bool) {
  proved require is_sound(nodes, @goals())
  claim is_sound(nodes, @goals()) and only_revives((old self).goals(), @goals())

  runs = graph.reachable(ids.filter(has_run), id => {
    users = nodes[id].required_by.filter(has_run)
    if not @is_kept(id) or not @is_up(id) { return users }

    // It's to start again, so whatever is dead under it has to come back too.
    users + nodes[id].requires.filter(other => @is_kept(other))
  })

  for id in runs { @set_stale(id, true) }
  @set_goals(runs.keys().filter(id => @is_held(id)), :helper)
  proof sound_after_reviving(nodes, (old self).goals(), @goals())
}

// Notes that a component's stop has been handed out, or that a dead one counts as stopped. That
// cancels no job, so it isn't recorded.
pub fn Plan.run_ended(edit self, id: Id) {
  claim @goals() == (old self).goals()
  claim every at, intent in @intents {
    if intent.is_stale { (old @intents)[at].is_stale }
  }

  @intents[id].is_stale = false
}

// Notes that these components have been adopted. No start is handed out on a run that has to end,
// but an adoption may find itself on one, and then its run has to end too.
pub fn Plan.runs_adopted(edit self, nodes: [Node], ids: Set<Id>) {
  claim @goals() == (old self).goals()

  lowest = ids.keys().filter(id => nodes[id].requires.any(other => @intents[other].is_stale))
  stale = graph.reachable(lowest, id => nodes[id].required_by.filter(user => ids.has(user)))
  for id in ids { @intents[id].is_stale = stale.has(id) }
}

// Brings up the named components and all that they require, and takes down their rivals along with
// the stops.
fn Plan.make_room_for(edit self, nodes: [Node], named: [Id], required: Set<Id>, stops: [Id]) {
  proved require is_two_way(nodes) and is_sound(nodes, @goals())
  proved require is_required_by(nodes, required.keys(), named)
    and can_run_together(nodes, required.keys())
  proved require every id in named { required.has(id) }
  proved require every id in stops { id < nodes.size and not required.has(id) }
  claim is_sound(nodes, @goals())
  claim every id in named { id < nodes.size and @goals()[id] == :requested }
  claim every id in required { is_meant_to_run(@goals(), id) }
  claim every id in stops { @goals()[id] == :stopped }
  claim every group: [Id] {
    if can_run_together(nodes, group)
        and (every id in required { group.has(id) })
        and every id in stops { not group.has(id) } {
      spares(nodes, (old self).goals(), @goals(), group)
    }
  }

  claim every id: Id {
    if is_newly_requested((old self).goals(), @goals(), id) { named.has(id) }
  }

  claim displaces_only_requested((old self).goals(), @goals())
  claim holds_no_more((old self).goals(), @goals())
  claim every id, goal in (old self).goals() {
    if goal == :stopped and not required.has(id) { @goals()[id] == :stopped }
  }

  claim every id, goal in (old self).goals() {
    if has_name(goal) and not stops.has(id) {
      has_name(@goals()[id]) or (goal == :displaced and required.has(id))
    }
  }

  @set_goals(named, :requested)
  @bring_up(required)
  rivals = @rivals_up(nodes, required)
  spec leaving = stops + rivals
  spec raised = @goals()
  prove every id in named { raised[id] == :requested }
  prove every id in 0..nodes.size {
    is_up(raised, id) == (is_up((old self).goals(), id) or required.keys().has(id))
  }

  prove every id in leaving { not required.keys().has(id) }
  proof none_idle_after_adding(nodes, (old self).goals(), raised, required.keys(), named)
  @take_down(nodes, stops, rivals)
  proof spares_requested(nodes, raised, @goals(), required.keys())
  prove every id in required.keys() {
    if raised[id] == :requested { @goals()[id] == :requested }
  }

  prove every group: [Id] {
    if can_run_together(nodes, group)
        and (every id in required { group.has(id) })
        and every id in stops { not group.has(id) } {
      spares(nodes, (old self).goals(), @goals(), group)
    }
  } by {
    prove every id in leaving { not group.has(id) }
    spares_from_less(nodes, (old self).goals(), raised, @goals(), group)
  }

  proof requirements_are_up(nodes, @goals(), required.keys(), named)
  prove every id in required.keys() {
    every other in nodes[id].conflicts { not is_up(@goals(), other) }
  }

  proof still_no_rivals(nodes, (old self).goals(), @goals(), required.keys())
}

fn Plan.rivals_up(self, nodes: [Node], group: Set<Id>) -> List<Id> {
  proved require is_two_way(nodes)
    and @intents.size == nodes.size
    and every id in group { id < nodes.size }
  claim every id in result {
    id < nodes.size
      and is_up(@goals(), id)
      and any other in group { nodes[other].conflicts.has(id) }
  }

  claim every id in group {
    every other in nodes[id].conflicts { result.has(other) or not is_up(@goals(), other) }
  }

  group.keys().flat_map(id => @up_among(nodes[id].conflicts))
}

// The wanted components that were shed, and those of the new helpers that had been displaced.
data AddedWants { shed: List<Id>, were_displaced: List<Id> }

// Brings up what the included components want, then what those want, and so on, as helpers. A
// wanted component comes with all that it requires or not at all.
fn Plan.add_wants(
  edit self,
  nodes: [Node],
  take included: Set<Id>,
  is_allowed: fn(Id, Goal) -> Bool,
) -> AddedWants {
  proved require is_two_way(nodes) and is_sound(nodes, @goals())
  proved require every id in included { is_up(@goals(), id) }
  claim is_sound(nodes, @goals())

  // A want never stops anything.
  claim every id, goal in (old self).goals() {
    if goal.is_up or not is_allowed(id, goal) { @goals()[id] == goal }
  }

  claim only_adds_helpers((old self).goals(), @goals())
  claim were_brought_back((old self).goals(), @goals(), result.were_displaced)
  claim every group: [Id] {
    if has_all_it_uses(nodes, group) and every id in old included { group.has(id) } {
      every id in result.were_displaced { group.has(id) }
    }
  }

  var shed = Set<Id>(), were_displaced = List<Id>(), survey = Survey.new(), visited = 0
  while visited < included.size {
    invariant were_brought_back((old self).goals(), @goals(), were_displaced)
    invariant every id in were_displaced { included.has(id) }
    invariant are_reached_from(nodes, old included, included)
    invariant only_adds_helpers((old self).goals(), @goals())
    invariant is_sound(nodes, @goals()) and every id in included { is_up(@goals(), id) }
    invariant every id, goal in (old self).goals() {
      if goal.is_up or not is_allowed(id, goal) { @goals()[id] == goal }
    }

    wanter = included.key_at(visited)
    visited += 1
    for wanted in nodes[wanter].wants {
      invariant is_up(@goals(), wanter) and included.has(wanter)
      invariant were_brought_back((old self).goals(), @goals(), were_displaced)
      invariant every id in were_displaced { included.has(id) }
      invariant are_reached_from(nodes, old included, included)
      invariant only_adds_helpers((old self).goals(), @goals())
      invariant is_sound(nodes, @goals()) and every id in included { is_up(@goals(), id) }
      invariant every id, goal in (old self).goals() {
        if goal.is_up or not is_allowed(id, goal) { @goals()[id] == goal }
      }

      if included.has(wanted) or shed.has(wanted) { continue }

      // Only shedding can go through a component twice, so most calls need no survey.
      if not shed.is_empty()
          and survey.rules_out(nodes, wanted, included, id => @can_come_up(nodes, id, is_allowed)) {
        shed.add(wanted)
        continue
      }

      group = with_missing_requirements(nodes, wanted, included)
      fits = group.all(id => @can_come_up(nodes, id, is_allowed))
      if fits and conflict_within(nodes, group) is none {
        spec before = @goals()
        prove every id in group.keys() { not is_held(before, id) }
        prove every id in group.keys() {
          every other in nodes[id].conflicts { not is_up(before, other) and not group.has(other) }
        }

        prove every id in group.keys() {
          every other in nodes[id].requires { is_up(before, other) or group.has(other) }
        }

        spec listed = were_displaced
        displaced = @displaced_among(group)
        were_displaced.extend(displaced)
        prove every id: Id {
          were_displaced.has(id) == (listed.has(id) or displaced.has(id))
        }

        @bring_up(group)
        prove were_brought_back((old self).goals(), @goals(), were_displaced)
        proof group_joined(nodes, before, @goals(), group)
        prove is_up(before, wanter) and is_user(nodes, @goals(), wanter, wanted)
        proof none_idle_after_adding(nodes, before, @goals(), group.keys(), [wanted])
        prove every all: [Id] {
          if has_all_it_uses(nodes, all) and all.has(wanter) {
            every id in group { all.has(id) }
          }
        } by {
          uses_all_required(nodes, group.keys(), [wanted], all)
        }

        survey.note_up(nodes, group)
        included.add_all(group)
      } else {
        shed.add(wanted)
      }
    }
  }

  AddedWants { shed: shed.into_list(), were_displaced }
}

// Says whether a want may bring this one up, leaving aside what it requires.
fn Plan.can_come_up(self, nodes: [Node], id: Id, is_allowed: fn(Id, Goal) -> Bool) -> Bool {
  is_allowed(id, @intents[id].goal) and not @has_rival_up(nodes[id]) and not @stays_dead(id)
}

fn conflict_within(nodes: [Node], group: Set<Id>) -> (Id, Id)? {
  claim if result is some((first, second)) {
    first < nodes.size
      and group.has(first)
      and group.has(second)
      and nodes[first].conflicts.has(second)
  }

  claim if result is none {
    every id in group {
      id < nodes.size and every other in nodes[id].conflicts { not group.has(other) }
    }
  }

  for id in group {
    if nodes[id].conflicts.first_where(other => group.has(other)) is some(rival) {
      return (id, rival)
    }
  }

  none
}

// Plans to stop these components, all that require them, and the helpers that only they needed.
// All but the stops are only displaced or released.
fn Plan.take_down(edit self, nodes: [Node], stops: [Id], rivals: [Id]) {
  spec ids = stops + rivals

  proved require is_two_way(nodes) and has_requirements(nodes, @goals())
  proved require every id in ids { id < nodes.size }
  proved require every id in rivals { is_up(@goals(), id) }
  proved require has_no_idle_helpers(nodes, @goals())
  claim has_requirements(nodes, @goals()) and has_no_idle_helpers(nodes, @goals())
  claim every id in ids { not is_up(@goals(), id) }
  claim every id, goal in @goals() {
    if goal.is_up { (old self).goals()[id] == goal }
  }

  claim every id in stops { @goals()[id] == :stopped }
  claim displaces_only_requested((old self).goals(), @goals())
  claim keeps_stopped((old self).goals(), @goals())
  claim every id, goal in (old self).goals() {
    if has_name(goal) and not stops.has(id) { has_name(@goals()[id]) }
  }

  claim every group: [Id] {
    if can_run_together(nodes, group) and every id in ids { not group.has(id) } {
      spares(nodes, (old self).goals(), @goals(), group)
    }
  }

  leaving = @with_dependents(nodes, stops + rivals).keys()
  requested = leaving.filter(id => @intents[id].goal == :requested)
  @set_goals(leaving, :released)
  @set_goals(requested, :displaced)
  @set_goals(stops, :stopped)
  proof dependents_left(nodes, (old self).goals(), @goals(), leaving)
  served = @helpers_of_all(nodes, leaving)
  proof doubtful_after_leaving(nodes, (old self).goals(), @goals(), leaving, served)
  unused = @unused_helpers(nodes, served).keys()
  spec before = @goals()
  @set_goals(unused, :released)
  proof unneeded_left(nodes, before, @goals(), unused)
  proof none_idle_after_releasing(nodes, before, @goals(), unused)
  prove every group: [Id] {
    if can_run_together(nodes, group) and every id in ids { not group.has(id) } {
      spares(nodes, (old self).goals(), @goals(), group)
    }
  } by {
    has_no_dependents(nodes, leaving, ids, group)
    only_unneeded_left(nodes, (old self).goals(), before, @goals(), unused, group)
  }
}

// Takes down those of these components that are up, for another's sake.
fn Plan.displace(edit self, nodes: [Node], ids: [Id]) {
  proved require is_two_way(nodes) and is_sound(nodes, @goals())
  claim is_sound(nodes, @goals()) and only_takes_down((old self).goals(), @goals())
  claim every id, goal in (old self).goals() {
    if has_name(goal) { has_name(@goals()[id]) }
  }

  claim every group: [Id] {
    if can_run_together(nodes, group) and every id in ids { not group.has(id) } {
      spares(nodes, (old self).goals(), @goals(), group)
    }
  }

  @take_down(nodes, [], @up_among(ids))
}

fn Plan.with_dependents(self, nodes: [Node], ids: [Id]) -> Set<Id> {
  proved require stay_inside(nodes)
    and @intents.size == nodes.size
    and every id in ids { id < nodes.size }
  claim every id in ids { result.has(id) }
  claim every id in result { id < nodes.size }
  claim every id in result { ids.has(id) or is_up(@goals(), id) }
  claim depends_on(nodes, result.keys(), ids)
  claim every id in result.keys() {
    every user in nodes[id].required_by { result.has(user) or not is_up(@goals(), user) }
  }

  found = graph.reachable(ids, id => @up_among(nodes[id].required_by))
  prove every id in found.keys() { id < nodes.size }
  found
}

// Returns these components, their helpers, the helpers of those, and so on.
fn Plan.with_helpers(self, nodes: [Node], ids: [Id]) -> Set<Id> {
  proved require stay_inside(nodes)
    and @intents.size == nodes.size
    and every id in ids { id < nodes.size }
  claim every id in ids { result.has(id) }
  claim every id in result { id < nodes.size }
  claim are_helpers_of(nodes, @goals(), result.keys(), ids)
  claim every id in result.keys() {
    every other, goal in @goals() {
      if goal.is_helper and is_user(nodes, @goals(), id, other) { result.has(other) }
    }
  }

  graph.reachable(ids, id => @helpers_of(nodes[id]))
}

// The same for one component, leaving out the helpers that are already included.
fn Plan.with_missing_helpers(self, nodes: [Node], root: Id, included: Set<Id>) -> Set<Id> {
  proved require stay_inside(nodes) and @intents.size == nodes.size and root < nodes.size
  claim result.has(root)
  claim are_helpers_of(nodes, @goals(), result.keys(), [root])

  graph.reachable([root], id => @missing_helpers_of(nodes[id], included))
}

fn Plan.missing_helpers_of(self, node: Node, included: Set<Id>) -> List<Id> {
  claim every id in result {
    id < @goals().size and @goals()[id].is_helper and keeps_up(node, @goals(), id)
  }

  missing_from(included, @helpers_of(node))
}

fn Plan.helpers_of_all(self, nodes: [Node], ids: [Id]) -> List<Id> {
  proved require stay_inside(nodes)
    and @intents.size == nodes.size
    and every id in ids { id < nodes.size }
  claim every id in result { id < nodes.size and @goals()[id].is_helper }
  claim every id in ids {
    every other, goal in @goals() {
      if goal.is_helper and is_user(nodes, @goals(), id, other) { result.has(other) }
    }
  }

  ids.flat_map(id => @helpers_of(nodes[id]))
}

// Of these helpers and their own helpers, returns those that no requested component leads to.
// Helpers can want each other in a cycle, so counting their users wouldn't do.
fn Plan.unused_helpers(self, nodes: [Node], helpers: [Id]) -> Set<Id> {
  proved require is_two_way(nodes) and @intents.size == nodes.size
  proved require every id in helpers { id < nodes.size and @goals()[id].is_helper }
  proved require is_only_doubtful(nodes, @goals(), helpers)
  claim is_unneeded(nodes, @goals(), result.keys())
    and has_all_unneeded(nodes, @goals(), result.keys())

  in_doubt = @with_helpers(nodes, helpers)
  used_outside = @used_from_outside(nodes, in_doubt)
  used = @with_helpers(nodes, used_outside)
  unused = in_doubt.difference(used)

  proof rest_is_unneeded(nodes, @goals(), in_doubt, used, unused)
  proof unneeded_are_in_doubt(nodes, @goals(), helpers, in_doubt.keys())
  proof unneeded_are_unused(
    nodes,
    @goals(),
    in_doubt.keys(),
    used_outside,
    used.keys(),
    unused.keys(),
  )
  unused
}

fn Plan.used_from_outside(self, nodes: [Node], group: Set<Id>) -> List<Id> {
  proved require is_two_way(nodes) and every id in group { id < nodes.size }
  claim every id in result {
    group.has(id) and is_used_from_outside(nodes, @goals(), id, group.keys())
  }

  claim every id in group.keys() {
    result.has(id) or not is_used_from_outside(nodes, @goals(), id, group.keys())
  }

  group.keys().filter(id => @has_user_outside(nodes, id, group))
}

fn Plan.has_user_outside(self, nodes: [Node], id: Id, group: Set<Id>) -> Bool {
  proved require is_two_way(nodes) and id < nodes.size
  claim result == is_used_from_outside(nodes, @goals(), id, group.keys())

  nodes[id].required_by.any(user => @is_up(user) and not group.has(user))
    or (not @is_held(id) and nodes[id].wanted_by.any(user => @is_up(user) and not group.has(user)))
}

fn Plan.helpers_of(self, node: Node) -> List<Id> {
  claim every id in result {
    id < @goals().size and @goals()[id].is_helper and keeps_up(node, @goals(), id)
  }

  claim every id, goal in @goals() {
    if goal.is_helper and keeps_up(node, @goals(), id) { result.has(id) }
  }

  node.requires.filter(id => @intents.get(id)?.goal is some(:helper | :held))
    + node.wants.filter(id => @intents.get(id)?.goal == :helper)
}

// Returns the components whose intents differ since the last call, each with what it had before.
pub fn Plan.take_changes(edit self) -> Map<Id, Intent> {
  claim identical(@intents, old @intents)

  replace(edit @earlier, Map()).filter((id, intent) => intent != @intents[id])
}

fn Plan.is_up(self, id: Id) -> Bool {
  claim result == is_up(@goals(), id)

  @intents.get(id) is some(intent) and intent.goal.is_up
}

pub fn Plan.is_held(self, id: Id) -> Bool {
  claim result == is_held(@goals(), id)

  @intents[id].goal == :held
}

fn Plan.up_among(self, ids: [Id]) -> List<Id> {
  claim every id in ids { result.has(id) or not is_up(@goals(), id) }
  claim every id in result { ids.has(id) and is_up(@goals(), id) }

  ids.filter(id => @is_up(id))
}

fn Plan.displaced_among(self, group: Set<Id>) -> List<Id> {
  claim every id: Id {
    result.has(id) == (group.has(id) and id < @goals().size and @goals()[id] == :displaced)
  }

  group.keys().filter(id => @intents.get(id)?.goal == :displaced)
}

fn Plan.has_rival_up(self, node: Node) -> Bool {
  claim result == any id in node.conflicts { is_up(@goals(), id) }

  node.conflicts.any(id => @is_up(id))
}

fn Plan.bring_up(edit self, group: Set<Id>) {
  claim @goals().size == (old self).goals().size
  claim every id, goal in (old self).goals() {
    @goals()[id] == if group.has(id) and not goal.is_meant_to_run { :helper } else { goal }
  }

  @set_goals(group.keys().filter(id => not @intents[id].goal.is_meant_to_run), :helper)
}

fn Plan.set_goals(edit self, ids: [Id], goal: Goal) {
  claim @goals().size == (old self).goals().size
  claim every id, before in (old self).goals() {
    @goals()[id] == if ids.has(id) { goal } else { before }
  }

  for id in ids { @set_goal(id, goal) }
}

fn Plan.set_goal(edit self, id: Id, goal: Goal) {
  @remember(id)
  @intents[id].goal = goal
}

fn Plan.set_stale(edit self, id: Id, is_stale: Bool) {
  claim @goals() == (old self).goals()

  @remember(id)
  @intents[id].is_stale = is_stale
}

fn Plan.remember(edit self, id: Id) {
  if not @earlier.has(id) { @earlier[id] = @intents[id] }
}

fn with_requirements(nodes: [Node], ids: [Id]) -> Set<Id> {
  proved require stay_inside(nodes) and every id in ids { id < nodes.size }
  claim every id in ids { result.has(id) }
  claim every id in result {
    id < nodes.size and every other in nodes[id].requires { result.has(other) }
  }

  claim is_required_by(nodes, result.keys(), ids)

  graph.reachable(ids, id => nodes[id].requires)
}

// Returns a component, and those of its requirements that aren't included yet.
fn with_missing_requirements(nodes: [Node], root: Id, included: Set<Id>) -> Set<Id> {
  proved require stay_inside(nodes) and root < nodes.size
  claim result.has(root)
  claim every id in result { id < nodes.size }
  claim is_required_by(nodes, result.keys(), [root])
  claim every id in result.keys() {
    every other in nodes[id].requires { result.has(other) or included.has(other) }
  }

  found = graph.reachable([root], id => missing_from(included, nodes[id].requires))
  prove every id in found.keys() { id < nodes.size }
  found
}

fn missing_from(included: Set<Id>, ids: [Id]) -> List<Id> {
  claim every id in ids { result.has(id) or included.has(id) }
  claim every id in result { ids.has(id) }

  ids.filter(id => not included.has(id))
}

// The claims above are written in terms of these definitions, which are never compiled.

pub spec fn Plan.goals(self) -> [Goal] { @intents.map(intent => intent.goal) }

pub spec fn is_up(goals: [Goal], id: Id) -> Bool { id < goals.size and goals[id].is_up }

pub spec fn is_held(goals: [Goal], id: Id) -> Bool { id < goals.size and goals[id] == :held }

pub spec fn is_meant_to_run(goals: [Goal], id: Id) -> Bool {
  id < goals.size and goals[id].is_meant_to_run
}

// All that it requires, however indirectly, is meant to run.
pub spec fn has_all_it_needs(nodes: [Node], goals: [Goal], id: Id) -> Bool {
  opaque
  every other: Id {
    if needs(nodes, id, other) { is_meant_to_run(goals, other) }
  }
}

pub spec fn is_newly_requested(before: [Goal], after: [Goal], id: Id) -> Bool {
  id < before.size and id < after.size and before[id] != :requested and after[id] == :requested
}

// It counts as started by name, or will again if a failed stop keeps it.
pub spec fn has_name(goal: Goal) -> Bool { goal is :requested | :displaced }

// A component keeps its name, unless it was displaced and has been brought back as a helper.
pub spec fn survives_request(before: Goal, after: Goal) -> Bool {
  not has_name(before) or has_name(after) or (before == :displaced and after == :helper)
}

// Whatever is displaced now was requested before, or was already displaced.
pub spec fn displaces_only_requested(before: [Goal], after: [Goal]) -> Bool {
  after.size == before.size and every id, goal in before {
    if after[id] == :displaced { has_name(goal) }
  }
}

// What was stopped by name can't pass for something that was taken down for another's sake.
pub spec fn stays_stopped_until_up(before: [Goal], after: [Goal]) -> Bool {
  after.size == before.size and every id, goal in before {
    if goal == :stopped { after[id] == :stopped or after[id].is_up }
  }
}

spec fn keeps_stopped(before: [Goal], after: [Goal]) -> Bool {
  after.size == before.size and every id, goal in before {
    if goal == :stopped { after[id] == :stopped }
  }
}

spec fn holds_no_more(before: [Goal], after: [Goal]) -> Bool {
  after.size == before.size and every id, goal in before {
    if after[id] == :held { goal == :held }
  }
}

spec fn only_takes_down(before: [Goal], after: [Goal]) -> Bool {
  displaces_only_requested(before, after)
    and keeps_stopped(before, after)
    and every id, goal in after {
      if goal.is_up { before[id] == goal }
    }
}

// Nothing has come up or changed its kind, and only the one that went down may have lost its name.
pub spec fn only_gives_up(before: [Goal], after: [Goal], went_down: Id) -> Bool {
  only_takes_down(before, after) and every id, goal in before {
    if has_name(goal) and id != went_down { has_name(after[id]) }
  }
}

spec fn only_revives(before: [Goal], after: [Goal]) -> Bool {
  after.size == before.size and every id, goal in before {
    after[id] == goal or (goal == :held and after[id] == :helper)
  }
}

// The list has just those that were displaced, and are helpers now.
spec fn were_brought_back(before: [Goal], after: [Goal], list: [Id]) -> Bool {
  after.size == before.size and every id: Id {
    list.has(id) == (id < before.size and before[id] == :displaced and after[id] == :helper)
  }
}

// Requirements and wants lead to all of these from the roots.
spec fn are_reached_from(nodes: [Node], roots: Set<Id>, ids: Set<Id>) -> Bool {
  every group: [Id] {
    if has_all_it_uses(nodes, group) and every id in roots { group.has(id) } {
      every id in ids { group.has(id) }
    }
  }
}

spec fn only_adds_helpers(before: [Goal], after: [Goal]) -> Bool {
  after.size == before.size
    and every id, goal in before { after[id] == goal or after[id] == :helper }
}

// What a Plan always keeps.
pub spec fn is_sound(nodes: [Node], goals: [Goal]) -> Bool {
  opaque
  has_requirements(nodes, goals)
    and has_no_rivals(nodes, goals)
    and has_no_idle_helpers(nodes, goals)
}

// Every group of helpers has a user outside it, so each leads back to a requested component.
spec fn has_no_idle_helpers(nodes: [Node], goals: [Goal]) -> Bool {
  opaque
  every group: [Id] {
    if is_unneeded(nodes, goals, group) { group.is_empty() }
  }
}

// No group of helpers is unneeded, unless it has one of the suspects.
spec fn is_only_doubtful(nodes: [Node], goals: [Goal], suspects: [Id]) -> Bool {
  opaque
  every group: [Id] {
    if is_unneeded(nodes, goals, group) and every id in suspects { not group.has(id) } {
      group.is_empty()
    }
  }
}

// Every helper that's unneeded is in the list.
spec fn has_all_unneeded(nodes: [Node], goals: [Goal], list: [Id]) -> Bool {
  opaque
  every group: [Id] {
    if is_unneeded(nodes, goals, group) {
      every id in group { list.has(id) }
    }
  }
}

// So long as the roots are needed, all of these are.
spec fn leads_to_all(nodes: [Node], goals: [Goal], roots: [Id], ids: [Id]) -> Bool {
  every group: [Id] {
    if is_unneeded(nodes, goals, group) and every id in roots { not group.has(id) } {
      every id in ids { not group.has(id) }
    }
  }
}

// Each component in the chain should be up, and was requested or is used by an earlier one.
spec fn is_in_use(nodes: [Node], goals: [Goal], chain: [Id]) -> Bool {
  every at, id in chain {
    is_up(goals, id)
      and (goals[id] == :requested
        or any earlier in 0..at { is_user(nodes, goals, chain[earlier], id) })
  }
}

// Within the group, what was requested still is, and it has kept its helpers, and theirs.
pub spec fn spares(nodes: [Node], before: [Goal], after: [Goal], group: [Id]) -> Bool {
  opaque
  every chain: [Id] {
    if is_in_use(nodes, before, chain) and every id in chain { group.has(id) } {
      is_in_use(nodes, after, chain)
    }
  }
}

// The same, leaving out the dead and all that require them. If none is dead, that's the whole
// group.
pub spec fn spares_the_living(
  nodes: [Node],
  before: [Goal],
  after: [Goal],
  group: [Id],
  dead: Set<Id>,
) -> Bool {
  every living: [Id] {
    if is_living_part(nodes, living, group, dead) { spares(nodes, before, after, living) }
  }
}

spec fn is_living_part(nodes: [Node], living: [Id], group: [Id], dead: Set<Id>) -> Bool {
  can_run_together(nodes, living) and every id in living { group.has(id) and not dead.has(id) }
}

// No component that should be up requires one that shouldn't be.
spec fn has_requirements(nodes: [Node], goals: [Goal]) -> Bool {
  goals.size == nodes.size and every id, node in nodes {
    if is_up(goals, id) {
      every other in node.requires { is_up(goals, other) }
    }
  }
}

// Of the components that should be up, no two conflict.
spec fn has_no_rivals(nodes: [Node], goals: [Goal]) -> Bool {
  every id, node in nodes {
    if is_up(goals, id) {
      every other in node.conflicts { not is_up(goals, other) }
    }
  }
}

spec fn is_user(nodes: [Node], goals: [Goal], user: Id, id: Id) -> Bool {
  user < nodes.size and keeps_up(nodes[user], goals, id)
}

spec fn keeps_up(user: Node, goals: [Goal], id: Id) -> Bool {
  user.requires.has(id) or (user.wants.has(id) and not is_held(goals, id))
}

// A component that should be up, and isn't in the group, requires or wants this one.
spec fn is_used_from_outside(nodes: [Node], goals: [Goal], id: Id, group: [Id]) -> Bool {
  any user: Id {
    is_up(goals, user) and is_user(nodes, goals, user, id) and not group.has(user)
  }
}

// They're all helpers, and at most need each other.
spec fn is_unneeded(nodes: [Node], goals: [Goal], group: [Id]) -> Bool {
  every id in group {
    id < goals.size and goals[id].is_helper and not is_used_from_outside(nodes, goals, id, group)
  }
}

// Each component in the list is one of the roots, or requires an earlier one.
spec fn depends_on(nodes: [Node], order: [Id], roots: [Id]) -> Bool {
  every at, id in order {
    roots.has(id) or any earlier in 0..at {
      order[earlier] < nodes.size and nodes[order[earlier]].required_by.has(id)
    }
  }
}

// Each component in the list is one of the roots, or is a helper of an earlier one.
spec fn are_helpers_of(nodes: [Node], goals: [Goal], order: [Id], roots: [Id]) -> Bool {
  every at, id in order {
    roots.has(id)
      or (id < goals.size
        and goals[id].is_helper
        and any earlier in 0..at { is_user(nodes, goals, order[earlier], id) })
  }
}

// Each component in the list is one of the roots, or is required by an earlier one.
spec fn is_required_by(nodes: [Node], order: [Id], roots: [Id]) -> Bool {
  every at, id in order {
    id < nodes.size
      and (roots.has(id) or any earlier in 0..at {
        order[earlier] < nodes.size and nodes[order[earlier]].requires.has(id)
      })
  }
}
