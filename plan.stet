// Keeps a goal for each component, and works out how a request changes the goals.
//
// There's no queue of jobs. A component's job is the difference between its state and its goal, so
// requests that overlap merge just by setting the same goals.

part proofs/plan

import graph
import ./relations { Id, Node, can_run_together, is_two_way, stay_inside }

// A requested component was asked for by name. A helper is only up for the sake of others. An
// unneeded one is a helper whose users are leaving, and may be kept if one of them fails to stop.
pub table Goal | is_up: Bool {
  requested    | true
  helper       | true
  unneeded     | false
  stopped      | false
}

pub data Intent {
  goal: Goal = :stopped,
  // The component's present run has to end, even if its goal is to be up.
  is_stale: Bool = false,
}

// The components that one request names.
pub data Targets {
  // The starts and the restarts, in the request's order.
  ups: Set<Id> = Set(),
  starts: Set<Id> = Set(),
  stops: Set<Id> = Set(),
  restarts: Set<Id> = Set(),
}

pub fn Targets.add_start(edit self, id: Id) {
  @ups.add(id)
  @starts.add(id)
}

pub fn Targets.add_restart(edit self, id: Id) {
  @ups.add(id)
  @restarts.add(id)
}

// The group could run together, and has all that's to be up and nothing that's to stop.
pub spec fn Targets.are_met_by(self, nodes: [Node], group: [Id]) -> Bool {
  can_run_together(nodes, group)
    and (every id in @ups { group.has(id) })
    and every id in @stops { not group.has(id) }
}

pub type Contradiction =
  // The request needs this component to be running, and also asks for it to stop.
  | needed_and_stopped(Text)
  // The request needs both of these components to be running.
  | conflict(Text, Text)

Contradiction is Shown {
  fn text(self) -> Text {
    match self {
      :needed_and_stopped(name) => "the request both needs and stops {name}"
      :conflict(first, second) => "the request needs {first} and {second}, which conflict"
    }
  }
}

// Of the components that should be up, no two conflict, and none requires one that shouldn't be.
// Each helper is reached from a requested component, by requirements and wants among those.
pub type Plan { pub readonly intents: List<Intent>, earlier: Map<Id, Intent> = Map() }

pub fn Plan.new(component_count: Size) -> Plan {
  Plan { intents: List.filled(component_count, Intent {}) }
}

// Merges a request into the plan. Where it contradicts earlier requests, it wins. Returns the
// wanted components that were shed.
pub fn Plan.apply(edit self, nodes: [Node], targets: Targets) -> List<Id> fails Contradiction {
  proved require is_two_way(nodes) and every id in targets.ups { id < nodes.size }
  claim if fails { identical(self, old self) }
  claim succeeds == any group: [Id] { targets.are_met_by(nodes, group) }

  required = with_requirements(nodes, targets.ups.keys())
  prove every group: [Id] {
    if targets.are_met_by(nodes, group) {
      every id in required { group.has(id) }
    }
  } by {
    has_all_required(nodes, required.keys(), targets.ups.keys(), group)
  }

  if targets.stops.keys().first_where(id => required.has(id)) is some(id) {
    fail :needed_and_stopped(nodes[id].name)
  }

  if conflict_within(nodes, required) is some((first, second)) {
    fail :conflict(nodes[first].name, nodes[second].name)
  }

  proof keys_can_run_together(nodes, required)
  prove targets.are_met_by(nodes, required.keys())
  restarted_helpers =
    targets.ups.keys().filter(id => { @intents[id].goal == :helper and not targets.starts.has(id) })

  for id in targets.ups { @set_goal(id, :requested) }
  @make_room_for(nodes, required, targets.stops.keys())

  // Wants come after that, so that none is shed for a rival that's no longer needed.
  shed = @add_wants(nodes, required, (id, _) => not targets.stops.has(id))
  @return_to_helpers(nodes, restarted_helpers)
  shed
}

// Restarting a helper leaves it a helper, unless the same request took its last user away.
fn Plan.return_to_helpers(edit self, nodes: [Node], ids: [Id]) {
  for id in ids { @set_goal(id, :helper) }
  unused = @unused_helpers(nodes, ids)
  for id in ids {
    if unused.has(id) { @set_goal(id, :requested) }
  }
}

// Gives up on a component whose start failed, unless a restart has since asked for a new attempt.
pub fn Plan.start_failed(edit self, nodes: [Node], id: Id) {
  if @intents[id].is_stale { @set_stale(id, false) } else { @take_down(nodes, [id]) }
}

// Accepts that a component is still running, and so gives up on all that waited for it to stop.
pub fn Plan.stop_failed(edit self, nodes: [Node], id: Id, has_run: fn(Id) -> Bool) {
  proved require is_two_way(nodes) and id < nodes.size

  required = with_requirements(nodes, [id])
  for each in required { @set_stale(each, false) }
  if @is_up(id) { return }

  // As a helper, it would be found unneeded and stopped again, perhaps forever.
  @set_goal(id, :requested)
  @make_room_for(nodes, required, [])
  _ = @add_wants(
    nodes,
    required,
    (each, goal) => goal.is_up or (goal == :unneeded and has_run(each)),
  )
}

// Ends the present runs of these components, and of all that require them. `has_run` says whether a
// component is starting or running. Any other will get a new run anyway, if it gets one at all.
pub fn Plan.end_runs(edit self, nodes: [Node], ids: [Id], has_run: fn(Id) -> Bool) {
  runs = graph.reachable(ids.filter(has_run), id => nodes[id].required_by.filter(has_run))
  for id in runs { @set_stale(id, true) }
}

// Notes that a component's stop has been handed out. That cancels no job, so it isn't recorded.
pub fn Plan.run_ended(edit self, id: Id) { @intents[id].is_stale = false }

// Brings up the required components, and takes down their rivals along with the stops.
fn Plan.make_room_for(edit self, nodes: [Node], required: Set<Id>, stops: [Id]) {
  for id in required { @bring_up(id) }
  rivals = required.keys().flat_map(id => @up_among(nodes[id].conflicts))
  @take_down(nodes, stops + rivals)
}

// Brings up what the included components want, then what those want, and so on. A wanted component
// comes with all that it requires or not at all. Returns those that were shed.
fn Plan.add_wants(
  edit self,
  nodes: [Node],
  take included: Set<Id>,
  is_allowed: fn(Id, Goal) -> Bool,
) -> List<Id> {
  var shed = Set<Id>(), visited = 0
  while visited < included.size {
    wanter = included.key_at(visited)
    visited += 1
    for wanted in nodes[wanter].wants {
      if included.has(wanted) or shed.has(wanted) { continue }
      group = graph.reachable([wanted], id => {
        nodes[id].requires.filter(each => not included.has(each))
      })

      fits = group.all(id => is_allowed(id, @intents[id].goal) and not @has_rival_up(nodes[id]))
      if fits and conflict_within(nodes, group) is none {
        for id in group { @bring_up(id) }
        included.add_all(group)
      } else {
        shed.add(wanted)
      }
    }
  }

  shed.into_list()
}

fn conflict_within(nodes: [Node], group: Set<Id>) -> (Id, Id)? {
  claim if result is some((first, second)) {
    first < nodes.size
      and group.has(first)
      and group.has(second)
      and nodes[first].conflicts.has(second)
  }

  claim if result is none {
    every id in group {
      id < nodes.size and every other in nodes[id].conflicts { not group.has(other) }
    }
  }

  for id in group {
    if nodes[id].conflicts.first_where(other => group.has(other)) is some(rival) {
      return (id, rival)
    }
  }

  none
}

// Plans to stop these components, all that require them, and the helpers that only they needed.
fn Plan.take_down(edit self, nodes: [Node], ids: [Id]) {
  leaving = graph.reachable(ids, id => @up_among(nodes[id].required_by))
  for id in leaving { @set_goal(id, :stopped) }
  served = leaving.keys().flat_map(id => @helpers_of(nodes[id]))
  for id in @unused_helpers(nodes, served) { @set_goal(id, :unneeded) }
}

// Of these helpers and their own helpers, returns those that no requested component leads to.
// Helpers can want each other in a cycle, so counting their users wouldn't do.
fn Plan.unused_helpers(self, nodes: [Node], helpers: [Id]) -> Set<Id> {
  in_doubt = graph.reachable(helpers, id => @helpers_of(nodes[id]))
  used_outside = in_doubt.keys().filter(id => {
    nodes[id].required_by.any(user => @is_up(user) and not in_doubt.has(user))
      or nodes[id].wanted_by.any(user => @is_up(user) and not in_doubt.has(user))
  })

  in_doubt.difference(graph.reachable(used_outside, id => @helpers_of(nodes[id])))
}

fn Plan.helpers_of(self, node: Node) -> List<Id> {
  (node.requires + node.wants).filter(id => @intents[id].goal == :helper)
}

// Returns the components whose intents differ since the last call, each with what it had before.
pub fn Plan.take_changes(edit self) -> Map<Id, Intent> {
  replace(edit @earlier, Map()).filter((id, intent) => intent != @intents[id])
}

fn Plan.is_up(self, id: Id) -> Bool { @intents[id].goal.is_up }

fn Plan.up_among(self, ids: [Id]) -> List<Id> { ids.filter(id => @is_up(id)) }

fn Plan.has_rival_up(self, node: Node) -> Bool { node.conflicts.any(id => @is_up(id)) }

fn Plan.bring_up(edit self, id: Id) {
  if not @is_up(id) { @set_goal(id, :helper) }
}

fn Plan.set_goal(edit self, id: Id, goal: Goal) {
  @remember(id)
  @intents[id].goal = goal
}

fn Plan.set_stale(edit self, id: Id, is_stale: Bool) {
  @remember(id)
  @intents[id].is_stale = is_stale
}

fn Plan.remember(edit self, id: Id) {
  if not @earlier.has(id) { @earlier[id] = @intents[id] }
}

fn with_requirements(nodes: [Node], ids: [Id]) -> Set<Id> {
  proved require stay_inside(nodes) and every id in ids { id < nodes.size }
  claim every id in ids { result.has(id) }
  claim every id in result {
    id < nodes.size and every other in nodes[id].requires { result.has(other) }
  }

  claim is_required_by(nodes, result.keys(), ids)

  graph.reachable(ids, id => nodes[id].requires)
}

// Each component in the list is one of the roots, or is required by an earlier one.
spec fn is_required_by(nodes: [Node], order: [Id], roots: [Id]) -> Bool {
  every at, id in order {
    id < nodes.size
      and (roots.has(id) or any earlier in 0..at {
        order[earlier] < nodes.size and nodes[order[earlier]].requires.has(id)
      })
  }
}
