// Keeps a goal for each component, and works out how a request changes the goals.
//
// There's no queue of jobs. A component's job is the difference between its state and its goal, so
// requests that overlap merge just by setting the same goals.

import graph
import ./relations { Id, Node }

pub table Goal | is_up: Bool {
  requested    | true
  helper       | true
  stopped      | false
}

// Whatever a component that should be up requires should be up too.
pub type Plan { pub readonly goals: List<Goal>, earlier: Map<Id, Goal> = Map() }

pub fn Plan.new(component_count: Size) -> Plan {
  Plan { goals: List.filled(component_count, Goal.stopped) }
}

pub fn Plan.start(edit self, nodes: [Node], id: Id) {
  for required in with_requirements(nodes, [id]) { @bring_up(required) }
  @set_goal(id, :requested)
}

pub fn Plan.stop(edit self, nodes: [Node], id: Id) {
  leaving = graph.reachable([id], each => nodes[each].required_by.filter(other => @is_up(other)))
  for each in leaving { @set_goal(each, :stopped) }
}

// Returns the components that were touched since the last call, each with what it had before.
pub fn Plan.take_changes(edit self) -> Map<Id, Goal> { replace(edit @earlier, Map()) }

fn Plan.is_up(self, id: Id) -> Bool { @goals[id].is_up }

fn Plan.bring_up(edit self, id: Id) {
  if not @is_up(id) { @set_goal(id, :helper) }
}

fn Plan.set_goal(edit self, id: Id, goal: Goal) {
  if not @earlier.has(id) { @earlier[id] = @goals[id] }
  @goals[id] = goal
}

fn with_requirements(nodes: [Node], ids: [Id]) -> Set<Id> {
  graph.reachable(ids, id => nodes[id].requires)
}
