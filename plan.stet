// Keeps a goal for each component, and works out how a request changes the goals.
//
// There's no queue of jobs. A component's job is the difference between its state and its goal, so
// requests that overlap merge just by setting the same goals.

part plan/requests, plan/retries, plan/failed_stops, plan/moves, plan/wants
part plan/searches, plan/helper_searches, plan/definitions, proofs/plan

import graph
import ./relations {
  Id, Node, can_run_together, has_all_it_uses, ids_below, is_two_way, leads_to, needs, stay_inside,
}
import ./plan/survey { Survey }

// A requested component was asked for by name. A helper is only up for the sake of others. If one
// of them is taken down without being stopped by name, a failed stop may still keep it as what it
// was. Until then, the requested one is displaced, and the helper is released. A stopped one never
// ran, was stopped by name or was given up, so a failed stop only keeps it as a requirement.
//
// A held one is dead and isn't to come back, but a failed stop has kept something running on it.
// It's up like a helper, to keep its requirements and hold off its rivals, but no want keeps it.
pub table Goal | is_up: Bool | is_meant_to_run: Bool | is_helper: Bool {
  requested    | true        | true                  | false
  helper       | true        | true                  | true
  held         | true        | false                 | true
  released     | false       | false                 | false
  displaced    | false       | false                 | false
  stopped      | false       | false                 | false
}

pub data Intent {
  goal: Goal = :stopped,
  // The component's present run has to end, even if its goal is to be up. A dead component's run
  // lasts until all that require it have stopped, so it's stale unless a failed stop has kept one.
  is_stale: Bool = false,
}

// `is_sound` says what it always keeps.
pub type Plan {
  pub readonly intents: List<Intent>,
  earlier: Map<Id, Intent> = Map(),
  // Those that have died, and don't count as stopped yet.
  pub readonly dead: Set<Id> = Set(),
  // Those, and all that require them and haven't stopped.
  pub readonly broken: Set<Id> = Set(),
}

pub fn Plan.new(component_count: Size) -> Plan {
  claim result.goals().size == component_count and every goal in result.goals() { goal == :stopped }

  Plan { intents: List.filled(component_count, Intent {}) }
}

// Notes that a component's stop has been handed out, or that a dead one counts as stopped. That
// cancels no job, so it isn't recorded.
pub fn Plan.run_ended(edit self, id: Id) {
  claim @goals() == (old self).goals()
  claim every at, intent in @intents {
    if intent.is_stale { (old @intents)[at].is_stale }
  }

  @intents[id].is_stale = false
}

// Returns the components whose intents differ since the last call, each with what it had before.
pub fn Plan.take_changes(edit self) -> Map<Id, Intent> {
  claim identical(@intents, old @intents)

  replace(edit @earlier, Map()).filter((id, intent) => intent != @intents[id])
}

fn Plan.is_up(self, id: Id) -> Bool {
  claim result == is_up(@goals(), id)

  @intents.get(id) is some(intent) and intent.goal.is_up
}

pub fn Plan.is_held(self, id: Id) -> Bool {
  claim result == is_held(@goals(), id)

  @intents[id].goal == :held
}

fn Plan.set_goals(edit self, ids: [Id], goal: Goal) {
  claim @goals().size == (old self).goals().size
  claim every id, before in (old self).goals() {
    @goals()[id] == if ids.has(id) { goal } else { before }
  }

  for id in ids { @set_goal(id, goal) }
}

fn Plan.set_goal(edit self, id: Id, goal: Goal) {
  @remember(id)
  @intents[id].goal = goal
}

fn Plan.set_stale(edit self, id: Id, is_stale: Bool) {
  claim @goals() == (old self).goals()

  @remember(id)
  @intents[id].is_stale = is_stale
}

fn Plan.remember(edit self, id: Id) {
  if not @earlier.has(id) { @earlier[id] = @intents[id] }
}
