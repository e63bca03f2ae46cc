// Keeps a goal for each component, and works out how each call changes the goals. The steps for
// each kind of call are in plan/.
//
// There's no queue of jobs. A component's job is the difference between its state and its goal, so
// requests that overlap merge just by setting the same goals. A Plan reads the states, and never
// changes them.

part plan/requests, plan/retries, plan/failed_stops, plan/moves, plan/wants
part plan/searches, plan/helper_searches, plan/definitions, proofs/plan

import graph
import ./relations {
  Id, Node, can_run_together, depends_on, has_all_it_uses, has_no_dependents, ids_below, is_two_way,
  leads_to, needs, stay_inside,
}
import ./lifecycle { State, States, is_dead }
import ./plan/survey { Survey }

// What's to become of a component, whatever its state is now. One that's up keeps its requirements
// up and its rivals down.
pub table Goal | is_up: Bool | is_meant_to_run: Bool | is_helper: Bool {
  // It was started by name.
  requested    | true        | true                  | false
  // It's only up for the sake of others.
  helper       | true        | true                  | true
  // It's dead and isn't to come back, but a failed stop has left something running on it. It's like
  // a helper, except that no want keeps it up.
  held         | true        | false                 | true
  // It was a helper, and was taken down for another's sake or for being unneeded. A failed stop may
  // make it a helper again.
  released     | false       | false                 | false
  // It was requested, and was taken down for another's sake. A failed stop may make it requested
  // again.
  displaced    | false       | false                 | false
  // It never ran, was stopped by name or was given up. A failed stop only keeps it as a
  // requirement.
  off          | false       | false                 | false
}

pub data Intent {
  goal: Goal = :off,
  // The component's present run has to end, even if its goal is to be up. A dead component's run
  // lasts until all that require it have stopped, so it's stale unless one of them is stuck on it.
  is_stale: Bool = false,
}

// `is_sound` says what it always keeps.
pub type Plan {
  pub readonly intents: List<Intent>,
  // For each component that the present call has touched, the intent that it had before. That shows
  // which jobs the call canceled. `take_changes` leaves this empty for the next call.
  intents_before_call: Map<Id, Intent> = Map(),
}

pub fn Plan.new(component_count: Size) -> Plan {
  claim result.goals().size == component_count and every goal in result.goals() { goal == :off }

  Plan { intents: List.filled(component_count, Intent {}) }
}

// The run that had to end has done so, since its stop has been handed out, or it was dead and now
// counts as stopped. That cancels no job, so unlike `set_stale` this doesn't remember the intent.
pub fn Plan.clear_stale(edit self, id: Id) {
  claim @goals() == (old self).goals()
  claim every at, intent in @intents {
    if intent.is_stale { (old @intents)[at].is_stale }
  }

  @intents[id].is_stale = false
}

// Returns the components whose intents the present call has changed, each with what it had before.
pub fn Plan.take_changes(edit self) -> Map<Id, Intent> {
  claim identical(@intents, old @intents)

  replace(edit @intents_before_call, Map()).filter((id, intent) => intent != @intents[id])
}

fn Plan.is_up(self, id: Id) -> Bool {
  claim result == is_up(@goals(), id)

  @intents.get(id) is some(intent) and intent.goal.is_up
}

pub fn Plan.is_held(self, id: Id) -> Bool {
  claim result == is_held(@goals(), id)

  @intents[id].goal == :held
}

fn Plan.set_goals(edit self, ids: [Id], goal: Goal) {
  claim @goals().size == (old self).goals().size
  claim every id, before in (old self).goals() {
    @goals()[id] == if ids.has(id) { goal } else { before }
  }

  for id in ids { @set_goal(id, goal) }
}

fn Plan.set_goal(edit self, id: Id, goal: Goal) {
  @remember(id)
  @intents[id].goal = goal
}

fn Plan.set_stale(edit self, id: Id, is_stale: Bool) {
  claim @goals() == (old self).goals()

  @remember(id)
  @intents[id].is_stale = is_stale
}

fn Plan.remember(edit self, id: Id) {
  if not @intents_before_call.has(id) { @intents_before_call[id] = @intents[id] }
}
