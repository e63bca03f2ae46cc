// Turns start, stop and restart requests for interdependent components into ordered actions.
//
// A Manager runs nothing itself. Each call returns the actions that can run now, and you report how
// each one ended.

pub module

import ./plan { Goal, Plan }
import ./relations { Id, Relations }

pub type Component = relations.Component
pub type DeclarationError = relations.DeclarationError

// A component is starting from when its action is handed out until it's reported.
pub type State = stopped | starting | running

// Work that's planned for a component, and hasn't been handed out yet.
pub type Job = start

pub type Operation = start

// Something for you to do, and then to pass to `report`.
pub type Action { pub readonly component: Text, pub readonly operation: Operation, id: Id }

Action is Equal

Action is Shown {
  fn text(self) -> Text { "{@operation.name} {@component}" }
}

pub data Update {
  // These can all run now, in any order or at once. No later call returns them again.
  actions: List<Action>,
}

pub data UnknownComponent { name: Text }

UnknownComponent is Shown {
  fn text(self) -> Text { "no component is called {@name}" }
}

// The action has already been reported.
pub data NotOutstanding { action: Action }

NotOutstanding is Shown {
  fn text(self) -> Text { "no report is awaited for the action to {@action}" }
}

pub type Manager { relations: Relations, plan: Plan, states: List<State> }

// Every component begins stopped.
pub fn Manager.new(components: [Component]) -> Manager fails DeclarationError {
  Manager {
    relations: Relations.new(components),
    plan: Plan.new(components.size),
    states: List.filled(components.size, State.stopped),
  }
}

pub fn Manager.start(edit self, name: Str) -> Update fails UnknownComponent {
  @plan.start(@relations.nodes, @id_of(name))
  Update { actions: @hand_out(@plan.take_changes().keys()) }
}

// Says that an action has finished.
pub fn Manager.report(edit self, action: Action) -> Update fails NotOutstanding {
  if @states.get(action.id) != :starting { fail NotOutstanding { action } }
  @states[action.id] = :running
  Update { actions: @hand_out([action.id]) }
}

pub fn Manager.state(self, name: Str) -> State fails UnknownComponent { @states[@id_of(name)] }

pub fn Manager.job(self, name: Str) -> Job? fails UnknownComponent { @job_of(@id_of(name)) }

fn Manager.id_of(self, name: Str) -> Id fails UnknownComponent {
  @relations.find(name) else fail UnknownComponent { name }
}

fn Manager.job_of(self, id: Id) -> Job? { job_for(@states[id], @plan.goals[id]) }

fn job_for(state: State, goal: Goal) -> Job? {
  if state == :stopped and goal.is_up { :start } else { none }
}

// Hands out every action that has become possible since these components changed, in the order of
// the declarations.
fn Manager.hand_out(edit self, changed: [Id]) -> List<Action> {
  var candidates = Set.of(changed)
  for id in changed { candidates.extend(@relations.nodes[id].required_by) }

  var actions = List<Action>()
  for id in candidates.keys().sorted() {
    node = @relations.nodes[id]
    if @job_of(id) == :start and node.requires.all(other => @states[other] == :running) {
      @states[id] = :starting
      actions.push(Action { component: node.name, operation: :start, id })
    }
  }

  actions
}
