// Turns start, stop and restart requests for interdependent components into ordered actions.
//
// A Manager runs nothing itself. Each call returns the actions that can run now, and you report how
// each one ended.
//
// This file has all the public types and calls. Their private steps are in manager/.

pub module

part manager/requests, manager/adoptions, manager/reports, manager/jobs, manager/actions
part manager/progress, manager/definitions, proofs/ondemand

import ./plan {
  Goal, Intent, Plan, Targets, displaces_only_requested, has_all_it_needs, has_name, is_held,
  is_meant_to_run, is_newly_requested, is_sound, is_up, only_gives_up, order_is_no_matter,
  required_for, spares, spares_the_living, off_stays_off_or_comes_up, survives_request,
}
import ./relations { Id, Node, Relations, can_run_together, is_declared, leads_to, needs }
import ./lifecycle { States, is_dead, needs_the_dead, with_state }

pub type Component = relations.Component
pub type DeclarationError = relations.DeclarationError
pub type Contradiction = plan.Contradiction

// A component is stopped, starting, running, stopping or dead.
pub type State = lifecycle.State

// One part of a request.
pub type Change = start(Text) | stop(Text) | restart(Text)

// Work that's planned for a component, and hasn't been handed out yet. A restart turns into a
// start when its stop is handed out, when the start that it's waiting behind fails, or at a death.
pub type Job = start | stop | restart

pub type Operation = start | stop

pub type Outcome = succeeded | failed

// Something for you to do, and then to pass to `report`.
pub type Action {
  pub readonly component: Text,
  pub readonly operation: Operation,
  id: Id,
  // This tells the action from the component's earlier ones, so that a repeated report is refused.
  number: Int,
}

Action is Equal

Action is Shown {
  fn text(self) -> Text { "{@operation.name} {@component}" }
}

pub data Update {
  // These can all run now, in any order or at once. No later call returns them again.
  actions: List<Action>,
  // The waiting jobs that the call dropped. A restart that a stop replaces is listed here,
  // but comes back if that stop is undone.
  canceled: List<Canceled>,
  // The components that the request wanted, but left out for a contradiction or a death.
  shed: List<Text> = [],
}

pub data Canceled { component: Text, job: Job }

pub data UnknownComponent { name: Text }

UnknownComponent is Shown {
  fn text(self) -> Text { "no component is called {@name}" }
}

// The action has already been reported, or isn't one that this Manager is waiting for.
pub data NotOutstanding { action: Action }

NotOutstanding is Shown {
  fn text(self) -> Text { "no report is awaited for the action to {@action}" }
}

// Only a component that's running can die, or have one that requires it adopted.
pub data NotRunning { name: Text, state: State }

NotRunning is Shown {
  fn text(self) -> Text { "{@name} is {@state.name}, and not running" }
}

// Only a component that's stopped can be adopted.
pub data NotStopped { name: Text, state: State }

NotStopped is Shown {
  fn text(self) -> Text { "{@name} is {@state.name}, and not stopped" }
}

// This component conflicts with one that was to be adopted, and has to be stopped first.
pub data RivalNotStopped { name: Text, state: State }

RivalNotStopped is Shown {
  fn text(self) -> Text {
    "the conflicting component {@name} is {@state.name}, and not stopped"
  }
}

pub type Manager {
  relations: Relations,
  plan: Plan,
  states: States,
  progress: List<Progress>,
  // The components that the last update passed over, and that the next one has to try.
  postponed: Set<Id> = Set(),
}
  claim @states.of.size == @relations.nodes.size and @progress.size == @relations.nodes.size

  // From a component's start until it has stopped, all that it requires is running, or has died.
  claim every id, node in @relations.nodes {
    every other in node.requires {
      @states.of[id] == :stopped or @states.of[other] is :running | :dead
    }
  }

  claim @states.knows_what_is_broken(@relations.nodes)
  claim every id: Id {
    if is_held(@plan.goals(), id) { is_dead(@states.of, id) }
  }

  // No component uses more retries than it was declared with.
  claim every id, progress in @progress {
    0 <= progress.retries_used <= @relations.nodes[id].retries
  }

  // Of two components that conflict, at least one is fully stopped.
  claim every id, node in @relations.nodes {
    every other in node.conflicts { @states.of[id] == :stopped or @states.of[other] == :stopped }
  }

  claim is_sound(@relations.nodes, @plan.goals())
  claim every pub method { identical(@relations, old @relations) }

  // So a failed stop can only give a name back to a component that has had one.
  claim every pub method {
    displaces_only_requested((old self).plan.goals(), @plan.goals())
  }

  // So a failed stop can tell what was stopped by name, for as long as that isn't brought back.
  claim every pub method {
    off_stays_off_or_comes_up((old self).plan.goals(), @plan.goals())
  }

  // An action is awaited until it's reported.
  claim every pub method except [report] {
    every action: Action {
      if (old self).awaits(action) { @awaits(action) }
    }
  }

// Every component begins stopped.
pub fn Manager.new(components: [Component]) -> Manager fails DeclarationError {
  claim if succeeds { result.is_for(components) }
  claim if succeeds {
    (every state in result.states.of { state == :stopped })
      and every progress in result.progress { progress.retries_used == 0 }
  }

  claim if succeeds {
    every goal in result.plan.goals() { goal == :off }
  }

  Manager {
    relations: Relations.new(components),
    plan: Plan.new(components.size),
    states: States.new(components.size),
    progress: List.filled(components.size, Progress {}),
  }
}

// Merges several changes into the pending work as one request, so that all are accepted or none is.
// Their order only settles ties between wants that conflict, which go to the earlier change.
pub fn Manager.request(edit self, changes: [Change]) -> Update
    fails UnknownComponent | Contradiction {
  claim succeeds == (old self).is_possible(changes)
  claim (fails UnknownComponent)
    == any change in changes { not is_declared(@relations.nodes, name_in(change)) }
  claim if fails { identical(self, old self) }
  claim if succeeds { @has_handed_out(result.actions, (old self).states.of) }
  claim if succeeds { @has_granted(changes, (old self).plan.goals()) }

  targets = @targets_of(changes)
  required = required_for(@relations.nodes, targets)
  Merged { changed, canceled, shed } = take @merge(targets, required)
  Update { actions: @hand_out(@take_candidates(changed)), canceled, shed }
}

// Starts a component and all that it requires, after stopping whatever conflicts with those. What
// they want is started too, unless that would take a stop.
pub fn Manager.start(edit self, name: Str) -> Update fails UnknownComponent | Contradiction {
  claim succeeds == (old self).is_possible([:start(name)])
  claim if fails { identical(self, old self) }
  claim if succeeds { @has_handed_out(result.actions, (old self).states.of) }
  claim if succeeds { @has_granted([:start(name)], (old self).plan.goals()) }

  @request([:start(name)])
}

// Stops a component, after all those that require it, and then the helpers that nobody else needs.
pub fn Manager.stop(edit self, name: Str) -> Update fails UnknownComponent | Contradiction {
  claim succeeds == (old self).is_possible([:stop(name)])
  claim if fails { identical(self, old self) }
  claim if succeeds { @has_handed_out(result.actions, (old self).states.of) }
  claim if succeeds { @has_granted([:stop(name)], (old self).plan.goals()) }

  @request([:stop(name)])
}

// Stops a component and all that require it, and then starts them again. If it isn't running or on
// its way, this is the same as `start`.
pub fn Manager.restart(edit self, name: Str) -> Update fails UnknownComponent | Contradiction {
  claim succeeds == (old self).is_possible([:restart(name)])
  claim if fails { identical(self, old self) }
  claim if succeeds { @has_handed_out(result.actions, (old self).states.of) }
  claim if succeeds { @has_granted([:restart(name)], (old self).plan.goals()) }

  @request([:restart(name)])
}

// Takes over a component that's already running. This is like `start`, except that the component is
// running when the call returns, with no action to report. If others are up too, use `adopt_all`,
// or you may be handed a start for one of them or for a rival of theirs.
pub fn Manager.adopt(edit self, name: Str) -> Update
    fails UnknownComponent | Contradiction | NotStopped | NotRunning | RivalNotStopped {
  claim (fails UnknownComponent) == not is_declared(@relations.nodes, name)
  claim ((fails UnknownComponent) or (fails Contradiction))
    == not (old self).is_possible([:start(name)])
  claim succeeds == ((old self).is_possible([:start(name)]) and (old self).are_adoptable([name]))
  claim if fails { identical(self, old self) }
  claim if succeeds { @has_granted([:start(name)], (old self).plan.goals()) }
  claim if succeeds { @has_adopted([name], result.actions, (old self).states.of) }

  @adopt_all([name])
}

// Takes over several components that are already running, so that all are accepted or none is. This
// is like one request to start them, except that they're running when the call returns, with no
// action to report. Their order only settles ties between wants that conflict.
pub fn Manager.adopt_all(edit self, names: [Text]) -> Update
    fails UnknownComponent | Contradiction | NotStopped | NotRunning | RivalNotStopped {
  claim (fails UnknownComponent) == any name in names { not is_declared(@relations.nodes, name) }
  claim ((fails UnknownComponent) or (fails Contradiction))
    == not (old self).is_possible(starts_of(names))
  claim succeeds == ((old self).is_possible(starts_of(names)) and (old self).are_adoptable(names))
  claim if fails { identical(self, old self) }
  claim if succeeds { @has_granted(starts_of(names), (old self).plan.goals()) }
  claim if succeeds { @has_adopted(names, result.actions, (old self).states.of) }

  targets = @targets_to_adopt(names)
  prove @are_ids_of(targets.ups, names)
  required = @required_to_adopt(targets)
  @check_adoption(targets.ups, required)
  @plan.inherit_restarts(@relations.nodes, targets.ups)

  // They're still stopped during the merge, so a start that was waiting isn't listed as canceled.
  Merged { changed, canceled, shed } = take @merge(targets, required)
  @mark_adopted(targets.ups)
  prove @states.of == @with_running((old self).states.of, names)
  spec adopted = self
  actions = @hand_out_to_others(changed, targets.ups)
  proof handed_out_after_adopting(adopted, self, targets.ups, names, actions)
  Update { actions, canceled, shed }
}

// Says how an action ended. A component is stopped after a failed start, and still running after a
// failed stop. Either way, the jobs that depended on the action are canceled, unless the start is
// retried.
pub fn Manager.report(edit self, action: Action, outcome: Outcome) -> Update fails NotOutstanding {
  claim succeeds == (old self).awaits(action)
  claim every other: Action {
    if (old self).awaits(other) and other.id != action.id { @awaits(other) }
  }

  claim if fails { identical(self, old self) }
  claim if succeeds {
    (old self).states.of.get(action.id)
      == if action.operation == :start { :starting } else { :stopping }
  }

  claim if succeeds {
    @has_handed_out(result.actions, reported((old self).states.of, action, outcome))
  }

  claim if outcome == :succeeded { @plan.goals() == (old self).plan.goals() }

  // After a failure, it's meant to stay as it is, unless a restart or a retry gives it another
  // start.
  claim if succeeds and outcome == :failed {
    match action.operation {
      :start => @has_paid_to_return(old self, action.id)
      :stop => is_meant_to_run(@plan.goals(), action.id)
    }
  }

  claim if outcome == :succeeded or action.operation == :stop { @has_same_retries(old self) }

  // A failed start is retried if it can be.
  claim if succeeds
      and outcome == :failed
      and action.operation == :start
      and (old self).has_retry(action.id)
      and is_up((old self).plan.goals(), action.id) {
    @plan.goals() == (old self).plan.goals()
  }

  // What's dead under a component that failed to stop isn't to come back.
  claim if succeeds and outcome == :failed and action.operation == :stop {
    every id, state in (old self).states.of {
      if state == :dead and needs(@relations.nodes, action.id, id) { is_held(@plan.goals(), id) }
    }
  }

  // A failure only gives up what can't run now that this component is stopped, or is still running.
  // A failed stop may also give up what's dead, and what requires that.
  claim if succeeds and outcome == :failed {
    every group: [Id] {
      if can_run_together(@relations.nodes, group)
          and group.has(action.id) == (action.operation == :stop) {
        match action.operation {
          :start => spares(@relations.nodes, (old self).plan.goals(), @plan.goals(), group)
          :stop => spares_the_living(
            @relations.nodes,
            (old self).plan.goals(),
            @plan.goals(),
            group,
            (old self).states.of,
          )
        }
      }
    }
  }

  // Only a component whose stop failed comes to count as started by name, and what it keeps that
  // was displaced. That's its requirements, and those of its wants that haven't begun to stop.
  claim every id: Id {
    if is_newly_requested((old self).plan.goals(), @plan.goals(), id) {
      action.operation == :stop
        and outcome == :failed
        and (id == action.id
          or ((old self).plan.goals()[id] == :displaced
            and (needs(@relations.nodes, action.id, id)
              or ((old self).states.is_mid_run(id) and leads_to(@relations.nodes, action.id, id)))))
    }
  }

  // A report only undoes a stop by name if that's of something that a failed stop requires.
  claim every id, goal in (old self).plan.goals() {
    if goal == :off and @plan.goals()[id] != :off {
      action.operation == :stop and outcome == :failed and needs(@relations.nodes, action.id, id)
    }
  }

  // No report makes a helper of what was started by name, even while it's displaced. It only loses
  // its name by failing to start, or by being dead when a stop fails.
  claim every id, goal in (old self).plan.goals() {
    if has_name(goal) and not has_name(@plan.goals()[id]) {
      outcome == :failed
        and if action.operation == :start {
          id == action.id
        } else {
          is_dead((old self).states.of, id)
        }
    }
  }

  if not @is_outstanding(action) { fail NotOutstanding { action } }
  spec group = @not_stopped()
  prove can_run_together(@relations.nodes, group) and group.has(action.id)
  own_job = @job_of(action.id)
  has_retry = @has_retry(action.id)
  @states.set(action.id, state_after(action.operation, outcome))
  if outcome == :failed {
    match action.operation {
      :start => if @plan.start_failed(@relations.nodes, action.id, has_retry) {
        @progress[action.id].retries_used += 1
      }
      :stop => @plan.stop_failed(@relations.nodes, @states, action.id)
    }
  }

  @update_after(action.id, own_job)
}

// Says that a running component has died. All that require it are stopped, and it's never handed a
// stop itself. They all start again if it was to be restarted, or is meant to run and has a retry.
//
// This is refused while the component's own action is outstanding. Report that start as failed
// instead, or that stop as succeeded.
pub fn Manager.report_death(edit self, name: Str) -> Update fails UnknownComponent | NotRunning {
  claim (fails UnknownComponent) == not is_declared(@relations.nodes, name)
  claim if fails { identical(self, old self) }
  claim every id, node in @relations.nodes {
    if node.name == name { succeeds == ((old self).states.of[id] == :running) }
  }

  claim every id, node in @relations.nodes {
    if succeeds and node.name == name {
      @has_handed_out(result.actions, with_state((old self).states.of, id, :dead))
        and @has_paid_to_return(old self, id)
        and only_gives_up((old self).plan.goals(), @plan.goals(), id)
    }
  }

  id = @id_of(name)
  if @state_of(id) != :running { fail NotRunning { name, state: @state_of(id) } }
  own_job = @job_of(id)

  // The plan goes first, since it has to know what was already stuck on another dead component.
  if @plan.decide_after_death(@relations.nodes, @states, id, @has_retry(id)) {
    @progress[id].retries_used += 1
  }

  @states.set_dead(@relations.nodes, id)

  // Its stop may have been waiting for wanters, which it no longer has to outlast.
  @progress[id].waits.clear()
  @update_after(id, own_job)
}

pub fn Manager.state(self, name: Str) -> State fails UnknownComponent {
  claim succeeds == is_declared(@relations.nodes, name)
  claim every id, node in @relations.nodes {
    if node.name == name { succeeds and result == @states.of[id] }
  }

  @state_of(@id_of(name))
}

pub fn Manager.job(self, name: Str) -> Job? fails UnknownComponent {
  claim succeeds == is_declared(@relations.nodes, name)
  claim every id, node in @relations.nodes {
    if node.name == name { succeeds and result == @job_of(id) }
  }

  // It's how a caller can tell what's meant to run.
  claim every id, node in @relations.nodes {
    if succeeds and node.name == name {
      is_meant_to_run(@plan.goals(), id) == match result {
        some(job) => job != :stop
        none => @states.of[id] is :starting | :running
      }
    }
  }

  @job_of(@id_of(name))
}

// Returns how many more times the component would be started again, if it died or failed to start.
pub fn Manager.retries_left(self, name: Str) -> Int fails UnknownComponent {
  claim succeeds == is_declared(@relations.nodes, name)
  claim every id, node in @relations.nodes {
    if node.name == name {
      succeeds and result == node.retries - @progress[id].retries_used
    }
  }

  id = @id_of(name)
  @relations.nodes[id].retries - @progress[id].retries_used
}

// Gives a component all its retries again, and does nothing else. It's for when the component has
// run well for a while.
pub fn Manager.refill_retries(edit self, name: Str) fails UnknownComponent {
  claim succeeds == is_declared(@relations.nodes, name)
  claim if fails { identical(self, old self) }
  claim identical(@plan, old @plan) and identical(@states, old @states)
  claim every id, before in old @progress {
    @progress[id].retries_used
      == if @relations.nodes[id].name == name { 0 } else { before.retries_used }
  }

  id = @id_of(name)
  @progress[id].retries_used = 0
}
