// Turns start, stop and restart requests for interdependent components into ordered actions.
//
// A Manager runs nothing itself. Each call returns the actions that can run now, and you report how
// each one ended.

pub module

import ./plan {
  Goal, Intent, Plan, Targets, displaces_only_requested, has_all_it_needs, has_name, is_held,
  is_meant_to_run, is_newly_requested, is_sound, is_up, only_gives_up, required_for, spares,
  spares_the_living, stays_stopped_until_up, survives_request,
}
import ./relations { Id, Node, Relations, can_run_together, is_declared, leads_to, needs }

pub type Component = relations.Component
pub type DeclarationError = relations.DeclarationError
pub type Contradiction = plan.Contradiction

// One part of a request.
pub type Change = start(Text) | stop(Text) | restart(Text)

// A component is starting or stopping from when its action is handed out until it's reported. It's
// dead from when it dies until all that require it have stopped.
pub type State = stopped | starting | running | stopping | dead

// Work that's planned for a component, and hasn't been handed out yet. A restart turns into a
// start when its stop is handed out, when the start that it's waiting behind fails, or at a death.
pub type Job = start | stop | restart

pub type Operation = start | stop

pub type Outcome = succeeded | failed

// Something for you to do, and then to pass to `report`.
pub type Action {
  pub readonly component: Text,
  pub readonly operation: Operation,
  id: Id,
  // This tells the action from the component's earlier ones, so that a repeated report is refused.
  number: Int,
}

Action is Equal

Action is Shown {
  fn text(self) -> Text { "{@operation.name} {@component}" }
}

pub data Update {
  // These can all run now, in any order or at once. No later call returns them again.
  actions: List<Action>,
  // The earlier jobs that won't be done after all.
  canceled: List<Canceled>,
  // The components that the request wanted, but left out for a contradiction or a death.
  shed: List<Text> = [],
}

pub data Canceled { component: Text, job: Job }

pub data UnknownComponent { name: Text }

UnknownComponent is Shown {
  fn text(self) -> Text { "no component is called {@name}" }
}

// The action has already been reported, or isn't one that this Manager is waiting for.
pub data NotOutstanding { action: Action }

NotOutstanding is Shown {
  fn text(self) -> Text { "no report is awaited for the action to {@action}" }
}

// Only a component that's running can die, or have one that requires it adopted.
pub data NotRunning { name: Text, state: State }

NotRunning is Shown {
  fn text(self) -> Text { "{@name} is {@state.name}, and not running" }
}

// Only a component that's stopped can be adopted.
pub data NotStopped { name: Text, state: State }

NotStopped is Shown {
  fn text(self) -> Text { "{@name} is {@state.name}, and not stopped" }
}

// This component conflicts with one that was to be adopted, and has to be stopped first.
pub data RivalNotStopped { name: Text, state: State }

RivalNotStopped is Shown {
  fn text(self) -> Text {
    "the conflicting component {@name} is {@state.name}, and not stopped"
  }
}

pub type Manager {
  relations: Relations,
  plan: Plan,
  progress: List<Progress>,
  // The components that the last update passed over, because that call adopted them.
  just_adopted: Set<Id> = Set(),
}
  claim @progress.size == @relations.nodes.size

  // From a component's start until it has stopped, all that it requires is running, or has died.
  claim every id, node in @relations.nodes {
    every other in node.requires {
      @progress[id].state == :stopped or @progress[other].state is :running | :dead
    }
  }

  // The plan knows what's dead, and what runs on that.
  claim every id: Id {
    @plan.dead.has(id) == (id < @progress.size and @progress[id].state == :dead)
  }

  claim every id, progress in @progress {
    (progress.state != :dead or @plan.broken.has(id))
      and (progress.state != :stopped or not @plan.broken.has(id))
  }

  claim every id, node in @relations.nodes {
    every other in node.requires {
      if @plan.broken.has(other) { @progress[id].state == :stopped or @plan.broken.has(id) }
    }
  }

  claim every id in @plan.broken {
    id < @progress.size and needs_one_of(@relations.nodes, id, @plan.dead)
  }
  claim every id: Id {
    if is_held(@plan.goals(), id) { @plan.dead.has(id) }
  }

  // No component uses more retries than it was declared with.
  claim every id, progress in @progress {
    0 <= progress.retries_used <= @relations.nodes[id].retries
  }

  // Of two components that conflict, at least one is fully stopped.
  claim every id, node in @relations.nodes {
    every other in node.conflicts {
      @progress[id].state == :stopped or @progress[other].state == :stopped
    }
  }

  claim is_sound(@relations.nodes, @plan.goals())
  claim every pub method { identical(@relations, old @relations) }

  // So a failed stop can only give a name back to a component that has had one.
  claim every pub method {
    displaces_only_requested((old self).plan.goals(), @plan.goals())
  }

  // So a failed stop can tell what was stopped by name, for as long as that isn't brought back.
  claim every pub method {
    stays_stopped_until_up((old self).plan.goals(), @plan.goals())
  }

  // An action is awaited until it's reported.
  claim every pub method except [report] {
    every action: Action {
      if (old self).awaits(action) { @awaits(action) }
    }
  }

type Progress {
  state: State = :stopped,
  action_count: Int = 0,
  retries_used: Int = 0,
  // What the component's next step was last found to be waiting for.
  waits: List<Wait> = [],
}

fn has_run(progress: [Progress], id: Id) -> Bool {
  progress.get(id)?.state is some(:starting | :running | :dead)
}

fn is_active(progress: [Progress], id: Id) -> Bool {
  progress.get(id)?.state is some(:starting | :running | :stopping | :dead)
}

// What has to become of another component before this one can take its next step.
type Wait = until_steady(Id) | until_stopped(Id) | while_leaving(Id)

// Every component begins stopped.
pub fn Manager.new(components: [Component]) -> Manager fails DeclarationError {
  claim if succeeds { result.is_for(components) }
  claim if succeeds {
    every progress in result.progress { progress.state == :stopped and progress.retries_used == 0 }
  }

  claim if succeeds {
    every goal in result.plan.goals() { goal == :stopped }
  }

  Manager {
    relations: Relations.new(components),
    plan: Plan.new(components.size),
    progress: List.filled(components.size, Progress {}),
  }
}

// Merges several changes into the pending work as one request, so that all are accepted or none is.
// Their order only settles ties between wants that conflict, which go to the earlier change.
pub fn Manager.request(edit self, changes: [Change]) -> Update
    fails UnknownComponent | Contradiction {
  claim succeeds == (old self).is_possible(changes)
  claim (fails UnknownComponent)
    == any change in changes { not is_declared(@relations.nodes, name_in(change)) }
  claim if fails { identical(self, old self) }
  claim if succeeds { @has_handed_out(result.actions, (old self).states()) }
  claim if succeeds { @has_granted(changes, (old self).plan.goals()) }

  (update, changed) = @merge(changes)
  Update { ..update, actions: @hand_out(changed) }
}

// Does all of a request but hand out its actions. Also returns the components that it changed.
fn Manager.merge(edit self, changes: [Change]) -> (Update, List<Id>)
    fails UnknownComponent | Contradiction {
  claim succeeds == (old self).is_possible(changes)
  claim (fails UnknownComponent)
    == any change in changes { not is_declared(@relations.nodes, name_in(change)) }
  claim if fails { identical(self, old self) }
  claim if succeeds { @has_granted(changes, (old self).plan.goals()) }
  claim identical(@relations, old @relations)
  claim displaces_only_requested((old self).plan.goals(), @plan.goals())
  claim stays_stopped_until_up((old self).plan.goals(), @plan.goals())
  claim every id, before in old @progress {
    @progress[id].state == before.state and @progress[id].action_count == before.action_count
  }

  claim every id, node in @relations.nodes {
    if succeeds
        and any change in changes { name_in(change) == node.name and change is not :stop(_) } {
      @progress[id].retries_used == 0
    }
  }

  targets = @targets_of(changes)
  shed = @plan.apply(@relations.nodes, targets, id => has_run(@progress, id))
  changed = @plan.take_changes()
  @refill_for_request(targets, changed)
  earlier = @jobs_under(changed)
  canceled = @canceled_since(earlier)
  update = Update { actions: [], canceled, shed: shed.map(id => @relations.nodes[id].name) }
  (update, earlier.keys())
}

// Starts a component and all that it requires, after stopping whatever conflicts with those. What
// they want is started too, unless that would take a stop.
pub fn Manager.start(edit self, name: Str) -> Update fails UnknownComponent | Contradiction {
  claim succeeds == (old self).is_possible([:start(name)])
  claim if fails { identical(self, old self) }
  claim if succeeds { @has_handed_out(result.actions, (old self).states()) }
  claim if succeeds { @has_granted([:start(name)], (old self).plan.goals()) }

  @request([:start(name)])
}

// Stops a component, after all those that require it, and then the helpers that nobody else needs.
pub fn Manager.stop(edit self, name: Str) -> Update fails UnknownComponent | Contradiction {
  claim succeeds == (old self).is_possible([:stop(name)])
  claim if fails { identical(self, old self) }
  claim if succeeds { @has_handed_out(result.actions, (old self).states()) }
  claim if succeeds { @has_granted([:stop(name)], (old self).plan.goals()) }

  @request([:stop(name)])
}

// Stops a component and all that require it, and then starts them again. If it isn't running or on
// its way, this is the same as `start`.
pub fn Manager.restart(edit self, name: Str) -> Update fails UnknownComponent | Contradiction {
  claim succeeds == (old self).is_possible([:restart(name)])
  claim if fails { identical(self, old self) }
  claim if succeeds { @has_handed_out(result.actions, (old self).states()) }
  claim if succeeds { @has_granted([:restart(name)], (old self).plan.goals()) }

  @request([:restart(name)])
}

// Takes over a component that's already running. This is like `start`, except that the component is
// running when the call returns, with no action to report. If others are up too, use `adopt_all`,
// or you may be handed a start for one of them or for a rival of theirs.
pub fn Manager.adopt(edit self, name: Str) -> Update
    fails UnknownComponent | Contradiction | NotStopped | NotRunning | RivalNotStopped {
  claim (fails UnknownComponent) == not is_declared(@relations.nodes, name)
  claim ((fails UnknownComponent) or (fails Contradiction))
    == not (old self).is_possible([:start(name)])
  claim succeeds == ((old self).is_possible([:start(name)]) and (old self).are_adoptable([name]))
  claim if fails { identical(self, old self) }
  claim if succeeds { @has_granted([:start(name)], (old self).plan.goals()) }
  claim if succeeds { @has_adopted([name], result.actions, (old self).states()) }

  @adopt_all([name])
}

// Takes over several components that are already running, so that all are accepted or none is. This
// is like one request to start them, except that they're running when the call returns, with no
// action to report. Their order only settles ties between wants that conflict.
pub fn Manager.adopt_all(edit self, names: [Text]) -> Update
    fails UnknownComponent | Contradiction | NotStopped | NotRunning | RivalNotStopped {
  claim (fails UnknownComponent) == any name in names { not is_declared(@relations.nodes, name) }
  claim ((fails UnknownComponent) or (fails Contradiction))
    == not (old self).is_possible(starts_of(names))
  claim succeeds == ((old self).is_possible(starts_of(names)) and (old self).are_adoptable(names))
  claim if fails { identical(self, old self) }
  claim if succeeds { @has_granted(starts_of(names), (old self).plan.goals()) }
  claim if succeeds { @has_adopted(names, result.actions, (old self).states()) }

  changes = names.map(name => Change.start(name))
  prove changes == starts_of(names)
  ids = @targets_of(changes).ups
  prove @are_ids_of(ids, names)

  // They're sorted so that what a Contradiction names doesn't depend on their order.
  in_order = Targets { ups: Set.of(ids.keys().sorted()) }
  prove every id: Id { in_order.ups.has(id) == ids.has(id) }
  proof meeting_is_fulfilling(self, in_order, names)
  required = required_for(@relations.nodes, in_order)
  prove @is_possible(changes)
  proof adoptable_by_ids(self, ids, names)
  @check_adoption(ids, required)
  (update, changed) = @merge(changes)
  prove every id in ids { @progress[id].retries_used == 0 }
  @mark_adopted(ids)
  prove @states() == @with_running((old self).states(), names)
  spec adopted = self
  actions = @hand_out(changed, adopted: ids)
  proof handed_out_after_adopting(adopted, self, ids, names, actions)
  Update { ..update, actions }
}

// Refuses unless the components can go straight from stopped to running. `required` has them and
// all that they require.
fn Manager.check_adoption(self, ids: Set<Id>, required: Set<Id>)
    fails NotStopped | NotRunning | RivalNotStopped {
  proved require every id in ids { id < @progress.size }
  proved require every other: Id {
    required.has(other) == any id in ids { needs(@relations.nodes, id, other) }
  }

  claim succeeds == @can_all_be_running(ids)

  nodes = @relations.nodes
  if @not_stopped_among(ids.keys()).min() is some(first) {
    fail NotStopped { name: nodes[first].name, state: @state_of(first) }
  }

  missing = required.keys().filter(other => not ids.has(other) and @state_of(other) != :running)
  if missing.min() is some(first) {
    fail NotRunning { name: nodes[first].name, state: @state_of(first) }
  }

  // A start would wait for these to stop, which an adoption can't do.
  rivals = ids.keys().flat_map(id => @not_stopped_among(nodes[id].conflicts))
  if rivals.min() is some(first) {
    fail RivalNotStopped { name: nodes[first].name, state: @state_of(first) }
  }
}

fn Manager.not_stopped_among(self, ids: [Id]) -> List<Id> {
  ids.filter(id => @state_of(id) != :stopped)
}

fn Manager.mark_adopted(edit self, ids: Set<Id>) {
  proved require @can_all_be_running(ids)
  proved require every id in ids {
    every other in @relations.nodes[id].conflicts { not ids.has(other) }
  }

  claim identical(@relations, old @relations) and @plan.goals() == (old self).plan.goals()
  claim every id, before in old @progress {
    @progress[id].state == (if ids.has(id) { :running } else { before.state })
      and @progress[id].action_count == before.action_count
      and @progress[id].retries_used == before.retries_used
  }

  prove every id in ids {
    every other in @relations.nodes[id].requires { not @plan.broken.has(other) }
  } by {
    nothing_broken_under(self, id)
  }

  @plan.runs_adopted(@relations.nodes, ids)
  for id in ids {
    invariant @progress.size == (old @progress).size and every each, before in old @progress {
      @progress[each].state
          == (if ids.has(each) and not _rest.has(each) { :running } else { before.state })
        and @progress[each].action_count == before.action_count
        and @progress[each].retries_used == before.retries_used
    }

    @progress[id].state = :running

    // What an earlier start was waiting for mustn't hold up its stop.
    @progress[id].waits.clear()
  }
}

// Says how an action ended. A component is stopped after a failed start, and still running after a
// failed stop. Either way, the jobs that depended on the action are canceled, unless the start is
// retried.
pub fn Manager.report(edit self, action: Action, outcome: Outcome) -> Update fails NotOutstanding {
  claim succeeds == (old self).awaits(action)
  claim every other: Action {
    if (old self).awaits(other) and other.id != action.id { @awaits(other) }
  }

  claim if fails { identical(self, old self) }
  claim if succeeds {
    (old self).states().get(action.id)
      == if action.operation == :start { :starting } else { :stopping }
  }

  claim if succeeds {
    @has_handed_out(result.actions, reported((old self).states(), action, outcome))
  }

  claim if outcome == :succeeded { @plan.goals() == (old self).plan.goals() }

  // After a failure, it's meant to stay as it is, unless a restart or a retry gives it another
  // start.
  claim if succeeds and outcome == :failed {
    match action.operation {
      :start => @has_paid_to_return(old self, action.id)
      :stop => is_meant_to_run(@plan.goals(), action.id)
    }
  }

  claim if outcome == :succeeded or action.operation == :stop { @has_same_retries(old self) }

  // A failed start is retried if it can be.
  claim if succeeds
      and outcome == :failed
      and action.operation == :start
      and (old self).has_retry(action.id)
      and is_up((old self).plan.goals(), action.id) {
    @plan.goals() == (old self).plan.goals()
  }

  // What's dead under a component that failed to stop isn't to come back.
  claim if succeeds and outcome == :failed and action.operation == :stop {
    every id in (old self).plan.dead {
      if needs(@relations.nodes, action.id, id) { is_held(@plan.goals(), id) }
    }
  }

  // A failure only gives up what can't run now that this component is stopped, or is still running.
  // A failed stop may also give up what's dead, and what requires that.
  claim if succeeds and outcome == :failed {
    every group: [Id] {
      if can_run_together(@relations.nodes, group)
          and group.has(action.id) == (action.operation == :stop) {
        match action.operation {
          :start => spares(@relations.nodes, (old self).plan.goals(), @plan.goals(), group)
          :stop => spares_the_living(
            @relations.nodes,
            (old self).plan.goals(),
            @plan.goals(),
            group,
            (old self).plan.dead,
          )
        }
      }
    }
  }

  // Only a component whose stop failed comes to count as started by name, and what it keeps that
  // was displaced. That's its requirements, and those of its wants that haven't begun to stop.
  claim every id: Id {
    if is_newly_requested((old self).plan.goals(), @plan.goals(), id) {
      action.operation == :stop
        and outcome == :failed
        and (id == action.id
          or ((old self).plan.goals()[id] == :displaced
            and (needs(@relations.nodes, action.id, id)
              or (has_run(old @progress, id) and leads_to(@relations.nodes, action.id, id)))))
    }
  }

  // A report only undoes a stop by name if that's of something that a failed stop requires.
  claim every id, goal in (old self).plan.goals() {
    if goal == :stopped and @plan.goals()[id] != :stopped {
      action.operation == :stop and outcome == :failed and needs(@relations.nodes, action.id, id)
    }
  }

  // No report makes a helper of what was started by name, even while it's displaced. It only loses
  // its name by failing to start, or by being dead when a stop fails.
  claim every id, goal in (old self).plan.goals() {
    if has_name(goal) and not has_name(@plan.goals()[id]) {
      outcome == :failed
        and if action.operation == :start { id == action.id } else { (old self).plan.dead.has(id) }
    }
  }

  if not @is_outstanding(action) { fail NotOutstanding { action } }
  spec active = @active()
  prove can_run_together(@relations.nodes, active) and active.has(action.id)
  own_job = @job_of(action.id)
  has_retry = @has_retry(action.id)
  state = state_after(action.operation, outcome)
  @progress[action.id].state = state
  if state == :stopped { @plan.mark_stopped(action.id) }
  if outcome == :failed {
    match action.operation {
      :start => if @plan.start_failed(@relations.nodes, action.id, has_retry) {
        @progress[action.id].retries_used += 1
      }
      :stop => @plan.stop_failed(@relations.nodes, action.id, id => has_run(@progress, id))
    }
  }

  @update_after(action.id, own_job)
}

// Says that a running component has died. All that require it are stopped, and it's never handed a
// stop itself. They all start again if it was to be restarted, or is meant to run and has a retry.
//
// This is refused while the component's own action is outstanding. Report that start as failed
// instead, or that stop as succeeded.
pub fn Manager.report_death(edit self, name: Str) -> Update fails UnknownComponent | NotRunning {
  claim (fails UnknownComponent) == not is_declared(@relations.nodes, name)
  claim if fails { identical(self, old self) }
  claim every id, node in @relations.nodes {
    if node.name == name { succeeds == ((old @progress)[id].state == :running) }
  }

  claim every id, node in @relations.nodes {
    if succeeds and node.name == name {
      @has_handed_out(result.actions, with_state((old self).states(), id, :dead))
        and @has_paid_to_return(old self, id)
        and only_gives_up((old self).plan.goals(), @plan.goals(), id)
    }
  }

  id = @id_of(name)
  if @state_of(id) != :running { fail NotRunning { name, state: @state_of(id) } }
  own_job = @job_of(id)
  if @plan.died(@relations.nodes, id, @has_retry(id), each => has_run(@progress, each)) {
    @progress[id].retries_used += 1
  }

  @plan.mark_dead(@relations.nodes, id, each => is_active(@progress, each))
  @progress[id].state = :dead

  // Its stop may have been waiting for wanters, which it no longer has to outlast.
  @progress[id].waits.clear()
  @update_after(id, own_job)
}

// Returns what follows from a report about this component. Its state has changed, so its earlier
// intent doesn't tell what its job was.
fn Manager.update_after(edit self, id: Id, own_job: Job?) -> Update {
  claim identical(@relations, old @relations) and @plan.goals() == (old self).plan.goals()
  claim @has_handed_out(result.actions, (old self).states()) and @has_same_retries(old self)
  claim every action: Action {
    if (old self).awaits(action) { @awaits(action) }
  }

  var earlier = @jobs_under(@plan.take_changes())
  earlier[id] = own_job
  canceled = @canceled_since(earlier)
  var changed = earlier.keys()
  changed.extend(@clear_dead_under(id))
  Update { actions: @hand_out(changed), canceled }
}

// Counts a dead component as stopped once all that require it are. Only this component and its
// requirements can have got there. Returns those that did.
fn Manager.clear_dead_under(edit self, id: Id) -> List<Id> {
  claim identical(@relations, old @relations) and @plan.goals() == (old self).plan.goals()
  claim only_clears_dead(old @progress, @progress)

  var cleared = List<Id>()
  if @plan.dead.is_empty() { return cleared }

  var candidates = @relations.nodes[id].requires + [id]
  while candidates.pop() is some(each) {
    invariant identical(@relations, old @relations) and @plan.goals() == (old self).plan.goals()
    invariant only_clears_dead(old @progress, @progress)

    if @state_of(each) != :dead or @plan.is_held(each) or @has_to_wait(each) { continue }
    proof nothing_runs_on(self, each)
    spec before = @plan
    @progress[each].state = :stopped
    @plan.mark_stopped(each)
    @plan.run_ended(each)
    prove every user in @plan.broken { needs_one_of(@relations.nodes, user, @plan.dead) } by {
      still_needs_one(@relations.nodes, user, before.dead, @plan.dead, each)
    }

    cleared.push(each)
    candidates.extend(@relations.nodes[each].requires)
  }

  cleared
}

pub fn Manager.state(self, name: Str) -> State fails UnknownComponent {
  claim succeeds == is_declared(@relations.nodes, name)
  claim every id, node in @relations.nodes {
    if node.name == name { succeeds and result == @progress[id].state }
  }

  @state_of(@id_of(name))
}

pub fn Manager.job(self, name: Str) -> Job? fails UnknownComponent {
  claim succeeds == is_declared(@relations.nodes, name)
  claim every id, node in @relations.nodes {
    if node.name == name { succeeds and result == @job_of(id) }
  }

  // It's how a caller can tell what's meant to run.
  claim every id, node in @relations.nodes {
    if succeeds and node.name == name {
      is_meant_to_run(@plan.goals(), id) == match result {
        some(job) => job != :stop
        none => @progress[id].state is :starting | :running
      }
    }
  }

  @job_of(@id_of(name))
}

// Returns how many more times the component would be started again, if it died or failed to start.
pub fn Manager.retries_left(self, name: Str) -> Int fails UnknownComponent {
  claim succeeds == is_declared(@relations.nodes, name)
  claim every id, node in @relations.nodes {
    if node.name == name {
      succeeds and result == node.retries - @progress[id].retries_used
    }
  }

  id = @id_of(name)
  @relations.nodes[id].retries - @progress[id].retries_used
}

// Gives a component all its retries again, and does nothing else. It's for when the component has
// run well for a while.
pub fn Manager.refill_retries(edit self, name: Str) fails UnknownComponent {
  claim succeeds == is_declared(@relations.nodes, name)
  claim if fails { identical(self, old self) }
  claim identical(@plan, old @plan)
  claim every id, before in old @progress {
    @progress[id].state == before.state
      and @progress[id].retries_used
        == if @relations.nodes[id].name == name { 0 } else { before.retries_used }
  }

  id = @id_of(name)
  @progress[id].retries_used = 0
}

// A request refills the retries of what it starts or restarts by name, and of what it brings back.
fn Manager.refill_for_request(edit self, targets: Targets, earlier: Map<Id, Intent>) {
  claim identical(@relations, old @relations) and identical(@plan, old @plan)
  claim every id, before in old @progress {
    @progress[id].state == before.state and @progress[id].action_count == before.action_count
  }

  claim every id in targets.ups { id < @progress.size and @progress[id].retries_used == 0 }

  for id in targets.ups { @progress[id].retries_used = 0 }
  for id, intent in earlier {
    if not intent.goal.is_meant_to_run and @plan.intents[id].goal.is_meant_to_run {
      @progress[id].retries_used = 0
    }
  }
}

fn Manager.has_retry(self, id: Id) -> Bool {
  @progress[id].retries_used < @relations.nodes[id].retries
}

fn Manager.targets_of(self, changes: [Change]) -> Targets fails UnknownComponent {
  claim succeeds == every change in changes { is_declared(@relations.nodes, name_in(change)) }
  claim if succeeds { @are_targets_of(result, changes) }

  var targets = Targets {}
  for at, change in changes {
    invariant every done in changes[..at] { is_declared(@relations.nodes, name_in(done)) }
    invariant @are_targets_of(targets, changes[..at])

    match change {
      :start(name) => targets.add_start(@id_of(name))
      :stop(name) => targets.stops.add(@id_of(name))
      :restart(name) => targets.add_restart(@id_of(name))
    }
  }

  targets
}

fn Manager.id_of(self, name: Str) -> Id fails UnknownComponent {
  @relations.find(name) else fail UnknownComponent { name }
}

fn Manager.state_of(self, id: Id) -> State { @progress[id].state }

fn Manager.job_of(self, id: Id) -> Job? { job_for(@state_of(id), @plan.intents[id]) }

// An outstanding action can't be called back, so a job takes over from where that will end.
fn job_for(state: State, intent: Intent) -> Job? {
  match state {
    :stopped | :stopping => if intent.goal.is_up { :start } else { none }
    :starting | :running if not intent.goal.is_up => :stop
    :starting | :running => if intent.is_stale { :restart } else { none }
    :dead => if intent.goal.is_meant_to_run { :start } else { none }
  }
}

fn state_during(operation: Operation) -> State {
  if operation == :start { :starting } else { :stopping }
}

table state_after(operation: Operation, outcome: Outcome) -> State {
  :start | :succeeded => :running
  :start | :failed    => :stopped
  :stop  | :succeeded => :stopped
  :stop  | :failed    => :running
}

fn Manager.is_outstanding(self, action: Action) -> Bool {
  progress = @progress.get(action.id) else return false
  progress.state == state_during(action.operation)
    and progress.action_count == action.number
    and @relations.nodes[action.id].name == action.component
}

fn Manager.jobs_under(self, intents: Map<Id, Intent>) -> Map<Id, Job?> {
  Map.of(intents.entry_list(), each => (each.key, job_for(@state_of(each.key), each.value)))
}

// Returns those of the earlier jobs that the plan no longer calls for.
fn Manager.canceled_since(self, earlier: Map<Id, Job?>) -> List<Canceled> {
  earlier.keys().sorted().filter_map(id => {
    job = try earlier[id]

    // A restart carries on as a start if the run that it was to end failed to start, or died.
    is_kept = @job_of(id) == job or (job == :restart and @job_of(id) == :start)
    if is_kept { none } else { Canceled { component: @relations.nodes[id].name, job } }
  })
}

// Hands out every action that has become possible since these components changed, in the order of
// the declarations.
fn Manager.hand_out(edit self, changed: [Id], adopted: Set<Id> = Set()) -> List<Action> {
  claim @has_handed_out(result, (old self).states()) and @has_same_retries(old self)
  claim every action: Action {
    if (old self).awaits(action) { @awaits(action) }
  }

  claim every action in result { not adopted.has(action.id) }
  claim every action in result { is_called_for(action, (old self).plan.intents) }
  claim identical(@relations, old @relations) and @plan.goals() == (old self).plan.goals()

  var candidates = Set.of(changed)
  for id in changed {
    node = @relations.nodes[id]
    candidates.extend(node.requires)
    candidates.extend(node.required_by)
    candidates.extend(node.wants)
    candidates.extend(node.conflicts)
  }

  // What's adopted has to be running when that call returns. If it has a restart waiting, its stop
  // is left for the next update. There will be one, since its requirement's restart awaits a
  // report.
  candidates.add_all(@just_adopted)
  @just_adopted = adopted

  var actions = List<Action>()
  for id in candidates.keys().sorted() {
    invariant every at, intent in @plan.intents {
      if intent.is_stale { (old self).plan.intents[at].is_stale }
    }

    invariant every action in actions {
      action.operation == :stop or not @plan.broken.has(action.id)
    }

    if not adopted.has(id) and @try_action(id) is some(action) { actions.push(action) }
  }

  prove every action in actions { action.operation == :stop or @stands_on_running(action.id) } by {
    if action.operation == :start { unbroken_stands_on_running(self, action.id) }
  }

  actions
}

// Hands out the component's next action, if it has one that needn't wait.
fn Manager.try_action(edit self, id: Id) -> Action? {
  claim @has_same_retries(old self) and identical(@plan.broken, old @plan.broken)
  claim identical(@relations, old @relations) and @plan.goals() == (old self).plan.goals()
  claim every other, before in old @progress {
    (other == id and result is not none)
      or (@progress[other].state == before.state
        and @progress[other].action_count == before.action_count)
  }

  claim if result is some(action) {
    action.id == id
      and @awaits(action)
      and (old @progress)[id].state == if action.operation == :start { :stopped } else { :running }
  }

  claim if result is some(action) { is_called_for(action, (old self).plan.intents) }
  claim every at, intent in @plan.intents {
    if intent.is_stale { (old self).plan.intents[at].is_stale }
  }

  if @job_of(id) is none { return none }
  operation: Operation = match @state_of(id) {
    :stopped => :start
    :running => :stop
    :starting | :stopping | :dead => return none
  }

  if @has_to_wait(id) { return none }
  edit progress = @progress[id]
  progress.state = state_during(operation)
  progress.action_count += 1
  if operation == :stop { @plan.run_ended(id) }
  Action { component: @relations.nodes[id].name, operation, id, number: progress.action_count }
}

// A component may wait for thousands of others, and is tried each time that one of them changes.
// Going through them all again only when the remembered waits are over keeps that linear.
fn Manager.has_to_wait(edit self, id: Id) -> Bool {
  claim identical(@relations, old @relations) and identical(@plan, old @plan)
  claim every at, before in old @progress {
    @progress[at].state == before.state
      and @progress[at].action_count == before.action_count
      and @progress[at].retries_used == before.retries_used
  }

  claim result or @is_free_to_go_on(id)

  while @progress[id].waits.last() is some(wait) {
    if not @is_over(wait) { return true }
    _ = @progress[id].waits.pop()
  }

  @progress[id].waits = @waits_of(id).filter(wait => not @is_over(wait))
  not @progress[id].waits.is_empty()
}

// Returns what comes before a stopped component starts, a running one stops, or a dead one counts
// as stopped.
fn Manager.waits_of(self, id: Id) -> List<Wait> {
  node = @relations.nodes[id]
  match @state_of(id) {
    :starting | :stopping => []
    :dead => node.required_by.map(other => Wait.until_stopped(other))
    :stopped => node.requires.map(other => Wait.until_steady(other))
      + node.conflicts.map(other => Wait.until_stopped(other))
    :running => node.required_by.map(other => Wait.until_stopped(other))
      + node.outlasts.map(other => Wait.while_leaving(other))
  }
}

fn Manager.is_over(self, wait: Wait) -> Bool {
  match wait {
    :until_steady(id) =>
      @state_of(id) == :running and @job_of(id) is none and not @plan.broken.has(id)
    :until_stopped(id) => @state_of(id) == :stopped
    :while_leaving(id) => @state_of(id) != :stopping and @job_of(id) is not some(:stop | :restart)
  }
}

// The claims above are written in terms of these definitions, which are never compiled.

// It was made from these declarations. `new` claims this, and no method changes the relations.
pub spec fn Manager.is_for(self, components: [Component]) -> Bool {
  relations.records(@relations.nodes, components)
}

// Every name is declared, and some group of components could run together that has all that the
// changes start or restart, and none that they stop. Neither wants nor pending work play a part.
spec fn Manager.is_possible(self, changes: [Change]) -> Bool {
  (every change in changes { is_declared(@relations.nodes, name_in(change)) })
    and any group: [Id] { @fulfills(group, changes) }
}

spec fn Manager.fulfills(self, group: [Id], changes: [Change]) -> Bool {
  can_run_together(@relations.nodes, group) and every change in changes {
    every id, node in @relations.nodes {
      if node.name == name_in(change) { group.has(id) == (change is not :stop(_)) }
    }
  }
}

// What the changes start or restart is meant to run with all that it requires, and what they stop
// isn't. Nothing has been given up that was in use and could have run along with them. Anything
// else that they've brought up is a helper, and no other helper has stopped being one. What they
// take down keeps its name, unless they stop it by name.
spec fn Manager.has_granted(self, changes: [Change], before: [Goal]) -> Bool {
  (every change in changes {
    every id, node in @relations.nodes {
      if node.name == name_in(change) {
        match change {
          :start(_) => id < @plan.goals().size and @plan.goals()[id] == :requested
          :restart(_) => is_meant_to_run(@plan.goals(), id)
          :stop(_) => id < @plan.goals().size and @plan.goals()[id] == :stopped
        }
      }
    }
  })
    and (every group: [Id] {
      if @fulfills(group, changes) { spares(@relations.nodes, before, @plan.goals(), group) }
    })
    and (every change in changes {
      every id, node in @relations.nodes {
        if node.name == name_in(change) and change is not :stop(_) {
          has_all_it_needs(@relations.nodes, @plan.goals(), id)
        }
      }
    })
    and before.size == @relations.nodes.size
    and (every id, node in @relations.nodes {
      survives_request(before[id], @plan.goals()[id])
        or any change in changes { name_in(change) == node.name and change is :stop(_) }
    })
    and every id, node in @relations.nodes {
      if is_newly_requested(before, @plan.goals(), id) {
        any change in changes { name_in(change) == node.name and change is not :stop(_) }
      }
    }
}

spec fn name_in(change: Change) -> Text {
  match change {
    :start(name) | :stop(name) | :restart(name) => name
  }
}

spec fn Manager.are_targets_of(self, targets: Targets, changes: [Change]) -> Bool {
  (every id in targets.ups { id < @progress.size })
    and (every id in targets.stops { id < @progress.size })
    and every id, node in @relations.nodes {
      targets.ups.has(id)
          == (any change in changes { name_in(change) == node.name and change is not :stop(_) })
        and targets.starts.has(id)
          == (any change in changes { name_in(change) == node.name and change is :start(_) })
        and targets.stops.has(id)
          == any change in changes { name_in(change) == node.name and change is :stop(_) }
    }
}

spec fn Manager.active(self) -> [Id] {
  opaque

  claim result.size <= @progress.size
  claim every id: Id {
    result.has(id) == (id < @progress.size and @progress[id].state != :stopped)
  }

  relations.ids_below(@progress.size).filter(id => @progress[id].state != :stopped)
}

spec fn Manager.states(self) -> [State] { @progress.map(progress => progress.state) }

// The action is the latest that was handed out for its component, and hasn't been reported.
spec fn Manager.awaits(self, action: Action) -> Bool {
  action.id < @progress.size
    and action.component == @relations.nodes[action.id].name
    and action.number == @progress[action.id].action_count
    and @progress[action.id].state == if action.operation == :start { :starting } else { :stopping }
}

// Each action is for a different component, which had none outstanding before and has that one now.
// Each start is for one that's meant to run, and that has only running ones under it. No other
// component's state has changed, except that a dead one may have come to count as stopped.
spec fn Manager.has_handed_out(self, actions: [Action], before: [State]) -> Bool {
  before.size == @progress.size
    and (every action in actions {
      action.id < before.size and @awaits(action) and match action.operation {
        :start => before[action.id] is :stopped | :dead and @progress[action.id].state == :starting
        :stop => before[action.id] == :running and @progress[action.id].state == :stopping
      }
    })
    and (every action in actions {
      action.operation == :stop
        or (is_meant_to_run(@plan.goals(), action.id) and @stands_on_running(action.id))
    })
    and (every i in 0..actions.size {
      every j in 0..i { actions[i].id != actions[j].id }
    })
    and every id, state in before {
      @progress[id].state == state
        or (state == :dead and @progress[id].state == :stopped)
        or any action in actions { action.id == id }
    }
}

// It would be safe to start it, to stop it or to count it as stopped, whichever comes next.
spec fn Manager.is_free_to_go_on(self, id: Id) -> Bool {
  id < @progress.size and match @progress[id].state {
    :stopped => (every other in @relations.nodes[id].requires {
      @progress[other].state == :running and not @plan.broken.has(other)
    }) and every other in @relations.nodes[id].conflicts { @progress[other].state == :stopped }
    :running | :dead => every user in @relations.nodes[id].required_by {
      @progress[user].state == :stopped
    }
    :starting | :stopping => true
  }
}

// All that it requires, however indirectly, is running.
spec fn Manager.stands_on_running(self, id: Id) -> Bool {
  every other: Id {
    if other != id and needs(@relations.nodes, id, other) {
      other < @progress.size and @progress[other].state == :running
    }
  }
}

spec fn starts_of(names: [Text]) -> [Change] { names.map(name => Change.start(name)) }

spec fn Manager.are_ids_of(self, ids: Set<Id>, names: [Text]) -> Bool {
  (every id in ids { id < @relations.nodes.size })
    and every id, node in @relations.nodes { ids.has(id) == names.has(node.name) }
}

// They're stopped and so are their rivals, and all else that they require is running.
spec fn Manager.are_adoptable(self, names: [Text]) -> Bool {
  every id, node in @relations.nodes {
    if names.has(node.name) {
      @is_stopped_with_rivals(id) and every other, under in @relations.nodes {
        if needs(@relations.nodes, id, other) and not names.has(under.name) {
          @progress[other].state == :running
        }
      }
    }
  }
}

// The same, by their ids.
spec fn Manager.can_all_be_running(self, ids: Set<Id>) -> Bool {
  every id in ids {
    @is_stopped_with_rivals(id) and every other, progress in @progress {
      if needs(@relations.nodes, id, other) and not ids.has(other) { progress.state == :running }
    }
  }
}

spec fn Manager.is_stopped_with_rivals(self, id: Id) -> Bool {
  id < @progress.size
    and @progress[id].state == :stopped
    and every other in @relations.nodes[id].conflicts { @progress[other].state == :stopped }
}

// They're running with all their retries, and there's no action for them or for a rival of theirs.
spec fn Manager.has_adopted(self, names: [Text], actions: [Action], before: [State]) -> Bool {
  before.size == @relations.nodes.size
    and @has_handed_out(actions, @with_running(before, names))
    and (every action in actions { not names.has(action.component) })
    and every id, node in @relations.nodes {
      if names.has(node.name) {
        @progress[id].state == :running
          and @progress[id].retries_used == 0
          and every action in actions { not node.conflicts.has(action.id) }
      }
    }
}

spec fn Manager.with_running(self, states: [State], names: [Text]) -> [State] {
  range_list(0, states.size).map(id => {
    if id < @relations.nodes.size and names.has(@relations.nodes[id].name) {
      :running
    } else {
      states[id]
    }
  })
}

spec fn needs_one_of(nodes: [Node], id: Id, others: Set<Id>) -> Bool {
  any other: Id { others.has(other) and needs(nodes, id, other) }
}

proof fn still_needs_one(nodes: [Node], id: Id, before: Set<Id>, after: Set<Id>, gone: Id) {
  require needs_one_of(nodes, id, before), not needs(nodes, id, gone)
  require every each in before { each == gone or after.has(each) }
  claim needs_one_of(nodes, id, after)
}

// Once all that directly require a component have stopped, so has all else that needs it.
proof fn nothing_runs_on(manager: Manager, id: Id) {
  require id < manager.progress.size
  require every user in manager.relations.nodes[id].required_by {
    manager.progress[user].state == :stopped
  }

  claim every user in manager.plan.broken {
    user == id or not needs(manager.relations.nodes, user, id)
  }

  spec group = manager.active().filter(each => each != id)
  prove every each: Id {
    group.has(each) == (each != id and manager.active().has(each))
  }

  prove group.size <= manager.progress.size
  prove every user in manager.plan.broken { user == id or group.has(user) }
  prove not group.has(id)
  prove can_run_together(manager.relations.nodes, group)
}

proof fn meeting_is_fulfilling(manager: Manager, targets: Targets, names: [Text]) {
  require manager.are_ids_of(targets.ups, names), targets.stops.is_empty()
  claim every group: [Id] {
    targets.are_met_by(manager.relations.nodes, group) == manager.fulfills(group, starts_of(names))
  }
}

proof fn adoptable_by_ids(manager: Manager, ids: Set<Id>, names: [Text]) {
  require manager.are_ids_of(ids, names)
  claim manager.are_adoptable(names) == manager.can_all_be_running(ids)
}

proof fn handed_out_after_adopting(
  before: Manager,
  after: Manager,
  ids: Set<Id>,
  names: [Text],
  actions: [Action],
) {
  require identical(after.relations, before.relations), before.are_ids_of(ids, names)
  require after.has_handed_out(actions, before.states()), after.has_same_retries(before)
  require every action in actions { not ids.has(action.id) }
  require every id in ids {
    before.progress[id].state == :running and before.progress[id].retries_used == 0
  }

  claim every action in actions { not names.has(action.component) }
  claim every id, node in after.relations.nodes {
    if names.has(node.name) {
      after.progress[id].state == :running
        and after.progress[id].retries_used == 0
        and every action in actions { not node.conflicts.has(action.id) }
    }
  }
}

proof fn nothing_broken_under(manager: Manager, id: Id) {
  spec nodes = manager.relations.nodes

  require id < manager.progress.size
  require every dead in manager.plan.dead { not needs(nodes, id, dead) }

  claim every other in nodes[id].requires { not manager.plan.broken.has(other) } by {
    prove every under: Id {
      if needs(nodes, other, under) { needs(nodes, id, under) }
    }
  }
}

proof fn unbroken_stands_on_running(manager: Manager, id: Id) {
  require id < manager.progress.size,
    manager.progress[id].state == :starting,
    not manager.plan.broken.has(id)
  claim manager.stands_on_running(id)

  spec group = relations.ids_below(manager.progress.size).filter(
    each => each == id
      or (manager.progress[each].state == :running and not manager.plan.broken.has(each))
  )
  prove every each: Id {
    group.has(each)
      == (each == id
        or (each < manager.progress.size
          and manager.progress[each].state == :running
          and not manager.plan.broken.has(each)))
  }

  prove can_run_together(manager.relations.nodes, group)
}

spec fn Manager.has_same_retries(self, before: Manager) -> Bool {
  @progress.size == before.progress.size and every id, progress in before.progress {
    @progress[id].retries_used == progress.retries_used
  }
}

// This component died or failed to start. It has used a retry exactly if it's still meant to run,
// and wasn't marked for a restart. No other has used one, or gained one.
spec fn Manager.has_paid_to_return(self, before: Manager, id: Id) -> Bool {
  @progress.size == before.progress.size
    and id < before.plan.intents.size
    and every each, progress in before.progress {
      is_retried = each == id and is_up(@plan.goals(), id) and not before.plan.intents[id].is_stale
      @progress[each].retries_used == progress.retries_used + if is_retried { 1 } else { 0 }
    }
}

spec fn only_clears_dead(before: [Progress], after: [Progress]) -> Bool {
  after.size == before.size and every id, progress in before {
    (after[id].state == progress.state or (progress.state == :dead and after[id].state == :stopped))
      and after[id].action_count == progress.action_count
      and after[id].retries_used == progress.retries_used
  }
}

// A start is for a component that's meant to run. A stop is for one that isn't, or is to restart.
spec fn is_called_for(action: Action, intents: [Intent]) -> Bool {
  action.id < intents.size and match action.operation {
    :start => intents[action.id].goal.is_up
    :stop => not intents[action.id].goal.is_up or intents[action.id].is_stale
  }
}

// The states once an action's outcome has been noted, before anything else happens.
spec fn reported(states: [State], action: Action, outcome: Outcome) -> [State] {
  is_running = (action.operation == :start) == (outcome == :succeeded)
  with_state(states, action.id, if is_running { :running } else { :stopped })
}

spec fn with_state(states: [State], id: Id, state: State) -> [State] {
  range_list(0, states.size).map(each => if each == id { state } else { states[each] })
}
