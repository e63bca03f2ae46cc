// Hands out the actions that have nothing left to wait for.

part of ondemand

// What has to become of another component before this one can take its next step.
type Wait = until_steady(Id) | until_stopped(Id) | while_leaving(Id)

// Returns all that may have an action now that these components have changed, along with those that
// were postponed, in the order of the declarations.
fn Manager.take_candidates(edit self, changed: [Id]) -> List<Id> {
  claim identical(self, Manager { ..old self, postponed: @postponed })

  var candidates = Set.of(changed)
  for id in changed {
    node = @relations.nodes[id]
    candidates.extend(node.requires)
    candidates.extend(node.required_by)
    candidates.extend(node.wants)
    candidates.extend(node.conflicts)
  }

  candidates.add_all(replace(edit @postponed, Set()))
  candidates.keys().sorted()
}

// Hands out the next action of each candidate that needn't wait.
fn Manager.hand_out(edit self, candidates: [Id]) -> List<Action> {
  claim @has_handed_out(result, (old self).states.of) and @has_same_retries(old self)
  claim every action: Action {
    if (old self).awaits(action) { @awaits(action) }
  }

  claim every action in result { candidates.has(action.id) }
  claim every action in result { is_called_for(action, (old self).plan.intents) }
  claim identical(@relations, old @relations) and @plan.goals() == (old self).plan.goals()

  var actions = List<Action>()
  for id in candidates {
    invariant every at, intent in @plan.intents {
      if intent.is_stale { (old self).plan.intents[at].is_stale }
    }

    invariant every action in actions {
      action.operation == :stop or not @states.broken.has(action.id)
    }

    if @try_action(id) is some(action) { actions.push(action) }
  }

  prove every action in actions { action.operation == :stop or @stands_on_running(action.id) } by {
    if action.operation == :start { unbroken_stands_on_running(self, action.id) }
  }

  actions
}

// Hands out the component's next action, if it has one that needn't wait.
fn Manager.try_action(edit self, id: Id) -> Action? {
  claim @has_same_retries(old self) and every each: Id {
    @states.broken.has(each) == (old self).states.broken.has(each)
  }

  claim identical(@relations, old @relations) and @plan.goals() == (old self).plan.goals()
  claim every other, before in old @progress {
    (other == id and result is not none)
      or (@states.of[other] == (old self).states.of[other]
        and @progress[other].action_count == before.action_count)
  }

  claim if result is some(action) {
    action.id == id
      and @awaits(action)
      and (old self).states.of[id] == if action.operation == :start { :stopped } else { :running }
  }

  claim if result is some(action) { is_called_for(action, (old self).plan.intents) }
  claim every at, intent in @plan.intents {
    if intent.is_stale { (old self).plan.intents[at].is_stale }
  }

  if @job_of(id) is none { return none }
  operation: Operation = match @state_of(id) {
    :stopped => :start
    :running => :stop
    :starting | :stopping | :dead => return none
  }

  if @has_to_wait(id) { return none }
  @states.set(id, state_during(operation))
  edit progress = @progress[id]
  progress.action_count += 1
  if operation == :stop { @plan.clear_stale(id) }
  Action { component: @relations.nodes[id].name, operation, id, number: progress.action_count }
}

fn state_during(operation: Operation) -> State {
  if operation == :start { :starting } else { :stopping }
}

// A component may wait for thousands of others, and is tried each time that one of them changes.
// Going through them all again only when the remembered waits are over keeps that linear.
fn Manager.has_to_wait(edit self, id: Id) -> Bool {
  claim identical(@relations, old @relations) and identical(@plan, old @plan)
  claim identical(@states, old @states) and have_same_counts(old @progress, @progress)
  claim result or @is_free_to_go_on(id)

  while @progress[id].waits.last() is some(wait) {
    if not @is_over(wait) { return true }
    _ = @progress[id].waits.pop()
  }

  @progress[id].waits = @waits_of(id).filter(wait => not @is_over(wait))
  not @progress[id].waits.is_empty()
}

// Returns what comes before a stopped component starts, a running one stops, or a dead one counts
// as stopped.
fn Manager.waits_of(self, id: Id) -> List<Wait> {
  node = @relations.nodes[id]
  match @state_of(id) {
    :starting | :stopping => []
    :dead => node.required_by.map(other => Wait.until_stopped(other))
    :stopped => node.requires.map(other => Wait.until_steady(other))
      + node.conflicts.map(other => Wait.until_stopped(other))
    :running => node.required_by.map(other => Wait.until_stopped(other))
      + node.outlasts.map(other => Wait.while_leaving(other))
  }
}

fn Manager.is_over(self, wait: Wait) -> Bool {
  match wait {
    :until_steady(id) => @states.runs_unbroken(id) and @job_of(id) is none
    :until_stopped(id) => @state_of(id) == :stopped
    :while_leaving(id) => @state_of(id) != :stopping and @job_of(id) is not some(:stop | :restart)
  }
}
