// Works out what follows from a report of an action or of a death.

part of ondemand

fn Manager.is_outstanding(self, action: Action) -> Bool {
  progress = @progress.get(action.id) else return false
  @state_of(action.id) == state_during(action.operation)
    and progress.action_count == action.number
    and @relations.nodes[action.id].name == action.component
}

table state_after(operation: Operation, outcome: Outcome) -> State {
  :start | :succeeded => :running
  :start | :failed    => :stopped
  :stop  | :succeeded => :stopped
  :stop  | :failed    => :running
}

// Returns what follows from a report about this component. Its state has changed, so its earlier
// intent doesn't tell what its job was.
fn Manager.update_after(edit self, id: Id, own_job: Job?) -> Update {
  claim identical(@relations, old @relations) and @plan.goals() == (old self).plan.goals()
  claim @has_handed_out(result.actions, (old self).states.of) and @has_same_retries(old self)
  claim every action: Action {
    if (old self).awaits(action) { @awaits(action) }
  }

  var earlier = @jobs_under(@plan.take_changes())
  earlier[id] = own_job
  canceled = @canceled_since(earlier)
  var changed = earlier.keys()
  changed.extend(@clear_dead_under(id))
  Update { actions: @hand_out(@take_candidates(changed)), canceled }
}

// Counts a dead component as stopped once all that require it are. Only this component and its
// requirements can have got there. Returns those that did.
fn Manager.clear_dead_under(edit self, id: Id) -> List<Id> {
  claim identical(@relations, old @relations) and @plan.goals() == (old self).plan.goals()
  claim only_clears_dead((old self).states.of, @states.of)
    and have_same_counts(old @progress, @progress)

  var cleared = List<Id>()
  if @states.broken.is_empty() { return cleared }

  var candidates = @relations.nodes[id].requires + [id]
  while candidates.pop() is some(each) {
    invariant identical(@relations, old @relations) and @plan.goals() == (old self).plan.goals()
    invariant only_clears_dead((old self).states.of, @states.of)
      and have_same_counts(old @progress, @progress)

    if @state_of(each) != :dead or @plan.is_held(each) or @has_to_wait(each) { continue }
    proof nothing_runs_on(self, each)
    spec before = @states.of
    @states.set(each, :stopped)
    @plan.clear_stale(each)
    prove every user in @states.broken { needs_the_dead(@relations.nodes, @states.of, user) } by {
      still_needs_the_dead(@relations.nodes, user, before, @states.of, each)
    }

    cleared.push(each)
    candidates.extend(@relations.nodes[each].requires)
  }

  cleared
}
