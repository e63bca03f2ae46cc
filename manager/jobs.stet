// Tells each component's job from its state and its goal, and finds the jobs that a call canceled.

part of ondemand

fn Manager.job_of(self, id: Id) -> Job? { job_for(@state_of(id), @plan.intents[id]) }

// An outstanding action can't be called back, so a job takes over from where that will end.
fn job_for(state: State, intent: Intent) -> Job? {
  match state {
    :stopped | :stopping => if intent.goal.is_up { :start } else { none }
    :starting | :running if not intent.goal.is_up => :stop
    :starting | :running => if intent.is_stale { :restart } else { none }
    :dead => if intent.goal.is_meant_to_run { :start } else { none }
  }
}

fn Manager.jobs_under(self, intents: Map<Id, Intent>) -> Map<Id, Job?> {
  Map.of(intents.entry_list(), each => (each.key, job_for(@state_of(each.key), each.value)))
}

// Returns those of the earlier jobs that the plan no longer calls for.
fn Manager.canceled_since(self, earlier: Map<Id, Job?>) -> List<Canceled> {
  earlier.keys().sorted().filter_map(id => {
    job = try earlier[id]

    // A restart carries on as a start if the run that it was to end failed to start, or died.
    still_stands = @job_of(id) == job or (job == :restart and @job_of(id) == :start)
    if still_stands { none } else { Canceled { component: @relations.nodes[id].name, job } }
  })
}
