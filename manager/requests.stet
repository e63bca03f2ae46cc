// Merges a request into the pending work.

part of ondemand

data Merged { changed: List<Id>, canceled: List<Canceled>, shed: List<Text> }

// Changes the goals and the retries as an accepted request calls for. It hands out no action.
fn Manager.merge(edit self, targets: Targets, take required: Set<Id>) -> Merged {
  proved require targets.require_just(@relations.nodes, required)
  proved require every id in targets.stops { id < @progress.size }
  claim every changes: [Change] {
    if (old self).are_targets_of(targets, changes) {
      @has_granted(changes, (old self).plan.goals())
    }
  }

  claim identical(@relations, old @relations) and identical(@states, old @states)
  claim displaces_only_requested((old self).plan.goals(), @plan.goals())
  claim off_stays_off_or_comes_up((old self).plan.goals(), @plan.goals())
  claim every id, before in old @progress { @progress[id].action_count == before.action_count }
  claim every id in targets.ups { id < @progress.size and @progress[id].retries_used == 0 }

  shed = @plan.apply(@relations.nodes, @states, targets, required)
  changed = @plan.take_changes()
  @refill_for_request(targets, changed)
  earlier = @jobs_under(changed)
  Merged {
    changed: earlier.keys(),
    canceled: @canceled_since(earlier),
    shed: shed.map(id => @relations.nodes[id].name),
  }
}

fn Manager.targets_of(self, changes: [Change]) -> Targets fails UnknownComponent {
  claim succeeds == every change in changes { is_declared(@relations.nodes, name_in(change)) }
  claim if succeeds { @are_targets_of(result, changes) }

  var targets = Targets {}
  for at, change in changes {
    invariant every done in changes[..at] { is_declared(@relations.nodes, name_in(done)) }
    invariant @are_targets_of(targets, changes[..at])

    match change {
      :start(name) => targets.add_start(@id_of(name))
      :stop(name) => targets.stops.add(@id_of(name))
      :restart(name) => targets.add_restart(@id_of(name))
    }
  }

  targets
}

// A request refills the retries of what it starts or restarts by name, and of what it brings back.
fn Manager.refill_for_request(edit self, targets: Targets, earlier: Map<Id, Intent>) {
  claim identical(@relations, old @relations) and identical(@plan, old @plan)
  claim identical(@states, old @states)
  claim every id, before in old @progress { @progress[id].action_count == before.action_count }

  claim every id in targets.ups { id < @progress.size and @progress[id].retries_used == 0 }

  for id in targets.ups { @progress[id].retries_used = 0 }
  for id, intent in earlier {
    if not intent.goal.is_meant_to_run and @plan.intents[id].goal.is_meant_to_run {
      @progress[id].retries_used = 0
    }
  }
}
