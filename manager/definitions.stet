// The terms that a Manager's claims are written in. None of this is compiled.

part of ondemand

// It was made from these declarations. `new` claims this, and no method changes the relations.
pub spec fn Manager.is_for(self, components: [Component]) -> Bool {
  relations.records(@relations.nodes, components)
}

// Every name is declared, and some group of components could run together that has all that the
// changes start or restart, and none that they stop. Neither wants nor pending work play a part.
spec fn Manager.is_possible(self, changes: [Change]) -> Bool {
  (every change in changes { is_declared(@relations.nodes, name_in(change)) })
    and any group: [Id] { @fulfills(group, changes) }
}

spec fn Manager.fulfills(self, group: [Id], changes: [Change]) -> Bool {
  can_run_together(@relations.nodes, group) and every change in changes {
    every id, node in @relations.nodes {
      if node.name == name_in(change) { group.has(id) == (change is not :stop(_)) }
    }
  }
}

// What the changes start or restart is meant to run with all that it requires, and what they stop
// isn't. Nothing has been given up that was in use and could have run along with them. Anything
// else that they've brought up is a helper, and no other helper has stopped being one. What they
// take down keeps its name, unless they stop it by name.
spec fn Manager.has_granted(self, changes: [Change], before: [Goal]) -> Bool {
  (every change in changes {
    every id, node in @relations.nodes {
      if node.name == name_in(change) {
        match change {
          :start(_) => id < @plan.goals().size and @plan.goals()[id] == :requested
          :restart(_) => is_meant_to_run(@plan.goals(), id)
          :stop(_) => id < @plan.goals().size and @plan.goals()[id] == :off
        }
      }
    }
  })
    and (every group: [Id] {
      if @fulfills(group, changes) { spares(@relations.nodes, before, @plan.goals(), group) }
    })
    and (every change in changes {
      every id, node in @relations.nodes {
        if node.name == name_in(change) and change is not :stop(_) {
          has_all_it_needs(@relations.nodes, @plan.goals(), id)
        }
      }
    })
    and before.size == @relations.nodes.size
    and (every id, node in @relations.nodes {
      survives_request(before[id], @plan.goals()[id])
        or any change in changes { name_in(change) == node.name and change is :stop(_) }
    })
    and every id, node in @relations.nodes {
      if is_newly_requested(before, @plan.goals(), id) {
        any change in changes { name_in(change) == node.name and change is not :stop(_) }
      }
    }
}

spec fn name_in(change: Change) -> Text {
  match change {
    :start(name) | :stop(name) | :restart(name) => name
  }
}

spec fn Manager.are_targets_of(self, targets: Targets, changes: [Change]) -> Bool {
  (every id in targets.ups { id < @progress.size })
    and (every id in targets.stops { id < @progress.size })
    and every id, node in @relations.nodes {
      targets.ups.has(id)
          == (any change in changes { name_in(change) == node.name and change is not :stop(_) })
        and targets.starts.has(id)
          == (any change in changes { name_in(change) == node.name and change is :start(_) })
        and targets.stops.has(id)
          == any change in changes { name_in(change) == node.name and change is :stop(_) }
    }
}

spec fn Manager.not_stopped(self) -> [Id] {
  opaque

  claim result.size <= @progress.size
  claim every id: Id {
    result.has(id) == (id < @progress.size and @states.of[id] != :stopped)
  }

  relations.ids_below(@progress.size).filter(id => @states.of[id] != :stopped)
}

// The action is the latest that was handed out for its component, and hasn't been reported.
spec fn Manager.awaits(self, action: Action) -> Bool {
  action.id < @progress.size
    and action.component == @relations.nodes[action.id].name
    and action.number == @progress[action.id].action_count
    and @states.of[action.id] == if action.operation == :start { :starting } else { :stopping }
}

// Each action is for a different component, which had none outstanding before and has that one now.
// Each start is for one that's meant to run, and that has only running ones under it. No other
// component's state has changed, except that a dead one may have come to count as stopped.
spec fn Manager.has_handed_out(self, actions: [Action], before: [State]) -> Bool {
  before.size == @progress.size
    and (every action in actions {
      action.id < before.size and @awaits(action) and match action.operation {
        :start => before[action.id] is :stopped | :dead and @states.of[action.id] == :starting
        :stop => before[action.id] == :running and @states.of[action.id] == :stopping
      }
    })
    and (every action in actions {
      action.operation == :stop
        or (is_meant_to_run(@plan.goals(), action.id) and @stands_on_running(action.id))
    })
    and (every i in 0..actions.size {
      every j in 0..i { actions[i].id != actions[j].id }
    })
    and every id, state in before {
      @states.of[id] == state
        or (state == :dead and @states.of[id] == :stopped)
        or any action in actions { action.id == id }
    }
}

// It would be safe to start it, to stop it or to count it as stopped, whichever comes next.
spec fn Manager.is_free_to_go_on(self, id: Id) -> Bool {
  id < @progress.size and match @states.of[id] {
    :stopped => (every other in @relations.nodes[id].requires {
      @states.of[other] == :running and not @states.broken.has(other)
    }) and every other in @relations.nodes[id].conflicts { @states.of[other] == :stopped }
    :running | :dead => every user in @relations.nodes[id].required_by {
      @states.of[user] == :stopped
    }
    :starting | :stopping => true
  }
}

// All that it requires, however indirectly, is running.
spec fn Manager.stands_on_running(self, id: Id) -> Bool {
  every other: Id {
    if other != id and needs(@relations.nodes, id, other) {
      other < @progress.size and @states.of[other] == :running
    }
  }
}

spec fn starts_of(names: [Text]) -> [Change] { names.map(name => Change.start(name)) }

spec fn Manager.are_ids_of(self, ids: Set<Id>, names: [Text]) -> Bool {
  (every id in ids { id < @relations.nodes.size })
    and every id, node in @relations.nodes { ids.has(id) == names.has(node.name) }
}

// They're stopped and so are their rivals, and all else that they require is running.
spec fn Manager.are_adoptable(self, names: [Text]) -> Bool {
  every id, node in @relations.nodes {
    if names.has(node.name) {
      @is_stopped_with_rivals(id) and every other, under in @relations.nodes {
        if needs(@relations.nodes, id, other) and not names.has(under.name) {
          @states.of[other] == :running
        }
      }
    }
  }
}

// The same, by their ids.
spec fn Manager.can_all_be_running(self, ids: Set<Id>) -> Bool {
  every id in ids {
    @is_stopped_with_rivals(id) and every other, state in @states.of {
      if needs(@relations.nodes, id, other) and not ids.has(other) { state == :running }
    }
  }
}

spec fn Manager.is_stopped_with_rivals(self, id: Id) -> Bool {
  id < @progress.size
    and @states.of[id] == :stopped
    and every other in @relations.nodes[id].conflicts { @states.of[other] == :stopped }
}

// They're running with all their retries, and there's no action for them or for a rival of theirs.
spec fn Manager.has_adopted(self, names: [Text], actions: [Action], before: [State]) -> Bool {
  before.size == @relations.nodes.size
    and @has_handed_out(actions, @with_running(before, names))
    and (every action in actions { not names.has(action.component) })
    and every id, node in @relations.nodes {
      if names.has(node.name) {
        @states.of[id] == :running
          and @progress[id].retries_used == 0
          and every action in actions { not node.conflicts.has(action.id) }
      }
    }
}

spec fn Manager.with_running(self, states: [State], names: [Text]) -> [State] {
  range_list(0, states.size).map(id => {
    if id < @relations.nodes.size and names.has(@relations.nodes[id].name) {
      :running
    } else {
      states[id]
    }
  })
}

spec fn Manager.has_same_retries(self, before: Manager) -> Bool {
  @progress.size == before.progress.size and every id, progress in before.progress {
    @progress[id].retries_used == progress.retries_used
  }
}

// This component died or failed to start. It has used a retry exactly if it's still meant to run,
// and wasn't marked for a restart. No other has used one, or gained one.
spec fn Manager.has_paid_to_return(self, before: Manager, id: Id) -> Bool {
  @progress.size == before.progress.size
    and id < before.plan.intents.size
    and every each, progress in before.progress {
      is_retried = each == id and is_up(@plan.goals(), id) and not before.plan.intents[id].is_stale
      @progress[each].retries_used == progress.retries_used + if is_retried { 1 } else { 0 }
    }
}

spec fn only_clears_dead(before: [State], after: [State]) -> Bool {
  after.size == before.size and every id, state in before {
    after[id] == state or (state == :dead and after[id] == :stopped)
  }
}

// No action has been handed out, and no retry has been used or gained.
spec fn have_same_counts(before: [Progress], after: [Progress]) -> Bool {
  after.size == before.size and every id, progress in before {
    after[id].action_count == progress.action_count
      and after[id].retries_used == progress.retries_used
  }
}

// A start is for a component that's meant to run. A stop is for one that isn't, or is to restart.
spec fn is_called_for(action: Action, intents: [Intent]) -> Bool {
  action.id < intents.size and match action.operation {
    :start => intents[action.id].goal.is_up
    :stop => not intents[action.id].goal.is_up or intents[action.id].is_stale
  }
}

// The states once an action's outcome has been noted, before anything else happens.
spec fn reported(states: [State], action: Action, outcome: Outcome) -> [State] {
  is_running = (action.operation == :start) == (outcome == :succeeded)
  with_state(states, action.id, if is_running { :running } else { :stopped })
}
