// What an adoption does that a request to start doesn't.

part of ondemand

// Refuses unless the components can go straight from stopped to running. `required` has them and
// all that they require.
fn Manager.check_adoption(self, ids: Set<Id>, required: Set<Id>)
    fails NotStopped | NotRunning | RivalNotStopped {
  proved require every id in ids { id < @progress.size }
  proved require every other: Id {
    required.has(other) == any id in ids { needs(@relations.nodes, id, other) }
  }

  claim succeeds == @can_all_be_running(ids)

  nodes = @relations.nodes
  if @not_stopped_among(ids.keys()).min() is some(first) {
    fail NotStopped { name: nodes[first].name, state: @state_of(first) }
  }

  missing = required.keys().filter(other => not ids.has(other) and @state_of(other) != :running)
  if missing.min() is some(first) {
    fail NotRunning { name: nodes[first].name, state: @state_of(first) }
  }

  // A start would wait for these to stop, which an adoption can't do.
  rivals = ids.keys().flat_map(id => @not_stopped_among(nodes[id].conflicts))
  if rivals.min() is some(first) {
    fail RivalNotStopped { name: nodes[first].name, state: @state_of(first) }
  }
}

fn Manager.not_stopped_among(self, ids: [Id]) -> List<Id> {
  ids.filter(id => @state_of(id) != :stopped)
}

fn Manager.mark_adopted(edit self, ids: Set<Id>) {
  proved require @can_all_be_running(ids)
  proved require every id in ids {
    every other in @relations.nodes[id].conflicts { not ids.has(other) }
  }

  claim identical(@relations, old @relations) and @plan.goals() == (old self).plan.goals()
  claim have_same_counts(old @progress, @progress)
  claim every id, before in (old self).states.of {
    @states.of[id] == if ids.has(id) { :running } else { before }
  }

  prove every id in ids {
    every other in @relations.nodes[id].requires { not @states.broken.has(other) }
  } by {
    nothing_broken_under(self, id)
  }

  @plan.runs_adopted(@relations.nodes, ids)
  for id in ids {
    invariant have_same_counts(old @progress, @progress)
    invariant every each: Id {
      @states.broken.has(each) == (old self).states.broken.has(each)
    }

    invariant @states.of.size == (old self).states.of.size
      and every each, before in (old self).states.of {
        @states.of[each] == if ids.has(each) and not _rest.has(each) { :running } else { before }
      }

    @states.set(id, :running)

    // What an earlier start was waiting for mustn't hold up its stop.
    @progress[id].waits.clear()
  }
}
