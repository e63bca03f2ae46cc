// What an adoption does that a request to start doesn't.

part of ondemand

fn Manager.targets_to_adopt(self, names: [Text]) -> Targets fails UnknownComponent {
  claim succeeds == every name in names { is_declared(@relations.nodes, name) }
  claim if succeeds {
    @are_targets_of(result, starts_of(names)) and result.stops.is_empty()
  }

  ids = Set.of(names.map(name => @id_of(name)))
  prove @are_ids_of(ids, names)
  Targets { ups: ids, starts: ids }
}

// Returns all that has to run for an adoption to be met. The order of its names settles ties
// between wants, but mustn't change what a Contradiction names. So one that's going to be refused
// is searched in the order of the declarations.
fn Manager.required_to_adopt(self, targets: Targets) -> Set<Id> fails Contradiction {
  proved require every id in targets.ups { id < @progress.size }
  claim succeeds == any group: [Id] { targets.are_met_by(@relations.nodes, group) }
  claim if succeeds { targets.require_just(@relations.nodes, result) }

  ids = targets.ups
  if not ids.any(id => @has_obstacle(id, ids)) { return required_for(@relations.nodes, targets) }
  in_order = Targets { ups: Set.of(ids.keys().sorted()), stops: targets.stops }
  proof order_is_no_matter(@relations.nodes, in_order, targets)
  required_for(@relations.nodes, in_order)
}

// Says whether its direct relations rule out adopting it with the others. Without that there's no
// contradiction either, since all else that they require is already running together.
fn Manager.has_obstacle(self, id: Id, adopted: Set<Id>) -> Bool {
  node = @relations.nodes[id]
  node.requires.any(other => not @states.runs_unbroken(other) and not adopted.has(other))
    or node.conflicts.any(other => @state_of(other) != :stopped or adopted.has(other))
}

// Refuses unless the components can go straight from stopped to running. `required` has them and
// all that they require.
fn Manager.check_adoption(self, ids: Set<Id>, required: Set<Id>)
    fails NotStopped | NotRunning | RivalNotStopped {
  proved require every id in ids { id < @progress.size }
  proved require every other: Id {
    required.has(other) == any id in ids { needs(@relations.nodes, id, other) }
  }

  claim succeeds == @can_all_be_running(ids)

  nodes = @relations.nodes
  if @not_stopped_among(ids.keys()).min() is some(first) {
    fail NotStopped { name: nodes[first].name, state: @state_of(first) }
  }

  missing = required.keys().filter(other => not ids.has(other) and @state_of(other) != :running)
  if missing.min() is some(first) {
    fail NotRunning { name: nodes[first].name, state: @state_of(first) }
  }

  // A start would wait for these to stop, which an adoption can't do.
  rivals = ids.keys().flat_map(id => @not_stopped_among(nodes[id].conflicts))
  if rivals.min() is some(first) {
    fail RivalNotStopped { name: nodes[first].name, state: @state_of(first) }
  }
}

fn Manager.not_stopped_among(self, ids: [Id]) -> List<Id> {
  ids.filter(id => @state_of(id) != :stopped)
}

fn Manager.mark_adopted(edit self, ids: Set<Id>) {
  proved require @can_all_be_running(ids)
  proved require every id in ids {
    every other in @relations.nodes[id].conflicts { not ids.has(other) }
  }

  claim identical(@relations, old @relations) and identical(@plan, old @plan)
  claim have_same_counts(old @progress, @progress)
  claim every id, before in (old self).states.of {
    @states.of[id] == if ids.has(id) { :running } else { before }
  }

  prove every id in ids {
    every other in @relations.nodes[id].requires { not @states.broken.has(other) }
  } by {
    nothing_broken_under(self, id)
  }

  for id in ids {
    invariant have_same_counts(old @progress, @progress)
    invariant every each: Id {
      @states.broken.has(each) == (old self).states.broken.has(each)
    }

    invariant @states.of.size == (old self).states.of.size
      and every each, before in (old self).states.of {
        @states.of[each] == if ids.has(each) and not _rest.has(each) { :running } else { before }
      }

    @states.set(id, :running)

    // What an earlier start was waiting for mustn't hold up its stop.
    @progress[id].waits.clear()
  }
}

// What's adopted has to be running when that call returns. If it has a restart waiting, its stop is
// left for the next update. There will be one, since its requirement's restart awaits a report.
fn Manager.hand_out_to_others(edit self, changed: [Id], adopted: Set<Id>) -> List<Action> {
  claim @has_handed_out(result, (old self).states.of) and @has_same_retries(old self)
  claim every action: Action {
    if (old self).awaits(action) { @awaits(action) }
  }

  claim every action in result { not adopted.has(action.id) }
  claim identical(@relations, old @relations) and @plan.goals() == (old self).plan.goals()

  others = @take_candidates(changed).filter(id => not adopted.has(id))
  @postponed = adopted
  @hand_out(others)
}
