// Lemmas for the claims in ondemand.stet and manager/.

part of ondemand

proof fn still_needs_the_dead(nodes: [Node], id: Id, before: [State], after: [State], gone: Id) {
  require needs_the_dead(nodes, before, id), not needs(nodes, id, gone)
  require after == with_state(before, gone, :stopped)
  claim needs_the_dead(nodes, after, id)
}

// Once all that directly require a component have stopped, so has all else that needs it.
proof fn nothing_runs_on(manager: Manager, id: Id) {
  require id < manager.progress.size
  require every user in manager.relations.nodes[id].required_by {
    manager.states.of[user] == :stopped
  }

  claim every user in manager.states.broken {
    user == id or not needs(manager.relations.nodes, user, id)
  }

  spec group = manager.not_stopped().filter(each => each != id)
  prove every each: Id {
    group.has(each) == (each != id and manager.not_stopped().has(each))
  }

  prove every user in manager.states.broken { user == id or group.has(user) }
  prove can_run_together(manager.relations.nodes, group)
}

proof fn handed_out_after_adopting(
  before: Manager,
  after: Manager,
  ids: Set<Id>,
  names: [Text],
  actions: [Action],
) {
  require identical(after.relations, before.relations), before.are_ids_of(ids, names)
  require after.has_handed_out(actions, before.states.of), after.has_same_retries(before)
  require every action in actions { not ids.has(action.id) }
  require every id in ids {
    before.states.of[id] == :running and before.progress[id].retries_used == 0
  }

  claim every action in actions { not names.has(action.component) }
  claim every id, node in after.relations.nodes {
    if names.has(node.name) {
      after.states.of[id] == :running
        and after.progress[id].retries_used == 0
        and every action in actions { not node.conflicts.has(action.id) }
    }
  }
}

proof fn nothing_broken_under(manager: Manager, id: Id) {
  spec nodes = manager.relations.nodes

  require id < manager.progress.size
  require not needs_the_dead(nodes, manager.states.of, id)

  claim every other in nodes[id].requires { not manager.states.broken.has(other) }
}

proof fn unbroken_stands_on_running(manager: Manager, id: Id) {
  require id < manager.progress.size,
    manager.states.of[id] == :starting,
    not manager.states.broken.has(id)
  claim manager.stands_on_running(id)

  spec group = relations.ids_below(manager.progress.size).filter(
    each => each == id
      or (manager.states.of[each] == :running and not manager.states.broken.has(each))
  )
  prove every each: Id {
    group.has(each)
      == (each == id
        or (each < manager.progress.size
          and manager.states.of[each] == :running
          and not manager.states.broken.has(each)))
  }

  prove can_run_together(manager.relations.nodes, group)
}
