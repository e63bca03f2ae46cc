// How a failed start or a death changes the goals.

part of plan

// Decides what becomes of a component whose start failed. Returns whether it uses a retry.
pub fn Plan.start_failed(edit self, nodes: [Node], id: Id, has_retry: Bool) -> Bool {
  proved require is_two_way(nodes) and is_sound(nodes, @goals()) and id < nodes.size
  claim is_sound(nodes, @goals())
  claim result == (has_retry and is_up((old self).goals(), id) and not (old @intents)[id].is_stale)
  claim if result or (old @intents)[id].is_stale {
    @goals() == (old self).goals()
  } else {
    not is_up(@goals(), id)
  }

  claim every group: [Id] {
    if can_run_together(nodes, group) and not group.has(id) {
      spares(nodes, (old self).goals(), @goals(), group)
    }
  }

  claim only_gives_up((old self).goals(), @goals(), id)

  is_retried = @retry_or_give_up(nodes, id, has_retry)
  @set_stale(id, false)
  is_retried
}

// Ends the runs of a component that died and of all that require it, and decides whether they come
// back. Returns whether it uses a retry.
pub fn Plan.died(
  edit self,
  nodes: [Node],
  id: Id,
  has_retry: Bool,
  is_mid_run: fn(Id) -> Bool,
) -> Bool {
  proved require is_two_way(nodes) and is_sound(nodes, @goals()) and id < nodes.size
  claim is_sound(nodes, @goals()) and only_gives_up((old self).goals(), @goals(), id)
  claim if result {
    has_retry and is_up(@goals(), id) and not (old @intents)[id].is_stale
  }

  claim result or (old @intents)[id].is_stale or not is_up(@goals(), id)

  // Whatever runs on a stale component is stale already.
  runs = graph.reachable([id], each => {
    nodes[each].required_by.filter(user => is_mid_run(user) and not @intents[user].is_stale)
  })

  // What's stuck on another dead component can't start again.
  @displace(nodes, @stuck_among(runs))

  is_retried = @retry_or_give_up(nodes, id, has_retry)
  for each in runs { @set_stale(each, true) }
  is_retried
}

// Gives up on a component that died or failed to start, unless a restart was waiting for it, or
// it's meant to run and has a retry. Returns whether it uses that retry.
fn Plan.retry_or_give_up(edit self, nodes: [Node], id: Id, has_retry: Bool) -> Bool {
  proved require is_two_way(nodes) and is_sound(nodes, @goals()) and id < nodes.size
  claim is_sound(nodes, @goals()) and only_gives_up((old self).goals(), @goals(), id)
  claim result == (has_retry and is_up((old self).goals(), id) and not (old @intents)[id].is_stale)
  claim if result or (old @intents)[id].is_stale {
    @goals() == (old self).goals()
  } else {
    not is_up(@goals(), id)
  }

  claim every group: [Id] {
    if can_run_together(nodes, group) and not group.has(id) {
      spares(nodes, (old self).goals(), @goals(), group)
    }
  }

  if @intents[id].is_stale { return false }
  if has_retry and @is_up(id) { return true }
  @take_down(nodes, turned_off: [id], giving_way: [])
  false
}

// Notes that a component is dead.
pub fn Plan.mark_dead(edit self, nodes: [Node], id: Id, is_not_stopped: fn(Id) -> Bool) {
  proved require is_two_way(nodes) and id < nodes.size
  claim identical(@intents, old @intents)
  claim every each in @broken { (old @broken).has(each) or needs(nodes, each, id) }
  claim every each: Id { @dead.has(each) == (each == id or (old @dead).has(each)) }
  claim @broken.has(id) and every each in old @broken { @broken.has(each) }
  claim every each in @broken {
    (old @broken).has(each)
      or ((each == id or is_not_stopped(each))
        and each < nodes.size
        and every user in nodes[each].required_by { @broken.has(user) or not is_not_stopped(user) })
  }

  @dead.add(id)
  dependents = with_active_dependents(nodes, id, @broken, is_not_stopped)
  proof dependents_need_root(nodes, dependents.keys(), id)
  @broken.add_all(dependents)
}

// Notes that a component has stopped, or that a dead one counts as stopped.
pub fn Plan.mark_stopped(edit self, id: Id) {
  claim identical(@intents, old @intents)
  claim every each: Id { @dead.has(each) == (each != id and (old @dead).has(each)) }
  claim every each: Id {
    @broken.has(each) == (each != id and (old @broken).has(each))
  }

  if @dead.is_empty() and @broken.is_empty() { return }
  @dead.swap_remove(id)
  @broken.swap_remove(id)
}
