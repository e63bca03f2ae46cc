// How a failed start or a death changes the goals.

part of plan

// Decides what becomes of a component whose start failed. Returns whether it uses a retry.
pub fn Plan.start_failed(edit self, nodes: [Node], id: Id, has_retry: Bool) -> Bool {
  proved require is_two_way(nodes) and is_sound(nodes, @goals()) and id < nodes.size
  claim is_sound(nodes, @goals())
  claim result == (has_retry and is_up((old self).goals(), id) and not (old @intents)[id].is_stale)
  claim if result or (old @intents)[id].is_stale {
    @goals() == (old self).goals()
  } else {
    not is_up(@goals(), id)
  }

  claim every group: [Id] {
    if can_run_together(nodes, group) and not group.has(id) {
      spares(nodes, (old self).goals(), @goals(), group)
    }
  }

  claim only_gives_up((old self).goals(), @goals(), id)

  is_retried = @retry_or_give_up(nodes, id, has_retry)
  @set_stale(id, false)
  is_retried
}

// Ends the runs of a component that died and of all that require it, and decides whether they come
// back. Returns whether it uses a retry.
pub fn Plan.decide_after_death(
  edit self,
  nodes: [Node],
  states: States,
  id: Id,
  has_retry: Bool,
) -> Bool {
  proved require is_two_way(nodes) and is_sound(nodes, @goals()) and id < nodes.size
  claim is_sound(nodes, @goals()) and only_gives_up((old self).goals(), @goals(), id)
  claim if result {
    has_retry and is_up(@goals(), id) and not (old @intents)[id].is_stale
  }

  claim result or (old @intents)[id].is_stale or not is_up(@goals(), id)

  // Whatever runs on a stale component is stale already.
  runs = graph.reachable([id], each => {
    nodes[each].required_by.filter(user => states.is_mid_run(user) and not @intents[user].is_stale)
  })

  // What's stuck on another dead component can't start again.
  @displace(nodes, @stuck_among(states, runs))

  is_retried = @retry_or_give_up(nodes, id, has_retry)
  for each in runs { @set_stale(each, true) }
  is_retried
}

// Gives up on a component that died or failed to start, unless a restart was waiting for it, or
// it's meant to run and has a retry. Returns whether it uses that retry.
fn Plan.retry_or_give_up(edit self, nodes: [Node], id: Id, has_retry: Bool) -> Bool {
  proved require is_two_way(nodes) and is_sound(nodes, @goals()) and id < nodes.size
  claim is_sound(nodes, @goals()) and only_gives_up((old self).goals(), @goals(), id)
  claim result == (has_retry and is_up((old self).goals(), id) and not (old @intents)[id].is_stale)
  claim if result or (old @intents)[id].is_stale {
    @goals() == (old self).goals()
  } else {
    not is_up(@goals(), id)
  }

  claim every group: [Id] {
    if can_run_together(nodes, group) and not group.has(id) {
      spares(nodes, (old self).goals(), @goals(), group)
    }
  }

  if @intents[id].is_stale { return false }
  if has_retry and @is_up(id) { return true }
  @take_down(nodes, turned_off: [id], giving_way: [])
  false
}
