// Lemmas for the claims in plan.stet.

part of plan

proof fn keys_can_run_together(nodes: [Node], group: Set<Id>) {
  require every id in group {
    id < nodes.size and every other in nodes[id].requires { group.has(other) }
  }

  require every id in group {
    every other in nodes[id].conflicts { not group.has(other) }
  }

  claim can_run_together(nodes, group.keys())
}

proof fn has_all_required(nodes: [Node], order: [Id], roots: [Id], group: [Id]) {
  require is_required_by(nodes, order, roots)
  require can_run_together(nodes, group), every id in roots { group.has(id) }
  claim every at in 0..order.size { group.has(order[at]) }
}
