// Lemmas about the terms in relations.stet.

part of relations

pub proof fn has_no_dependents(nodes: [Node], order: [Id], roots: [Id], group: [Id]) {
  require is_two_way(nodes), depends_on(nodes, order, roots)
  require can_run_together(nodes, group), every id in roots { not group.has(id) }
  claim every at in 0..order.size { not group.has(order[at]) }
}

pub proof fn dependents_need_root(nodes: [Node], order: [Id], root: Id) {
  require is_two_way(nodes), depends_on(nodes, order, [root])
  claim every id in order { needs(nodes, id, root) }

  prove every group: [Id] {
    if can_run_together(nodes, group) and not group.has(root) {
      every id in order { not group.has(id) }
    }
  } by {
    has_no_dependents(nodes, order, [root], group)
  }
}
