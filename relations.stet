// Checks the user's declarations, and numbers the components so that their relations can be
// followed in both directions.

part proofs/relations

import graph

// A component, and the names of those that it's related to.
pub data Component {
  name: Text,
  // These have to be running before it starts, and until it has stopped.
  requires: List<Text> = [],
  // These are started along with it if they can be.
  wants: List<Text> = [],
  // These never run at the same time as it. It's enough for one side to say so.
  conflicts: List<Text> = [],
  // How many times it's started again after it dies or fails to start, before it's given up.
  retries: Int = 0,
}

pub type DeclarationError =
  | declared_twice(Text)
  | undeclared(Text)
  | conflicts_with_itself(Text)
  | requirement_cycle(List<Text>)
  | negative_retries(Text)

DeclarationError is Shown {
  fn text(self) -> Text {
    match self {
      :declared_twice(name) => "{name} is declared twice"
      :undeclared(name) => "{name} is named in a relation, but isn't declared"
      :conflicts_with_itself(name) => "{name} conflicts with itself"
      :requirement_cycle(names) => "requirements form a cycle through {names.join(", ")}"
      :negative_retries(name) => "{name} has a negative number of retries"
    }
  }
}

// A component's position among the declarations.
pub type Id = Size

pub data Node {
  name: Text,
  requires: List<Id> = [],
  required_by: List<Id> = [],
  wants: List<Id> = [],
  wanted_by: List<Id> = [],
  conflicts: List<Id> = [],
  // The wanters that stop first if they're stopping too. Those on a cycle with it are left out,
  // since each would wait for the other.
  outlasts: List<Id> = [],
  retries: Int = 0,
}
  // No memory could hold more. This tells the proofs that the two lists can be joined.
  where requires.size + wants.size <= 1 << 48

pub type Relations { pub readonly nodes: List<Node>, ids: Map<Text, Id> }
  claim is_two_way(@nodes)
  claim every node in @nodes { node.retries >= 0 }
  claim every id, node in @nodes { @ids.get(node.name) == id }
  claim every name, id in @ids { id < @nodes.size and @nodes[id].name == name }

pub fn Relations.new(components: [Component]) -> Relations fails DeclarationError {
  claim if succeeds { records(result.nodes, components) }

  ids = number(components)
  var nodes = components.map(component => Node { name: component.name, retries: component.retries })
  for id, component in components {
    invariant is_two_way(nodes) and records_first(nodes, components, id)

    requires = resolve(ids, component.requires)
    wants = resolve(ids, component.wants)
    conflicts = resolve(ids, component.conflicts)
    if conflicts.has(id) { fail :conflicts_with_itself(component.name) }
    if component.retries < 0 { fail :negative_retries(component.name) }
    link(edit nodes, id, requires, wants, conflicts)
  }

  refuse_requirement_cycle(nodes)
  cycles = cycle_labels(nodes)
  for id, edit node in nodes {
    node.outlasts = node.wanted_by.filter(other => cycles[other] != cycles[id])
  }

  Relations { nodes, ids }
}

pub fn Relations.find(self, name: Str) -> Id? {
  claim (result is not none) == is_declared(@nodes, name)
  claim if result is some(id) { id < @nodes.size and @nodes[id].name == name }

  @ids.get(name)
}

fn number(components: [Component]) -> Map<Text, Id> fails DeclarationError {
  claim if succeeds {
    every id, component in components { result.get(component.name) == id }
  }

  claim if succeeds {
    every name, id in result { id < components.size and components[id].name == name }
  }

  var ids = Map<Text, Id>()
  for id, component in components {
    if ids.has(component.name) { fail :declared_twice(component.name) }
    ids[component.name] = id
  }

  ids
}

// Adds one component's relations, at both of their ends.
fn link(edit nodes: [Node], id: Id, requires: [Id], wants: [Id], conflicts: [Id]) {
  proved require is_two_way(nodes) and not conflicts.has(id)
  claim is_two_way(nodes) and has_gained(old nodes, nodes, id, requires, wants, conflicts)

  for at, other in requires {
    invariant is_two_way(nodes) and has_gained(old nodes, nodes, id, requires[..at], [], [])

    nodes[id].requires.push(other)
    nodes[other].required_by.push(id)
  }

  for at, other in wants {
    invariant is_two_way(nodes) and has_gained(old nodes, nodes, id, requires, wants[..at], [])

    nodes[id].wants.push(other)
    nodes[other].wanted_by.push(id)
  }

  for at, other in conflicts {
    invariant is_two_way(nodes)
      and has_gained(old nodes, nodes, id, requires, wants, conflicts[..at])

    nodes[id].conflicts.push(other)
    nodes[other].conflicts.push(id)
  }
}

fn resolve(ids: Map<Text, Id>, names: [Text]) -> List<Id> fails DeclarationError {
  claim if succeeds {
    every name in names { ids.get(name) is some(id) and result.has(id) }
  }

  claim if succeeds {
    every id in result {
      any name in names { ids.get(name) == id }
    }
  }

  names.map(name => ids.get(name) else fail DeclarationError.undeclared(name))
}

// No component on such a cycle could ever be the first to start.
fn refuse_requirement_cycle(nodes: [Node]) fails DeclarationError {
  requirements = graph.Graph.of(nodes, (edit edges, node) => edges.add_all(node.requires))
  _ = requirements.reverse_toposort() catch cycle {
    fail :requirement_cycle(cycle.nodes.map(id => nodes[id].name))
  }
}

// Two components get the same label if each leads to the other, by requirements and wants.
fn cycle_labels(nodes: [Node]) -> List<u32> {
  needs = graph.Graph.of(nodes, (edit edges, node) => edges.add_all(node.requires + node.wants))
  needs.strongly_connected_components().labels
}

pub spec fn ids_below(end: Size) -> [Id] {
  claim result.size == end and every id: Id { result.has(id) == (id < end) }

  if end == 0 { return [] }
  last: Id = end - 1
  ids_below(last) + [last]
}

pub spec fn is_declared(nodes: [Node], name: Str) -> Bool {
  any node in nodes { node.name == name }
}

// The group has all that its members require, and no two of them conflict. Wants play no part.
pub spec fn can_run_together(nodes: [Node], group: [Id]) -> Bool {
  every id in group {
    id < nodes.size
      and (every other in nodes[id].requires { group.has(other) })
      and every other in nodes[id].conflicts { not group.has(other) }
  }
}

// The user can't run without the other, since it is that one or requires it, however indirectly.
pub spec fn needs(nodes: [Node], user: Id, other: Id) -> Bool {
  every group: [Id] {
    if can_run_together(nodes, group) and group.has(user) { group.has(other) }
  }
}

// The other is this one, or is reached from it by requirements and wants.
pub spec fn leads_to(nodes: [Node], user: Id, other: Id) -> Bool {
  every group: [Id] {
    if has_all_it_uses(nodes, group) and group.has(user) { group.has(other) }
  }
}

pub spec fn has_all_it_uses(nodes: [Node], group: [Id]) -> Bool {
  every id in group {
    id < nodes.size
      and (every other in nodes[id].requires { group.has(other) })
      and every other in nodes[id].wants { group.has(other) }
  }
}

// This follows from `is_two_way`. It's all that a search needs, and is quicker to prove things
// from.
pub spec fn stay_inside(nodes: [Node]) -> Bool {
  every node in nodes {
    (every id in node.requires { id < nodes.size })
      and (every id in node.required_by { id < nodes.size })
      and every id in node.wants { id < nodes.size }
  }
}

// Each relation is listed at both of its ends, and nothing is its own rival.
pub spec fn is_two_way(nodes: [Node]) -> Bool {
  every id, node in nodes {
    (every other in node.requires { other < nodes.size and nodes[other].required_by.has(id) })
      and (every other in node.required_by { other < nodes.size and nodes[other].requires.has(id) })
      and (every other in node.wants { other < nodes.size and nodes[other].wanted_by.has(id) })
      and (every other in node.wanted_by { other < nodes.size and nodes[other].wants.has(id) })
      and every other in node.conflicts {
        other < nodes.size and other != id and nodes[other].conflicts.has(id)
      }
  }
}

// The nodes have the declared names, retries and relations, and no others.
pub spec fn records(nodes: [Node], components: [Component]) -> Bool {
  records_first(nodes, components, components.size)
}

// The same, when only the first `count` components' relations have been added.
spec fn records_first(nodes: [Node], components: [Component], count: Int) -> Bool {
  nodes.size == components.size and every id, one in components {
    nodes[id].name == one.name
      and nodes[id].retries == one.retries
      and every at, other in components {
        nodes[id].requires.has(at) == (id < count and one.requires.has(other.name))
          and nodes[id].wants.has(at) == (id < count and one.wants.has(other.name))
          and nodes[id].conflicts.has(at)
            == ((id < count and one.conflicts.has(other.name))
              or (at < count and other.conflicts.has(one.name)))
      }
  }
}

// One component has gained these relations, and its new rivals have gained it. That's all.
spec fn has_gained(
  before: [Node],
  after: [Node],
  id: Id,
  requires: [Id],
  wants: [Id],
  conflicts: [Id],
) -> Bool {
  after.size == before.size and every at, node in before {
    after[at].name == node.name
      and after[at].retries == node.retries
      and after[at].requires == (if at == id { node.requires + requires } else { node.requires })
      and after[at].wants == (if at == id { node.wants + wants } else { node.wants })
      and every other in 0..before.size {
        after[at].conflicts.has(other)
          == (node.conflicts.has(other)
            or (at == id and conflicts.has(other))
            or (other == id and conflicts.has(at)))
      }
  }
}

// Each component in the list is one of the roots, or requires an earlier one.
pub spec fn depends_on(nodes: [Node], order: [Id], roots: [Id]) -> Bool {
  every at, id in order {
    roots.has(id) or any earlier in 0..at {
      order[earlier] < nodes.size and nodes[order[earlier]].required_by.has(id)
    }
  }
}
