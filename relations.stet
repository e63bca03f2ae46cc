// Checks the user's declarations, and numbers the components so that their relations can be
// followed in both directions.

import graph

// A component, and the names of those that it's related to.
pub data Component {
  name: Text,
  // These have to be running before it starts, and until it has stopped.
  requires: List<Text> = [],
  // These are started along with it if they can be.
  wants: List<Text> = [],
  // These never run at the same time as it. It's enough for one side to say so.
  conflicts: List<Text> = [],
}

pub type DeclarationError =
  | declared_twice(Text)
  | undeclared(Text)
  | conflicts_with_itself(Text)
  | requirement_cycle(List<Text>)

DeclarationError is Shown {
  fn text(self) -> Text {
    match self {
      :declared_twice(name) => "{name} is declared twice"
      :undeclared(name) => "{name} is named in a relation, but isn't declared"
      :conflicts_with_itself(name) => "{name} conflicts with itself"
      :requirement_cycle(names) => "requirements form a cycle through {names.join(", ")}"
    }
  }
}

// A component's position among the declarations.
pub type Id = Size

pub data Node {
  name: Text,
  requires: List<Id> = [],
  required_by: List<Id> = [],
  wants: List<Id> = [],
  wanted_by: List<Id> = [],
  conflicts: List<Id> = [],
  // The wanters that stop first if they're stopping too. Those on a cycle with it are left out,
  // since each would wait for the other.
  outlasts: List<Id> = [],
}

pub type Relations { pub readonly nodes: List<Node>, ids: Map<Text, Id> }
  claim is_two_way(@nodes)
  claim every id, node in @nodes { @ids.get(node.name) == id }
  claim every name, id in @ids { id < @nodes.size and @nodes[id].name == name }

pub fn Relations.new(components: [Component]) -> Relations fails DeclarationError {
  claim if succeeds { records(result.nodes, components) }

  ids = number(components)
  var nodes = components.map(component => Node { name: component.name })
  for id, component in components {
    invariant is_two_way(nodes) and nodes.size == components.size
    invariant every at, node in nodes { node.name == components[at].name }
    invariant every at in 0..id { has_relations(nodes[at], components[at], components) }

    requires = resolve(ids, component.requires)
    wants = resolve(ids, component.wants)
    conflicts = resolve(ids, component.conflicts)
    if conflicts.has(id) { fail :conflicts_with_itself(component.name) }
    link(edit nodes, id, requires, wants, conflicts)
  }

  refuse_requirement_cycle(nodes)
  cycles = cycle_labels(nodes)
  for id, edit node in nodes {
    node.outlasts = node.wanted_by.filter(other => cycles[other] != cycles[id])
  }

  Relations { nodes, ids }
}

pub fn Relations.find(self, name: Str) -> Id? {
  claim (result is not none) == is_declared(@nodes, name)
  claim if result is some(id) { id < @nodes.size and @nodes[id].name == name }

  @ids.get(name)
}

fn number(components: [Component]) -> Map<Text, Id> fails DeclarationError {
  claim if succeeds {
    every id, component in components { result.get(component.name) == id }
  }

  claim if succeeds {
    every name, id in result { id < components.size and components[id].name == name }
  }

  var ids = Map<Text, Id>()
  for id, component in components {
    if ids.has(component.name) { fail :declared_twice(component.name) }
    ids[component.name] = id
  }

  ids
}

// Adds one component's relations, at both of their ends.
fn link(edit nodes: [Node], id: Id, requires: [Id], wants: [Id], conflicts: [Id]) {
  proved require is_two_way(nodes) and not conflicts.has(id)
  claim is_two_way(nodes) and only_grew(old nodes, nodes)
  claim every other in requires { nodes[id].requires.has(other) }
  claim every other in conflicts { nodes[id].conflicts.has(other) }

  for other in requires {
    nodes[id].requires.push(other)
    nodes[other].required_by.push(id)
  }

  for other in wants {
    nodes[id].wants.push(other)
    nodes[other].wanted_by.push(id)
  }

  for other in conflicts {
    nodes[id].conflicts.push(other)
    nodes[other].conflicts.push(id)
  }
}

fn resolve(ids: Map<Text, Id>, names: [Text]) -> List<Id> fails DeclarationError {
  claim if succeeds {
    every name in names { ids.get(name) is some(id) and result.has(id) }
  }

  names.map(name => ids.get(name) else fail DeclarationError.undeclared(name))
}

// No component on such a cycle could ever be the first to start.
fn refuse_requirement_cycle(nodes: [Node]) fails DeclarationError {
  requirements = graph.Graph.of(nodes, (edit edges, node) => edges.add_all(node.requires))
  _ = requirements.reverse_toposort() catch cycle {
    fail :requirement_cycle(cycle.nodes.map(id => nodes[id].name))
  }
}

// Two components get the same label if each leads to the other, by requirements and wants.
fn cycle_labels(nodes: [Node]) -> List<u32> {
  needs = graph.Graph.of(nodes, (edit edges, node) => edges.add_all(node.requires + node.wants))
  needs.strongly_connected_components().labels
}

pub spec fn is_declared(nodes: [Node], name: Str) -> Bool {
  any node in nodes { node.name == name }
}

// Each requirement and conflict is also listed at its other end, and nothing is its own rival.
pub spec fn is_two_way(nodes: [Node]) -> Bool {
  every id, node in nodes {
    (every other in node.requires { other < nodes.size and nodes[other].required_by.has(id) })
      and every other in node.conflicts {
        other < nodes.size and other != id and nodes[other].conflicts.has(id)
      }
  }
}

// No declared requirement or conflict is missing from the nodes.
pub spec fn records(nodes: [Node], components: [Component]) -> Bool {
  nodes.size == components.size and every id, component in components {
    nodes[id].name == component.name and has_relations(nodes[id], component, components)
  }
}

spec fn has_relations(node: Node, component: Component, components: [Component]) -> Bool {
  every id, other in components {
    (if component.requires.has(other.name) { node.requires.has(id) })
      and if component.conflicts.has(other.name) { node.conflicts.has(id) }
  }
}

spec fn only_grew(before: [Node], after: [Node]) -> Bool {
  after.size == before.size and every id, node in before {
    after[id].name == node.name
      and (every other in node.requires { after[id].requires.has(other) })
      and every other in node.conflicts { after[id].conflicts.has(other) }
  }
}
