// Finds the wants that can't come up, without going through a requirement that they share again
// for each of them.

import graph
import ../relations { Id, Node }

// This only lasts while one call adds its wants. That takes nothing down, so what's barred stays
// so.
pub type Survey {
  // Each component that's been looked at, with those of them that require it.
  users: Map<Id, List<Id>> = Map(),
  // Those of them that can't come up, or require one that can't.
  barred: Set<Id> = Set(),
}

pub fn Survey.new() -> Survey { Survey {} }

// Says whether a component, or anything that it requires, can't come up. What's included already
// has, with all that it requires.
pub fn Survey.rules_out(
  edit self,
  nodes: [Node],
  wanted: Id,
  included: Set<Id>,
  can_come_up: fn(Id) -> Bool,
) -> Bool {
  if @users.has(wanted) { return @barred.has(wanted) }
  found = graph.reachable([wanted], id => {
    nodes[id].requires.filter(other => not included.has(other) and not @users.has(other))
  })

  for id in found { @users[id] = [] }
  for id in found {
    for other in nodes[id].requires {
      if edit @users.get(other) is some(users) { users.push(id) }
    }
  }

  @bar(found.keys().filter(id => {
    not can_come_up(id) or nodes[id].requires.any(other => @barred.has(other))
  }))

  @barred.has(wanted)
}

// Notes that a group has come up, which keeps its rivals out.
pub fn Survey.note_up(edit self, nodes: [Node], group: Set<Id>) {
  if @users.is_empty() { return }
  rivals = group.keys().flat_map(id => nodes[id].conflicts)
  @bar(rivals.filter(id => @users.has(id) and not @barred.has(id)))
}

fn Survey.bar(edit self, ids: [Id]) {
  found = graph.reachable(ids, id => @users[id].filter(user => not @barred.has(user)))
  @barred.add_all(found)
}
