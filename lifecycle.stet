// Keeps each component's state, and is the only place where a death is recorded. Every change of
// state goes through `set` or `set_dead`.

import graph
import ./relations { Id, Node, dependents_need_root, depends_on, is_two_way, needs, stay_inside }

// A component is starting or stopping from when its action is handed out until it's reported. It's
// dead from when it dies until all that require it have stopped.
pub type State = stopped | starting | running | stopping | dead

pub type States {
  pub readonly of: List<State>,
  // The dead, and all that require them and haven't stopped. This follows from the states, and
  // saves a search through a component's requirements whenever one of its users is to start.
  pub readonly broken: Set<Id> = Set(),
}
  claim every id, state in @of {
    (state != :dead or @broken.has(id)) and (state != :stopped or not @broken.has(id))
  }

pub fn States.new(component_count: Size) -> States {
  States { of: List.filled(component_count, State.stopped) }
}

pub fn States.is_dead(self, id: Id) -> Bool { @of.get(id) == :dead }

pub fn States.dead_among(self, group: Set<Id>) -> List<Id> {
  claim every id: Id { result.has(id) == (group.has(id) and is_dead(@of, id)) }

  group.keys().filter(id => @is_dead(id))
}

// Its start has been handed out, and its stop hasn't. A dead component's run lasts until it counts
// as stopped.
pub fn States.is_mid_run(self, id: Id) -> Bool { @of.get(id) is some(:starting | :running | :dead) }

// It's running, and so is all that it requires.
pub fn States.runs_unbroken(self, id: Id) -> Bool { @of[id] == :running and not @broken.has(id) }

// Records any change of state but a death. A component that stops is no longer broken.
pub fn States.set(edit self, id: Id, state: State) {
  proved require state != :dead
  claim @of == with_state(old @of, id, state)
  claim every each: Id {
    @broken.has(each) == ((old @broken).has(each) and (each != id or state != :stopped))
  }

  @of[id] = state

  // Usually nothing is broken, and testing for that saves hashing the id after every stop.
  if state == :stopped and not @broken.is_empty() { @broken.swap_remove(id) }
}

// Records a death, which breaks all that require the component and haven't stopped.
pub fn States.set_dead(edit self, nodes: [Node], id: Id) {
  proved require is_two_way(nodes) and @of.size == nodes.size and id < nodes.size
  proved require @knows_what_is_broken(nodes)
  claim @of == with_state(old @of, id, :dead) and @knows_what_is_broken(nodes)

  newly_broken = @with_unbroken_dependents(nodes, id)
  proof dependents_need_root(nodes, newly_broken.keys(), id)
  @of[id] = :dead
  @broken.add_all(newly_broken)
  prove every user, node in nodes {
    every other in node.requires {
      if newly_broken.keys().has(other) { @of[user] == :stopped or @broken.has(user) }
    }
  }
}

// Returns a component, and those that require it and are neither stopped nor broken.
fn States.with_unbroken_dependents(self, nodes: [Node], root: Id) -> Set<Id> {
  proved require stay_inside(nodes) and @of.size == nodes.size and root < nodes.size
  claim result.has(root)
  claim depends_on(nodes, result.keys(), [root])
  claim every id in result { id < nodes.size and (id == root or @of[id] != :stopped) }
  claim every id in result.keys() {
    every user in nodes[id].required_by {
      result.has(user) or @broken.has(user) or @of[user] == :stopped
    }
  }

  graph.reachable([root], id => @unbroken_users(nodes, id))
}

fn States.unbroken_users(self, nodes: [Node], id: Id) -> List<Id> {
  proved require stay_inside(nodes) and @of.size == nodes.size
  claim every user in result { user < nodes.size and @of[user] != :stopped }
  claim id < nodes.size and every user in result { nodes[id].required_by.has(user) }
  claim id < nodes.size and every user in nodes[id].required_by {
    result.has(user) or @broken.has(user) or @of[user] == :stopped
  }

  nodes[id].required_by.filter(user => @of.get(user) != :stopped and not @broken.has(user))
}

// What requires a broken component is broken or stopped, and each broken one needs a dead one.
pub spec fn States.knows_what_is_broken(self, nodes: [Node]) -> Bool {
  @of.size == nodes.size
    and (every id, node in nodes {
      every other in node.requires {
        if @broken.has(other) { @of[id] == :stopped or @broken.has(id) }
      }
    })
    and every id in @broken { id < nodes.size and needs_the_dead(nodes, @of, id) }
}

pub spec fn is_dead(states: [State], id: Id) -> Bool { id < states.size and states[id] == :dead }

pub spec fn needs_the_dead(nodes: [Node], states: [State], id: Id) -> Bool {
  any other: Id { is_dead(states, other) and needs(nodes, id, other) }
}

pub spec fn with_state(states: [State], id: Id, state: State) -> [State] {
  range_list(0, states.size).map(each => if each == id { state } else { states[each] })
}
