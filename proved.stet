// The safety rules as a caller sees them, in terms of the declarations and what `state` returns.

import ./ondemand { Component, Manager }

pub proof fn requirements_are_running_or_dead(manager: Manager, components: [Component]) {
  require manager.is_for(components)
  claim every user in components {
    every other in components {
      if user.requires.has(other.name) and manager.state(user.name) != :stopped {
        manager.state(other.name) is :running | :dead
      }
    }
  }
}

pub proof fn rivals_never_overlap(manager: Manager, components: [Component]) {
  require manager.is_for(components)
  claim every one in components {
    every other in components {
      if one.conflicts.has(other.name) {
        manager.state(one.name) == :stopped or manager.state(other.name) == :stopped
      }
    }
  }
}
