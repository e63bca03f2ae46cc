// Brings up the wanted components that fit, and sheds the rest.

part of plan

// How far one call has got with its wants.
type Wants {
  // What the call requires, and all that its wants have brought up.
  included: Set<Id>,
  // What those want, in the order that they came, for as long as it hasn't been tried.
  waiting: Deque<Id> = Deque(),
  shed: Set<Id> = Set(),
  survey: Survey = Survey.new(),
}

fn Wants.new(nodes: [Node], take required: Set<Id>) -> Wants {
  var waiting = Deque<Id>()
  add_wants_of(edit waiting, nodes, required)
  Wants { included: required, waiting }
}

fn Wants.include(edit self, nodes: [Node], group: Set<Id>) {
  @survey.note_up(nodes, group)
  @included.add_all(group)
  add_wants_of(edit @waiting, nodes, group)
}

fn add_wants_of(edit waiting: Deque<Id>, nodes: [Node], group: Set<Id>) {
  claim every id: Id {
    if waiting.has(id) { (old waiting).has(id) or is_wanted_by(nodes, group, id) }
  }

  for wanter in group {
    for wanted in nodes[wanter].wants { waiting.push_back(wanted) }
  }
}

// Brings up what the required components want, then what those want, and so on. A wanted component
// comes with all that it requires or not at all. Returns those that were shed.
fn Plan.add_wants(
  edit self,
  nodes: [Node],
  states: States,
  take required: Set<Id>,
  cause: Cause,
  is_allowed: fn(Id, Goal) -> Bool,
) -> List<Id> {
  proved require is_two_way(nodes) and is_sound(nodes, @goals())
  proved require every id in required { is_up(@goals(), id) }
  claim is_sound(nodes, @goals()) and only_raises((old self).goals(), @goals(), cause)

  // A want never stops anything.
  claim every id, goal in (old self).goals() {
    if goal.is_up or not is_allowed(id, goal) { @goals()[id] == goal }
  }

  claim every id, goal in (old self).goals() {
    @goals()[id] == goal or is_reached_from(nodes, old required, id)
  }

  var wants = Wants.new(nodes, required)
  while wants.waiting.pop_front() is some(wanted) {
    invariant is_sound(nodes, @goals()) and only_raises((old self).goals(), @goals(), cause)
    invariant every id, goal in (old self).goals() {
      if goal.is_up or not is_allowed(id, goal) or not wants.included.has(id) {
        @goals()[id] == goal
      }
    }

    invariant every id in wants.included {
      is_up(@goals(), id) and is_reached_from(nodes, old required, id)
    }

    invariant every id: Id {
      if wants.waiting.has(id) { is_wanted_by(nodes, wants.included, id) }
    }

    if wants.included.has(wanted) or wants.shed.has(wanted) { continue }
    if @group_that_fits(nodes, states, wanted, edit wants, is_allowed) is some(group) {
      proof want_is_reached(nodes, old required, wants.included, wanted, group)
      @bring_up_want(nodes, wanted, group, cause)
      wants.include(nodes, group)
    } else {
      wants.shed.add(wanted)
    }
  }

  (take wants.shed).into_list()
}

// Returns a wanted component and the requirements that it lacks, if they can all come up.
fn Plan.group_that_fits(
  self,
  nodes: [Node],
  states: States,
  wanted: Id,
  edit wants: Wants,
  is_allowed: fn(Id, Goal) -> Bool,
) -> Set<Id>? {
  proved require is_two_way(nodes) and @intents.size == nodes.size and wanted < nodes.size
  proved require every id in wants.included { is_up(@goals(), id) }
  claim identical(wants, Wants { ..old wants, survey: wants.survey })
  claim if result is some(group) {
    fits(nodes, @goals(), wanted, group) and every id in group { is_allowed(id, @goals()[id]) }
  }

  // Only shedding can go through a component twice, so most calls need no survey.
  if not wants.shed.is_empty() and wants.survey.rules_out(nodes, wanted, wants.included, id => {
    @can_come_up(nodes, states, id, is_allowed)
  }) {
    return none
  }

  group = with_missing_requirements(nodes, wanted, wants.included)
  if not group.all(id => @can_come_up(nodes, states, id, is_allowed)) { return none }
  if conflict_within(nodes, group) is none { group } else { none }
}

fn Plan.bring_up_want(edit self, nodes: [Node], wanted: Id, group: Set<Id>, cause: Cause) {
  proved require is_two_way(nodes) and is_sound(nodes, @goals())
  proved require fits(nodes, @goals(), wanted, group)
  proved require any user: Id {
    is_up(@goals(), user) and user < nodes.size and nodes[user].wants.has(wanted)
  }

  claim is_sound(nodes, @goals()) and has_brought_up((old self).goals(), @goals(), group, cause)

  @bring_up(group, cause)
  proof group_joined(nodes, (old self).goals(), @goals(), group)
  proof none_idle_after_adding(nodes, (old self).goals(), @goals(), group.keys(), [wanted])
}

// Says whether a want may bring this one up, leaving aside what it requires.
fn Plan.can_come_up(
  self,
  nodes: [Node],
  states: States,
  id: Id,
  is_allowed: fn(Id, Goal) -> Bool,
) -> Bool {
  is_allowed(id, @intents[id].goal) and not @has_rival_up(nodes[id]) and not @stays_dead(states, id)
}

fn Plan.has_rival_up(self, node: Node) -> Bool {
  claim result == any id in node.conflicts { is_up(@goals(), id) }

  node.conflicts.any(id => @is_up(id))
}

// It's dead, and isn't to come back. A helper that changes hands is released for a moment, so its
// goal from before this call counts too.
fn Plan.stays_dead(self, states: States, id: Id) -> Bool {
  claim result or not is_held(@goals(), id)

  goal = @intents[id].goal
  if goal.is_up { return goal == :held }
  states.is_dead(id) and not (@intents_before_call.get(id)?.goal.is_meant_to_run else false)
}
