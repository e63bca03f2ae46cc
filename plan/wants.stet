// Brings up the wanted components that fit, and sheds the rest.

part of plan

// The wanted components that were shed, and those of the new helpers that had been displaced.
data AddedWants { shed: List<Id>, were_displaced: List<Id> }

// Brings up what the included components want, then what those want, and so on, as helpers. A
// wanted component comes with all that it requires or not at all.
fn Plan.add_wants(
  edit self,
  nodes: [Node],
  states: States,
  take included: Set<Id>,
  is_allowed: fn(Id, Goal) -> Bool,
) -> AddedWants {
  proved require is_two_way(nodes) and is_sound(nodes, @goals())
  proved require every id in included { is_up(@goals(), id) }
  claim is_sound(nodes, @goals())

  // A want never stops anything.
  claim every id, goal in (old self).goals() {
    if goal.is_up or not is_allowed(id, goal) { @goals()[id] == goal }
  }

  claim only_adds_helpers((old self).goals(), @goals())
  claim were_brought_back((old self).goals(), @goals(), result.were_displaced)
  claim every group: [Id] {
    if has_all_it_uses(nodes, group) and every id in old included { group.has(id) } {
      every id in result.were_displaced { group.has(id) }
    }
  }

  var shed = Set<Id>(), were_displaced = List<Id>(), survey = Survey.new(), visited = 0
  while visited < included.size {
    invariant were_brought_back((old self).goals(), @goals(), were_displaced)
    invariant every id in were_displaced { included.has(id) }
    invariant are_reached_from(nodes, old included, included)
    invariant only_adds_helpers((old self).goals(), @goals())
    invariant is_sound(nodes, @goals()) and every id in included { is_up(@goals(), id) }
    invariant every id, goal in (old self).goals() {
      if goal.is_up or not is_allowed(id, goal) { @goals()[id] == goal }
    }

    wanter = included.key_at(visited)
    visited += 1
    for wanted in nodes[wanter].wants {
      invariant is_up(@goals(), wanter) and included.has(wanter)
      invariant were_brought_back((old self).goals(), @goals(), were_displaced)
      invariant every id in were_displaced { included.has(id) }
      invariant are_reached_from(nodes, old included, included)
      invariant only_adds_helpers((old self).goals(), @goals())
      invariant is_sound(nodes, @goals()) and every id in included { is_up(@goals(), id) }
      invariant every id, goal in (old self).goals() {
        if goal.is_up or not is_allowed(id, goal) { @goals()[id] == goal }
      }

      if included.has(wanted) or shed.has(wanted) { continue }

      // Only shedding can go through a component twice, so most calls need no survey.
      if not shed.is_empty()
          and survey.rules_out(
            nodes,
            wanted,
            included,
            id => @can_come_up(nodes, states, id, is_allowed),
          ) {
        shed.add(wanted)
        continue
      }

      group = with_missing_requirements(nodes, wanted, included)
      fits = group.all(id => @can_come_up(nodes, states, id, is_allowed))
      if fits and conflict_within(nodes, group) is none {
        spec before = @goals()
        prove every id in group.keys() { not is_held(before, id) }
        prove every id in group.keys() {
          every other in nodes[id].conflicts { not is_up(before, other) and not group.has(other) }
        }

        prove every id in group.keys() {
          every other in nodes[id].requires { is_up(before, other) or group.has(other) }
        }

        spec listed = were_displaced
        displaced = @displaced_among(group)
        were_displaced.extend(displaced)
        prove every id: Id {
          were_displaced.has(id) == (listed.has(id) or displaced.has(id))
        }

        @bring_up(group)
        prove were_brought_back((old self).goals(), @goals(), were_displaced)
        proof group_joined(nodes, before, @goals(), group)
        prove is_up(before, wanter) and is_user(nodes, @goals(), wanter, wanted)
        proof none_idle_after_adding(nodes, before, @goals(), group.keys(), [wanted])
        prove every all: [Id] {
          if has_all_it_uses(nodes, all) and all.has(wanter) {
            every id in group { all.has(id) }
          }
        } by {
          uses_all_required(nodes, group.keys(), [wanted], all)
        }

        survey.note_up(nodes, group)
        included.add_all(group)
      } else {
        shed.add(wanted)
      }
    }
  }

  AddedWants { shed: shed.into_list(), were_displaced }
}

// Says whether a want may bring this one up, leaving aside what it requires.
fn Plan.can_come_up(
  self,
  nodes: [Node],
  states: States,
  id: Id,
  is_allowed: fn(Id, Goal) -> Bool,
) -> Bool {
  is_allowed(id, @intents[id].goal) and not @has_rival_up(nodes[id]) and not @stays_dead(states, id)
}

fn Plan.has_rival_up(self, node: Node) -> Bool {
  claim result == any id in node.conflicts { is_up(@goals(), id) }

  node.conflicts.any(id => @is_up(id))
}

// It's dead, and isn't to come back. A helper that changes hands is released for a moment, so its
// goal from before this call counts too.
fn Plan.stays_dead(self, states: States, id: Id) -> Bool {
  claim result or not is_held(@goals(), id)

  goal = @intents[id].goal
  if goal.is_up { return goal == :held }
  states.is_dead(id) and not (@intents_before_call.get(id)?.goal.is_meant_to_run else false)
}
