// A slow, plain version of the rules in README.md and NOTES.md, which looks at every component on
// every call. A Manager only looks at what changed, and has to give exactly the same answers.

import ondemand { Action, Canceled, Change, Component, Job, Manager, Outcome, State, Update }
import random
import ./worlds { random_components, random_outcome, random_request, random_sweep }

type Names = Set<Text>

type Model {
  components: List<Component>,
  states: Map<Text, State>,
  up: Names = Set(),
  requested: Names = Set(),
  released: Names = Set(),
  // Those that counted as started by name when they were last taken down, for another's sake.
  displaced: Names = Set(),
  to_restart: Names = Set(),
}

data Answer { actions: List<Text>, canceled: List<Canceled>, shed: List<Text> = [] }

fn Model.new(components: [Component]) -> Model {
  Model { components, states: Map.of(components, each => (each.name, State.stopped)) }
}

fn Model.declared(self, name: Str) -> Component {
  @components.first_where(each => each.name == name) else panic("an undeclared name")
}

fn Model.closure(self, names: [Text], next: fn(Component) -> List<Text>) -> Names {
  var found = Set.of(names)
  for _ in @components {
    for name in found.keys() { found.extend(next(@declared(name))) }
  }

  found
}

fn Model.needs(self, names: [Text]) -> Names { @closure(names, each => each.requires) }

fn Model.clash(self, left: Names, right: Names) -> Bool {
  left.any(a => right.any(b => @declared(a).conflicts.has(b) or @declared(b).conflicts.has(a)))
}

fn Model.has_run(self, name: Str) -> Bool { @states[name] is :starting | :running }

fn Model.job(self, name: Str) -> Job? {
  if not @has_run(name) {
    return if @up.has(name) { :start } else { none }
  }

  if not @up.has(name) { :stop } else if @to_restart.has(name) { :restart } else { none }
}

fn Model.used_by(self, users: [Text]) -> Names {
  @closure(users, each => (each.requires + each.wants).filter(name => @up.has(name)))
}

fn Model.in_use(self) -> Names { @used_by(@requested.keys()) }

// Brings up what's required, and takes down the stops, the rivals, their dependents and the unused.
fn Model.impose(edit self, required: Names, stops: Names) {
  @up.add_all(required)
  @up = @up.filter(
    name => not @needs([name]).has_any(stops) and not @clash(@needs([name]), required)
  )
  @displaced = @displaced.union(@requested.difference(@up)).difference(stops)
  @requested.retain_all(@up)
  in_use = @in_use()
  @released = @released.difference(stops).difference(required).union(@up.difference(in_use))
  @up = in_use
}

fn Model.add_wants(edit self, required: Names, barred: Names) -> List<Text> {
  var queue = required.keys(), shed = List<Text>()
  for at in 0..@components.size {
    wanter = queue.get(at) else break
    for wanted in @declared(wanter).wants {
      group = @needs([wanted])
      if group.has_any(barred) or @clash(group, @up.union(group)) {
        shed.push_unique(wanted)
      } else {
        @up.add_all(group)
        @released.remove_all(group)
        for name in group { queue.push_unique(name) }
      }
    }
  }

  shed
}

// The request isn't one that's refused, which the tests of the rules look after.
fn Model.request(edit self, changes: [Change]) -> Answer {
  before = self
  var ups = List<Text>(), starts = Set<Text>(), stops = Set<Text>(), restarts = Set<Text>()
  for change in changes {
    match change {
      :start(name) => {
        ups.push(name)
        starts.add(name)
      }
      :restart(name) => {
        ups.push(name)
        restarts.add(name)
      }
      :stop(name) => stops.add(name)
    }
  }

  @requested.extend(ups)
  @impose(@needs(ups), stops)
  shed = @add_wants(@needs(ups), stops)
  @displaced.remove_all(@up)

  helpers = restarts.difference(starts).intersection(before.up).difference(before.requested)
  @requested.remove_all(helpers)
  stranded = helpers.difference(@in_use())
  @requested.add_all(stranded.filter(name => {
    stranded.all(other => @used_by([name]).has(other) or not @used_by([other]).has(name))
  }))

  for each in @components {
    if @has_run(each.name) and @needs([each.name]).has_any(restarts) { @to_restart.add(each.name) }
  }

  Answer { ..@answer(before), shed }
}

fn Model.report(edit self, action: Action, outcome: Outcome) -> Answer {
  name = action.component
  is_start = action.operation == :start
  var before = copy self
  @states[name] = if is_start == (outcome == :succeeded) { :running } else { :stopped }
  if outcome == :failed and is_start {
    if not @to_restart.swap_remove(name) { @impose(Set(), Set.of([name])) }

    // A restart isn't canceled, since it still gets its start.
    if before.job(name) == :restart { before.states[name] = :stopped }
  } else if outcome == :failed {
    @to_restart.remove_all(@needs([name]))
    if not @up.has(name) {
      @requested.add(name)
      @impose(@needs([name]), Set())
      available = @up.union(@released.filter(each => @has_run(each)))
      _ = @add_wants(@needs([name]), Set.of(@states.keys()).difference(available))
    }

    kept = @displaced.filter(each => before.job(each) == :stop and @job(each) is none)
    @requested.add_all(kept)
    @displaced.remove_all(@requested)
  }

  @answer(before)
}

fn Model.answer(edit self, before: Model) -> Answer {
  canceled = @components.filter_map(each => {
    job = try before.job(each.name)
    if @job(each.name) == job { none } else { Canceled { component: each.name, job } }
  })

  var actions = List<Text>()
  for name in @states.keys() {
    if @job(name) is none { continue }
    if @states[name] == :stopped and @can_start(name) {
      actions.push("start {name}")
      @states[name] = :starting
    } else if @states[name] == :running and @can_stop(name) {
      actions.push("stop {name}")
      @states[name] = :stopping
      @to_restart.swap_remove(name)
    }
  }

  Answer { actions, canceled }
}

fn Model.can_start(self, name: Text) -> Bool {
  active = Set.of(@states.keys()).filter(each => @states[each] != :stopped)
  @needs(@declared(name).requires).all(each => @states[each] == :running and @job(each) is none)
    and not @clash(Set.of([name]), active)
}

fn Model.can_stop(self, name: Text) -> Bool {
  leads_to = @closure([name], each => each.requires + each.wants)
  not @components.any(user => {
    state = @states[user.name]
    is_leaving = state == :stopping or @job(user.name) is some(:stop | :restart)
    (user.requires.has(name) and state != :stopped)
      or (user.wants.has(name) and is_leaving and not leads_to.has(user.name))
  })
}

fn answer_of(update: Update) -> Answer {
  Answer {
    actions: update.actions.map(action => "{action}"),
    canceled: update.canceled,
    shed: update.shed,
  }
}

test "a Manager agrees with the plain version" {
  set_time_limit(120s)
  for seed in 0..1000 {
    var rng = random.new(u64(seed))
    components = random_components(edit rng)
    var manager = Manager.new(components), model = Model.new(components)
    var outstanding = List<Action>()
    for _ in 0..60 {
      if outstanding.is_empty() or rng.below(3) == 0 {
        changes = if rng.below(8) == 0 {
          random_sweep(edit rng, components.size, model.up.keys())
        } else {
          random_request(edit rng, components.size)
        }

        update = manager.request(changes) catch _ { continue }
        expect answer_of(update) == model.request(changes)
        outstanding.extend(update.actions)
      } else {
        action = outstanding.remove(rng.below(outstanding.size))
        outcome = random_outcome(edit rng)
        update = manager.report(action, outcome)
        expect answer_of(update) == model.report(action, outcome)
        outstanding.extend(update.actions)
      }

      for name, state in model.states {
        expect manager.state(name) == state and manager.job(name) == model.job(name)
      }
    }
  }
}
