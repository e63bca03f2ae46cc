// A slow, plain version of the rules in README.md and NOTES.md, which looks at every component on
// every call. A Manager only looks at what changed, and has to give exactly the same answers.

import ondemand { Action, Canceled, Change, Component, Job, Manager, Outcome, State, Update }
import random { Rng }
import ./blueprint { Blueprint }
import ./worlds {
  random_batch, random_components, random_mortals, random_outcome, random_request, random_sweep,
  stubborn_outcome,
}

type Names = Set<Text>

type Model {
  blueprint: Blueprint,
  states: Map<Text, State>,
  up: Names = Set(),
  requested: Names = Set(),
  // Those that were stopped by name, and haven't been brought back.
  told_to_stop: Names = Set(),
  // Those that counted as started by name when they were last taken down, for another's sake.
  displaced: Names = Set(),
  to_restart: Names = Set(),
  // The dead that aren't to come back. They're only up while a failed stop keeps them.
  given_up: Names = Set(),
  retries_left: Map<Text, Int>,
}

data Answer { actions: List<Text>, canceled: List<Canceled>, shed: List<Text> = [] }

fn Model.new(components: [Component]) -> Model {
  Model {
    blueprint: Blueprint { components },
    states: Map.of(components, each => (each.name, State.stopped)),
    retries_left: Map.of(components, each => (each.name, each.retries)),
  }
}

fn Model.clash(self, left: Names, right: Names) -> Bool {
  left.any(a => right.any(b => @blueprint.are_rivals(a, b)))
}

fn Model.is_starting_or_running(self, name: Str) -> Bool { @states[name] is :starting | :running }

fn Model.names_where(self, test: fn(Text) -> Bool) -> Names { Set.of(@states.keys().filter(test)) }

fn Model.dead(self) -> Names { @names_where(name => @states[name] == :dead) }

// Returns these and all that require them.
fn Model.above(self, names: Names) -> Names {
  @names_where(name => @blueprint.needs([name]).has_any(names))
}

fn Model.meant_to_run(self) -> Names { @up.difference(@given_up) }

fn Model.refill(edit self, name: Text) { @retries_left[name] = @blueprint.declared(name).retries }

fn Model.job(self, name: Str) -> Job? {
  if not @is_starting_or_running(name) {
    return if @up.has(name) and not @given_up.has(name) { :start } else { none }
  }

  if not @up.has(name) { :stop } else if @to_restart.has(name) { :restart } else { none }
}

fn Model.used_by(self, users: [Text]) -> Names {
  @blueprint.closure(users, each => {
    wants = each.wants.filter(name => not @given_up.has(name))
    (each.requires + wants).filter(name => @up.has(name))
  })
}

fn Model.in_use(self) -> Names { @used_by(@requested.keys()) }

// Brings up what's required, and takes down the stops, the rivals, their dependents and the unused.
// The lost go too, but for another's sake.
fn Model.impose(edit self, required: Names, stops: Names, lost: Names = Set()) {
  @up.add_all(required)
  @up.remove_all(lost)
  @up = @up.filter(
    name => not @blueprint.needs([name]).has_any(stops)
      and not @clash(@blueprint.needs([name]), required)
  )
  @displaced = @displaced.union(@requested.difference(@up)).difference(stops)
  @requested.retain_all(@up)
  @up = @in_use()
}

fn Model.add_wants(edit self, required: Names, barred: Names) -> List<Text> {
  var queue = required.keys(), shed = List<Text>()
  for at in 0..@blueprint.components.size {
    wanter = queue.get(at) else break
    for wanted in @blueprint.declared(wanter).wants {
      group = @blueprint.needs([wanted])
      if group.has_any(barred) or @clash(group, @up.union(group)) {
        shed.push_unique(wanted)
      } else {
        @up.add_all(group)
        for name in group { queue.push_unique(name) }
      }
    }
  }

  shed
}

// The request isn't one that's refused, which the tests of the rules look after.
fn Model.request(edit self, changes: [Change]) -> Answer {
  before = self
  shed = @merge(changes)
  Answer { ..@answer(before), shed }
}

// Returns the wants that were shed.
fn Model.merge(edit self, changes: [Change]) -> List<Text> {
  before = self
  var ups = List<Text>(), starts = Set<Text>(), stops = Set<Text>(), restarts = Set<Text>()
  for change in changes {
    match change {
      :start(name) => {
        ups.push(name)
        starts.add(name)
      }
      :restart(name) => {
        ups.push(name)
        restarts.add(name)
      }
      :stop(name) => stops.add(name)
    }
  }

  @requested.extend(ups)
  @told_to_stop.add_all(stops)
  @impose(@blueprint.needs(ups), stops)

  // What's restarted along with a requirement may have a dead one of its own.
  var ending = restarts.union(@given_up.intersection(@blueprint.needs(ups)))
  for _ in @blueprint.components {
    again = @above(ending).intersection(@up)
    ending.add_all(@given_up.intersection(@blueprint.needs(again.keys())))
  }

  @given_up.remove_all(ending.intersection(@up))
  shed = @add_wants(@blueprint.needs(ups), stops.union(@given_up))
  @displaced.remove_all(@up)

  helpers =
    restarts.difference(starts).intersection(before.meant_to_run()).difference(before.requested)
  @requested.remove_all(helpers)
  stranded = helpers.difference(@in_use())
  @requested.add_all(stranded.filter(name => {
    stranded.all(other => @used_by([name]).has(other) or not @used_by([other]).has(name))
  }))

  @to_restart.add_all(@above(ending).filter(name => @is_starting_or_running(name)))
  for name in ups + @meant_to_run().difference(before.meant_to_run()).keys() { @refill(name) }
  shed
}

// Says why components can't be adopted, given that a request to start them would be accepted.
fn Model.refusal_to_adopt(self, names: [Text]) -> Text? {
  for name, state in @states {
    if names.has(name) and state != :stopped { return "{name} is {state.name}, and not stopped" }
  }

  required = @blueprint.needs(names)
  for other, state in @states {
    if required.has(other) and not names.has(other) and state != :running {
      return "{other} is {state.name}, and not running"
    }
  }

  for other, state in @states {
    if state != :stopped and @clash(Set.of(names), Set.of([other])) {
      return "the conflicting component {other} is {state.name}, and not stopped"
    }
  }

  none
}

fn Model.adopt(edit self, names: [Text]) -> Answer {
  var before = copy self
  shed = @merge(names.map(name => Change.start(name)))
  for name in names {
    @states[name] = :running
    if @blueprint.needs([name]).has_any(@to_restart) { @to_restart.add(name) }

    // A start of its own that was waiting isn't canceled.
    before.up.swap_remove(name)
  }

  Answer { ..@answer(before, adopted: names), shed }
}

fn Model.report(edit self, action: Action, outcome: Outcome) -> Answer {
  name = action.component
  is_start = action.operation == :start
  var before = copy self
  @states[name] = if is_start == (outcome == :succeeded) { :running } else { :stopped }
  if outcome == :failed and is_start {
    @retry_or_give_up(name)

    // A restart isn't canceled, since it still gets its start.
    if before.job(name) == :restart { before.states[name] = :stopped }
  } else if outcome == :failed {
    @to_restart.remove_all(@blueprint.needs([name]))
    dead = @dead().intersection(@blueprint.needs([name]))
    if not @up.has(name) or not dead.is_empty() {
      lost = @above(dead.difference(@given_up)).difference(@blueprint.needs([name]))
      @given_up.add_all(dead)
      @requested.remove_all(dead)
      @displaced.remove_all(dead)
      @requested.add(name)
      @impose(@blueprint.needs([name]), Set(), lost)
      not_stopping = @names_where(each => @is_starting_or_running(each) or @states[each] == :dead)
      available = @up.union(not_stopping.difference(@told_to_stop))
      _ = @add_wants(
        @blueprint.needs([name]),
        Set.of(@states.keys()).difference(available).union(@given_up),
      )
    }

    @requested.add_all(@displaced.intersection(@up))
    @displaced.remove_all(@requested)
  }

  @answer(before)
}

fn Model.report_death(edit self, name: Text) -> Answer {
  var before = copy self
  above = @above(Set.of([name]))
  @impose(Set(), Set(), above.intersection(@above(@given_up)))
  @states[name] = :dead
  @retry_or_give_up(name)
  @to_restart.add_all(above.filter(each => @is_starting_or_running(each)))
  if before.job(name) == :restart { before.states[name] = :stopped }
  @answer(before)
}

fn Model.retry_or_give_up(edit self, name: Text) {
  if @to_restart.swap_remove(name) { return }
  if @up.has(name) and @retries_left[name] > 0 {
    @retries_left[name] -= 1
  } else {
    @impose(Set(), Set.of([name]))
  }
}

fn Model.answer(edit self, before: Model, adopted: [Text] = []) -> Answer {
  for name in @dead() {
    if @above(Set.of([name])).all(each => @states[each] is :stopped | :dead) {
      @states[name] = :stopped
    }
  }

  @given_up = @dead().difference(@meant_to_run())
  @told_to_stop.remove_all(@up)
  canceled = @blueprint.components.filter_map(each => {
    job = try before.job(each.name)
    if @job(each.name) == job { none } else { Canceled { component: each.name, job } }
  })

  var actions = List<Text>()
  for name in @states.keys() {
    if @job(name) is none or adopted.has(name) { continue }
    if @states[name] == :stopped and @can_start(name) {
      actions.push("start {name}")
      @states[name] = :starting
    } else if @states[name] == :running and @can_stop(name) {
      actions.push("stop {name}")
      @states[name] = :stopping
      @to_restart.swap_remove(name)
    }
  }

  Answer { actions, canceled }
}

fn Model.can_start(self, name: Text) -> Bool {
  active = Set.of(@states.keys()).filter(each => @states[each] != :stopped)
  @blueprint.under(name).all(each => @states[each] == :running and @job(each) is none)
    and not @clash(Set.of([name]), active)
}

fn Model.can_stop(self, name: Text) -> Bool {
  leads_to = @blueprint.closure([name], each => each.requires + each.wants)
  not @blueprint.components.any(user => {
    state = @states[user.name]
    is_leaving = state == :stopping or @job(user.name) is some(:stop | :restart)
    (user.requires.has(name) and state != :stopped)
      or (user.wants.has(name) and is_leaving and not leads_to.has(user.name))
  })
}

fn answer_of(update: Update) -> Answer {
  Answer {
    actions: update.actions.map(action => "{action}"),
    canceled: update.canceled,
    shed: update.shed,
  }
}

// A Manager and the plain version, which are given the same calls.
type Comparison { manager: Manager, model: Model, outstanding: List<Action> = [] }

fn Comparison.accept(edit self, update: Update, expected: Answer) {
  expect answer_of(update) == expected
  @outstanding.extend(update.actions)
}

fn Comparison.request(edit self, changes: [Change]) {
  update = @manager.request(changes) catch _ { return }
  @accept(update, @model.request(changes))
}

fn Comparison.report(edit self, action: Action, outcome: Outcome) {
  @accept(@manager.report(action, outcome), @model.report(action, outcome))
}

fn Comparison.kill(edit self, name: Text) {
  @accept(@manager.report_death(name), @model.report_death(name))
}

fn Comparison.refill(edit self, name: Text) {
  @manager.refill_retries(name)
  @model.refill(name)
}

fn Comparison.adopt(edit self, names: [Text]) {
  before = @manager
  var refusal = @model.refusal_to_adopt(names), starter = copy @manager
  starts = @model.states.keys().filter(name => names.has(name)).map(name => Change.start(name))
  _ = starter.request(starts) catch error { refusal = "{error}" }
  update = (if names is [name] {
    @manager.adopt(name)
  } else {
    @manager.adopt_all(names)
  }) catch error {
    expect refusal == "{error}" and @manager == before
    return
  }

  expect refusal is none
  @accept(update, @model.adopt(names))
}

fn Comparison.expect_same(self) {
  for name, state in @model.states {
    expect @manager.state(name) == state and @manager.job(name) == @model.job(name)
    expect @manager.retries_left(name) == @model.retries_left[name]
  }
}

// What a random run is made of. Sweeps are requests that restart much of what's in use.
table Mix   | steps: Int | request_odds: Int | has_sweeps: Bool | has_deaths: Bool {
  requests  | 60         | 3                 | true             | false
  deaths    | 80         | 5                 | false            | true
  adoptions | 80         | 5                 | false            | true
}

fn Comparison.take_random_step(edit self, edit rng: Rng, mix: Mix) {
  if mix.has_deaths and @perhaps_adopt_refill_or_kill(edit rng, mix) { return }
  count = @model.states.size
  if @outstanding.is_empty() or rng.below(mix.request_odds) == 0 {
    @request(
      if mix.has_sweeps and rng.below(8) == 0 {
        random_sweep(edit rng, count, @model.up.keys())
      } else {
        random_request(edit rng, count)
      }
    )
  } else {
    action = @outstanding.remove(rng.below(@outstanding.size))
    outcome = if mix.has_deaths {
      stubborn_outcome(edit rng, action)
    } else {
      random_outcome(edit rng)
    }

    @report(action, outcome)
  }
}

// Returns whether it did any of those.
fn Comparison.perhaps_adopt_refill_or_kill(edit self, edit rng: Rng, mix: Mix) -> Bool {
  components = @model.blueprint.components
  name = components[rng.below(components.size)].name
  if mix == :adoptions and rng.below(3) == 0 {
    stopped = @model.names_where(each => @model.states[each] == :stopped).keys()
    @adopt(if rng.below(2) == 0 { [name] } else { random_batch(edit rng, components, stopped) })
  } else if rng.below(30) == 0 {
    @refill(name)
  } else if rng.below(3) == 0 and @model.states[name] == :running {
    @kill(name)
  } else {
    return false
  }

  true
}

fn compare_random_runs(mix: Mix) {
  for seed in 0..1000 {
    var rng = random.new(u64(seed))
    components = if mix.has_deaths { random_mortals(edit rng) } else { random_components(edit rng) }
    var both = Comparison { manager: Manager.new(components), model: Model.new(components) }
    for _ in 0..mix.steps {
      both.take_random_step(edit rng, mix)
      both.expect_same()
    }
  }
}

test "a Manager agrees with the plain version" {
  set_time_limit(120s)
  compare_random_runs(:requests)
}

test "a Manager agrees with the plain version when components die and are retried" {
  set_time_limit(120s)
  compare_random_runs(:deaths)
}

test "a Manager agrees with the plain version when components are adopted too" {
  set_time_limit(120s)
  compare_random_runs(:adoptions)
}
