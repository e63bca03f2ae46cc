// Watches for the harms that a death, a retry or an adoption could do, knowing only what a user
// would.

import ondemand { Action, Change, Component, Manager, Outcome, State, Update }
import random { Rng }
import ./blueprint { Blueprint }
import ./driver { Driver }
import ./worlds { random_batch, random_mortals, random_request, stubborn_outcome }

type DeathWatcher {
  blueprint: Blueprint,
  manager: Manager,
  // Each one's state, going by the actions, the reports and the deaths.
  states: Map<Text, State>,
  outstanding: List<Action> = [],
  // How often each has been retried since the last request, or its own refill.
  retried: Map<Text, Int> = Map(),
  // Those that have failed to stop on a dead component, since the last request or death.
  stuck: Set<Text> = Set(),
}

fn DeathWatcher.new(components: [Component]) -> DeathWatcher {
  states = Map.of(components, each => (each.name, State.stopped))
  DeathWatcher { blueprint: Blueprint { components }, manager: Manager.new(components), states }
}

fn DeathWatcher.in_state(self, state: State) -> List<Text> {
  @states.keys().filter(name => @states[name] == state)
}

fn DeathWatcher.request(edit self, changes: [Change]) {
  update = @manager.request(changes) catch _ { return }
  @retried.clear()
  @stuck.clear()
  @accept(update)
}

fn DeathWatcher.adopt(edit self, names: [Text]) {
  update = @manager.adopt_all(names) catch _ { return }
  expect names.all(name => @states[name] == :stopped)
  expect update.actions.all(action => not names.has(action.component))
  for name in names { @states[name] = :running }
  expect names.all(name => @blueprint.under(name).all(each => @states[each] == :running))
  @retried.clear()
  @stuck.clear()
  @accept(update)
}

fn DeathWatcher.refill(edit self, name: Str) {
  @manager.refill_retries(name)
  @retried.swap_remove(name)
}

fn DeathWatcher.kill(edit self, name: Text) {
  was_restarting = @manager.job(name) == :restart
  update = @manager.report_death(name)
  @states[name] = :dead
  @stuck.clear()
  @accept(update)
  if not was_restarting { @count_retry(name) }
  for user in @in_state(:running) + @in_state(:starting) {
    if @blueprint.under(user).has(name) { expect @manager.job(user) is some(:stop | :restart) }
  }
}

fn DeathWatcher.report(edit self, at: Int, outcome: Outcome) {
  action = @outstanding.remove(at)
  name = action.component
  was_restarting = @manager.job(name) == :restart
  update = @manager.report(action, outcome)
  is_start = action.operation == :start
  @states[name] = if is_start == (outcome == :succeeded) { :running } else { :stopped }
  if outcome == :failed and not is_start {
    dead = @blueprint.under(name).filter(each => @states[each] == :dead)
    if not dead.is_empty() { @stuck.add(name) }
    expect dead.all(each => @manager.job(each) is none)
  }

  @accept(update)
  if outcome == :failed and is_start and not was_restarting { @count_retry(name) }
}

fn DeathWatcher.count_retry(edit self, name: Text) {
  if @states[name] != :starting and @manager.job(name) is none { return }
  @retried.increment(name)
  expect @retried[name] <= @blueprint.declared(name).retries
}

fn DeathWatcher.accept(edit self, update: Update) {
  for name in @in_state(:dead) {
    users = @states.keys().filter(user => @blueprint.under(user).has(name))
    if users.all(user => @states[user] is :stopped | :dead) { @states[name] = :stopped }
  }

  for action in update.actions {
    name = action.component
    if action.operation == :start {
      expect @states[name] == :stopped
        and @blueprint.under(name).all(each => @states[each] == :running)
      @states[name] = :starting
    } else {
      expect @states[name] == :running and not @stuck.has(name)
      @states[name] = :stopping
    }

    @outstanding.push(action)
  }

  for each in @blueprint.components {
    expect @manager.state(each.name) == @states[each.name]
    if @states[each.name] != :stopped {
      expect each.requires.all(name => @states[name] is :running | :dead)
      expect each.conflicts.all(name => @states[name] == :stopped)
    }

    if @outstanding.is_empty() { expect @manager.job(each.name) is none }
  }
}

// Makes requests, kills components, reports actions and perhaps adopts, in any order.
fn stirred(edit rng: Rng, is_adopting: Bool) -> DeathWatcher {
  var watcher = DeathWatcher.new(random_mortals(edit rng))
  for _ in 0..50 {
    if is_adopting and rng.choice(watcher.in_state(:stopped)) is some(found) {
      watcher.adopt([found])
    }

    if is_adopting and rng.below(4) == 0 {
      watcher.adopt(
        random_batch(edit rng, watcher.blueprint.components, watcher.in_state(:stopped))
      )
    }

    name = watcher.blueprint.components[rng.below(watcher.blueprint.components.size)].name
    if rng.below(30) == 0 {
      watcher.refill(name)
    } else if rng.below(3) == 0 and watcher.states[name] == :running {
      watcher.kill(name)
    } else if watcher.outstanding.is_empty() or rng.below(5) == 0 {
      watcher.request(random_request(edit rng, watcher.blueprint.components.size))
    } else {
      at = rng.below(watcher.outstanding.size)
      watcher.report(at, stubborn_outcome(edit rng, watcher.outstanding[at]))
    }
  }

  watcher
}

fn stir_and_kill_all(is_adopting: Bool) {
  for seed in 0..1000 {
    var rng = random.new(u64(seed))
    var watcher = stirred(edit rng, is_adopting)

    // Each can die three times, and each death can restart them all.
    count = watcher.blueprint.components.size
    for _ in 0..6 * count * (count + 1) {
      running = watcher.in_state(:running)
      if not watcher.outstanding.is_empty() and (running.is_empty() or rng.below(4) != 0) {
        at = rng.below(watcher.outstanding.size)
        watcher.report(at, stubborn_outcome(edit rng, watcher.outstanding[at]))
      } else if rng.choice(running) is some(name) {
        watcher.kill(name)
      }
    }

    expect watcher.in_state(:stopped).size == count
  }
}

test "no harm is done, and without requests the work ends, whatever dies or fails" {
  set_time_limit(120s)
  stir_and_kill_all(is_adopting: false)
}

test "no harm is done, and the work ends, whenever components are adopted" {
  set_time_limit(120s)
  stir_and_kill_all(is_adopting: true)
}

fn running(app: Driver, names: [Text]) -> List<Text> {
  names.filter(name => app.status(name) == "running")
}

// Whether a component is a helper only shows when its users go, so each is then stopped in turn.
test "a retry that goes well leaves everything as if nothing had died" {
  set_time_limit(120s)
  for seed in 0..500 {
    var rng = random.new(u64(seed))
    components = random_mortals(edit rng).map(each => Component { ..each, retries: 1 })
    names = components.map(each => each.name)
    var spared = Driver.new(components)
    for _ in 0..6 {
      _ = spared.request(random_request(edit rng, names.size)) catch _ { continue }
    }

    _ = spared.settle()

    var stricken = copy spared
    candidates = running(spared, names)
    said = stricken.kill(rng.choice(candidates) else continue)
    expect not said.contains("cancel")
    _ = stricken.settle()
    for name in names {
      expect running(stricken, names) == running(spared, names)
      expect stricken.stop(name) == spared.stop(name) and stricken.settle() == spared.settle()
    }
  }
}
