// Watches for the harms that NOTES.md rules out, knowing only the declarations, the requests, the
// actions and what `job` returns, as a user would.

import ondemand { Action, Canceled, Change, Component, Job, Manager, Operation, Outcome, Update }
import random
import ./blueprint { Blueprint }
import ./worlds { random_components, random_outcome, random_request, random_sweep }

type RequestWatcher {
  blueprint: Blueprint,
  manager: Manager,
  running: Set<Text> = Set(),
  outstanding: List<Action> = [],
  // Those that are running or on their way, and have no stop ahead of them.
  meant_to_run: Set<Text> = Set(),
  // Those of them that aren't helpers.
  asked_for: Set<Text> = Set(),
  // Those that were asked for, and are only on their way down for another's sake.
  giving_way: Set<Text> = Set(),
  // Those that a request stopped by name, and that haven't been meant to run since.
  told_to_stop: Set<Text> = Set(),
  // Those whose present run a restart has given cause to end.
  to_restart: Set<Text> = Set(),
  // Each one's job after the last call.
  jobs: Map<Text, Job?>,
}

fn RequestWatcher.new(components: [Component]) -> RequestWatcher {
  jobs: Map<Text, Job?> = Map.of(components, each => (each.name, none))
  RequestWatcher { blueprint: Blueprint { components }, manager: Manager.new(components), jobs }
}

fn RequestWatcher.names(self) -> List<Text> { @blueprint.components.map(each => each.name) }

fn RequestWatcher.is_busy(self, name: Str) -> Bool {
  @outstanding.any(action => action.component == name)
}

fn RequestWatcher.starting(self) -> List<Text> {
  @outstanding.filter(action => action.operation == :start).map(action => action.component)
}

fn RequestWatcher.is_active(self, name: Str) -> Bool { @running.has(name) or @is_busy(name) }

// Returns the users, and what they require or want among the given components, and so on.
fn RequestWatcher.used_by(self, users: Set<Text>, among: Set<Text>) -> Set<Text> {
  @blueprint.closure(
    users.keys(),
    each => (each.requires + each.wants).filter(name => among.has(name)),
  )
}

// Nothing that's meant to run leads to it, except for helpers on a cycle with it.
fn RequestWatcher.has_no_user(self, name: Text) -> Bool {
  leads_to = @used_by(Set.of([name]), @meant_to_run)
  others = @asked_for.union(@meant_to_run.difference(leads_to))
  not @used_by(others, @meant_to_run).has(name)
}

fn RequestWatcher.request(edit self, changes: [Change]) {
  starts: List<Text> =
    changes.filter_map(change => if change is :start(name) { name } else { none })
  stops: List<Text> = changes.filter_map(change => if change is :stop(name) { name } else { none })
  restarts: List<Text> =
    changes.filter_map(change => if change is :restart(name) { name } else { none })
  needed = @blueprint.needs(starts + restarts)
  is_contradictory = needed.any(name => {
    stops.has(name) or @blueprint.declared(name).conflicts.any(rival => needed.has(rival))
  })

  before = @manager
  update = @manager.request(changes) catch _ {
    expect is_contradictory and @manager == before
    return
  }

  expect not is_contradictory
  expect update.shed.all(name => not needed.has(name))
  @asked_for.extend(starts + restarts.filter(name => not @meant_to_run.has(name)))
  @catch_up(needed, stops)
  expect not stops.any(name => @meant_to_run.has(name))
  @told_to_stop.extend(stops)

  // A request may bring one of these back as a helper, which a report never may.
  @giving_way.remove_all(@meant_to_run)

  @asked_for.extend(restarts.filter(name => @has_no_user(name)))
  for name in @running.keys() + @starting() {
    if @blueprint.needs([name]).any(each => restarts.has(each)) { @to_restart.add(name) }
  }

  @accept(update)
}

fn RequestWatcher.report(edit self, at: Int, outcome: Outcome) {
  action = @outstanding.remove(at)
  name = action.component
  if (action.operation == :start) == (outcome == :succeeded) { @running.add(name) }
  update = @manager.report(action, outcome)
  if outcome == :succeeded {
    @catch_up(Set(), [])
  } else if action.operation == :start {
    is_tried_again = @to_restart.swap_remove(name)
    @catch_up(Set(), if is_tried_again { [] } else { [name] })
  } else {
    was_to_stay_down = not @meant_to_run.has(name)
    if was_to_stay_down { @asked_for.add(name) }
    @asked_for.add_all(@giving_way.intersection(@blueprint.needs([name])))
    @giving_way.remove_all(@asked_for)
    @to_restart.remove_all(@blueprint.needs([name]))
    @catch_up(@blueprint.needs([name]), [])
    expect @blueprint.needs([name]).has_all(@told_to_stop.intersection(@meant_to_run))
    if was_to_stay_down {
      kept = @kept_by(name)
      @expect_wants_kept(kept)
      @name_again(kept)
    }
  }

  @accept(update)
}

// Returns a component whose stop has failed, and all that it uses of what's meant to run.
fn RequestWatcher.kept_by(self, name: Text) -> Set<Text> { @used_by(Set.of([name]), @meant_to_run) }

// Those that were giving way count as asked for again, now that a failed stop has kept them.
fn RequestWatcher.name_again(edit self, kept: Set<Text>) {
  @asked_for.add_all(@giving_way.intersection(kept))
  @giving_way.remove_all(kept)
}

// Nothing that's wanted by what a failed stop kept is left to stop without a reason that still
// stands.
fn RequestWatcher.expect_wants_kept(self, kept: Set<Text>) {
  for wanted in kept.keys().flat_map(user => @blueprint.declared(user).wants) {
    expect @meant_to_run.has(wanted) or @blueprint.needs([wanted]).any(each => {
      not (@running.has(each) or @starting().has(each))
        or @told_to_stop.has(each)
        or @meant_to_run.any(other => @blueprint.are_rivals(each, other))
    })
  }
}

// Catches up with what's meant to run after a call that needed some components and barred others.
// Only those two give cause to give anything up, and what the call merely wants never does.
fn RequestWatcher.catch_up(edit self, needed: Set<Text>, barred: [Text]) {
  spared = @meant_to_run.union(needed).filter(name => {
    not @blueprint.needs([name])
      .any(each => barred.has(each) or needed.any(other => @blueprint.are_rivals(each, other)))
  })

  @giving_way =
    @giving_way.union(@asked_for.difference(spared)).filter(name => not barred.has(name))
  @asked_for.retain_all(spared)
  @meant_to_run = Set.of(@names().filter(name => is_meant_to_run(@manager, name)))
  @expect_no_needless_loss(needed, spared)
}

fn RequestWatcher.expect_no_needless_loss(self, needed: Set<Text>, spared: Set<Text>) {
  expect @meant_to_run.has_all(@used_by(@asked_for.union(needed), spared))
}

fn is_meant_to_run(manager: Manager, name: Str) -> Bool {
  match manager.job(name) {
    some(job) => job != :stop
    none => manager.state(name) is :starting | :running
  }
}

fn operations_of(job: Job?) -> List<Operation> {
  match job {
    some(:start) => [:start]
    some(:stop) => [:stop]
    some(:restart) => [:stop, :start]
    none => []
  }
}

// No job vanishes. Each one that was waiting is handed out or still waits, or else it's listed as
// canceled, and nothing else is listed.
fn RequestWatcher.expect_jobs_accounted_for(self, update: Update) {
  var dropped = List<Canceled>()
  for name in @names() {
    if @jobs[name] is some(earlier) {
      handed_out = update.actions.filter(action => action.component == name)
      ahead = handed_out.map(action => action.operation) + operations_of(@manager.job(name))

      // After a failed start, a restart has nothing left to stop.
      owed = if earlier == :restart and not @is_active(name) { Job.start } else { earlier }
      if ahead != operations_of(owed) { dropped.push(Canceled { component: name, job: earlier }) }
    }
  }

  expect update.canceled == dropped
}

fn RequestWatcher.accept(edit self, update: Update) {
  @expect_jobs_accounted_for(update)
  for name in @names() { @jobs[name] = @manager.job(name) }
  expect @meant_to_run == @used_by(@asked_for, @meant_to_run)
  expect not @giving_way.has_any(@meant_to_run)
  @told_to_stop.remove_all(@meant_to_run)
  for action in update.actions {
    name = action.component
    expect not @is_busy(name)
    expect @running.swap_remove(name) == (action.operation == :stop)
    match action.operation {
      :start => expect @meant_to_run.has(name)
      :stop => expect @to_restart.swap_remove(name) or not @meant_to_run.has(name)
    }

    @outstanding.push(action)
  }

  @giving_way = @giving_way.filter(name => @is_active(name))
  for each in @blueprint.components {
    if @is_active(each.name) {
      expect each.requires.all(name => @running.has(name))
      expect not each.conflicts.any(name => @is_active(name))
    }
  }

  if @outstanding.is_empty() {
    expect @blueprint.components.all(each => @manager.job(each.name) is none)
    expect @running == @meant_to_run and @to_restart.is_empty()
  }
}

// Each component has at most three actions left: the outstanding one, a stop and a start.
fn RequestWatcher.settle(edit self) {
  for _ in 0..3 * @blueprint.components.size {
    if not @outstanding.is_empty() { @report(0, :succeeded) }
  }

  expect @outstanding.is_empty()
}

test "no harm is done, however requests overlap and whichever actions fail" {
  set_time_limit(120s)
  for seed in 0..1500 {
    var rng = random.new(u64(seed))
    var watcher = RequestWatcher.new(random_components(edit rng))
    for _ in 0..60 {
      if watcher.outstanding.is_empty() or rng.below(3) == 0 {
        watcher.request(random_request(edit rng, watcher.blueprint.components.size))
      } else {
        watcher.report(rng.below(watcher.outstanding.size), random_outcome(edit rng))
      }
    }

    watcher.settle()
  }
}

// Whether a component is a helper only shows when its users go, so each is then stopped in turn.
test "however much one request restarts, each helper still stops with its last user" {
  set_time_limit(120s)
  for seed in 0..1500 {
    var rng = random.new(u64(seed))
    var watcher = RequestWatcher.new(random_components(edit rng))
    count = watcher.blueprint.components.size
    for _ in 0..3 { watcher.request(random_request(edit rng, count)) }
    if rng.below(2) == 0 { watcher.settle() }
    watcher.request(random_sweep(edit rng, count, watcher.meant_to_run.keys()))
    for name in watcher.meant_to_run.keys() { watcher.request([:stop(name)]) }
    watcher.settle()
  }
}

// Requests pile up on a running application before any stop is reported, and half of the stops
// fail. Each component is then stopped in turn, to see which others follow.
test "whichever stops fail, what was named outlasts its users, and helpers don't" {
  set_time_limit(120s)
  for seed in 0..1000 {
    var rng = random.new(u64(seed))
    var watcher = RequestWatcher.new(random_components(edit rng))
    names = watcher.names()
    for name in names { watcher.request([:start(name)]) }
    watcher.settle()
    for _ in 0..3 {
      for _ in 0..=rng.below(3) { watcher.request(random_request(edit rng, names.size)) }
      for _ in 0..3 * names.size {
        action = watcher.outstanding.first() else break
        is_botched = action.operation == :stop and rng.below(2) == 0
        watcher.report(0, if is_botched { :failed } else { :succeeded })
      }
    }

    for name in watcher.meant_to_run.keys() { watcher.request([:stop(name)]) }
    watcher.settle()
  }
}

test "if nothing fails, what ends up running doesn't depend on how quickly actions finish" {
  set_time_limit(120s)
  for seed in 0..1000 {
    var rng = random.new(u64(seed))
    components = random_components(edit rng)
    var patient = RequestWatcher.new(components), hasty = RequestWatcher.new(components)
    for _ in 0..12 {
      changes = random_request(edit rng, components.size)
      patient.request(changes)
      patient.settle()
      hasty.request(changes)
      while not hasty.outstanding.is_empty() and rng.below(2) == 0 {
        hasty.report(rng.below(hasty.outstanding.size), :succeeded)
      }
    }

    hasty.settle()
    expect hasty.running == patient.running
  }
}

// Restarts are left out, since restarting a wanted helper leaves it a helper, while without the
// want it would count as a start by name.
test "whatever would be meant to run if there were no wants is meant to run with them" {
  set_time_limit(120s)
  for seed in 0..500 {
    var rng = random.new(u64(seed))
    components = random_components(edit rng)
    var wanting = RequestWatcher.new(components)
    var content = RequestWatcher.new(components.map(each => Component { ..each, wants: [] }))
    for _ in 0..12 {
      changes = random_request(edit rng, components.size).filter(each => each is not :restart(_))
      wanting.request(changes)
      content.request(changes)
      expect wanting.meant_to_run.has_all(content.meant_to_run)
      if rng.below(2) == 0 { wanting.settle() }
    }
  }
}

test "the work comes to an end even if every action fails" {
  for seed in 0..500 {
    var rng = random.new(u64(seed))
    var watcher = RequestWatcher.new(random_components(edit rng))
    for round in 0..8 {
      watcher.request(random_request(edit rng, watcher.blueprint.components.size))
      if round < 4 { watcher.settle() }
    }

    for _ in 0..3 * watcher.blueprint.components.size {
      if not watcher.outstanding.is_empty() { watcher.report(0, :failed) }
    }

    expect watcher.outstanding.is_empty()
  }
}
