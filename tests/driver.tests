// Drives a Manager through its public calls, and keeps the actions so that a test can name them.

import ondemand { Action, Change, Component, Manager, Update }

pub data Driver { manager: Manager, outstanding: List<Action> = [] }

pub fn Driver.new(components: [Component]) -> Driver { Driver { manager: Manager.new(components) } }

pub fn Driver.start(edit self, name: Str) -> Text { @accept(@manager.start(name)) }

pub fn Driver.stop(edit self, name: Str) -> Text { @accept(@manager.stop(name)) }

pub fn Driver.restart(edit self, name: Str) -> Text { @accept(@manager.restart(name)) }

pub fn Driver.adopt(edit self, name: Str) -> Text { @accept(@manager.adopt(name)) }

pub fn Driver.adopt_all(edit self, names: [Text]) -> Text { @accept(@manager.adopt_all(names)) }

pub fn Driver.request(edit self, changes: [Change]) -> Text { @accept(@manager.request(changes)) }

// Starts some components, and finishes all the actions that this takes.
pub fn Driver.run(edit self, names: [Str]) {
  for name in names { _ = @start(name) }
  _ = @settle()
}

pub fn Driver.finish(edit self, action: Str) -> Text {
  @accept(@manager.report(@take_action(action), :succeeded))
}

pub fn Driver.botch(edit self, action: Str) -> Text {
  @accept(@manager.report(@take_action(action), :failed))
}

// Stops a component that has nothing to wait for, and returns what follows once it has stopped.
pub fn Driver.stop_fully(edit self, name: Str) -> Text {
  expect @stop(name) == "stop {name}"
  @finish("stop {name}")
}

pub fn Driver.kill(edit self, name: Str) -> Text { @accept(@manager.report_death(name)) }

// Describes a component in words such as "dead, to start".
pub fn Driver.status(self, name: Str) -> Text {
  state = @manager.state(name).name
  if @manager.job(name) is some(job) { "{state}, to {job.name}" } else { state }
}

// Finishes all the outstanding actions, round after round, and returns the rounds that followed.
pub fn Driver.settle(edit self) -> List<Text> {
  var rounds = List<Text>()
  while not @outstanding.is_empty() {
    round = @outstanding.map(action => "{action}")
    for action in round { _ = @finish(action) }
    if not @outstanding.is_empty() { rounds.push(describe(@outstanding)) }
  }

  rounds
}

fn Driver.take_action(edit self, wanted: Str) -> Action {
  at = @outstanding.find_where(action => "{action}" == wanted) else panic("no such action")
  @outstanding.remove(at)
}

// Describes an update in words such as "stop web, cancel start api".
fn Driver.accept(edit self, update: Update) -> Text {
  @outstanding.extend(update.actions)
  actions = update.actions.map(action => "{action}")
  canceled = update.canceled.map(each => "cancel {each.job.name} {each.component}")
  (actions + canceled + update.shed.map(name => "shed {name}")).join(", ")
}

fn describe(actions: [Action]) -> Text { actions.map(action => "{action}").join(", ") }

// Two servers that share a database, which is on a disk.
pub fn shop() -> List<Component> {
  [
    Component { name: "disk" },
    Component { name: "db", requires: ["disk"] },
    Component { name: "web", requires: ["db"] },
    Component { name: "api", requires: ["db"] },
  ]
}

// An application in which only the database has retries.
pub fn site(retries: Int = 2) -> List<Component> {
  [
    Component { name: "db", retries },
    Component { name: "cache" },
    Component { name: "api", requires: ["db"] },
    Component { name: "web", requires: ["api"], wants: ["cache"] },
    Component { name: "job", requires: ["db"] },
    Component { name: "mon", wants: ["db"] },
    Component { name: "restore", conflicts: ["db"] },
  ]
}

// That application, once web and job are running.
pub fn running_site(retries: Int = 2) -> Driver {
  var app = Driver.new(site(retries))
  expect app.request([:start("web"), :start("job")]) == "start db, start cache"
  expect app.settle() == ["start api, start job", "start web"]
  app
}

// web requires db, which wants log, and all three are running.
pub fn running_with_log(retries: Int) -> Driver {
  var app = Driver.new([
    Component { name: "log" },
    Component { name: "db", wants: ["log"], retries },
    Component { name: "web", requires: ["db"] },
  ])

  app.run(["web"])
  app
}

// Runs these, which include job, and leaves db with a restart that waits for job to stop.
pub fn restarting_db(components: [Component], names: [Str]) -> Driver {
  var app = Driver.new(components)
  app.run(names)
  expect app.restart("db") == "stop job"
  app
}
