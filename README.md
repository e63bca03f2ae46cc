# ondemand
This Stet package decides in what order to start and stop the parts of a large application. You declare its components, and say which of them require, want or conflict with which others. You then ask for components to be started, stopped or restarted, even while earlier requests are still being carried out.

The package runs nothing itself. Each call returns the actions that can run now. You carry those out and report how each one ended, and each report returns the actions that come next.

## Getting started
Add the package to your project with `stet add DIR app/ondemand`, where DIR is this folder. This program starts a web server, and then an upgrade that can't run beside it.

```stet
import app/ondemand { Component, Manager }

fn main() {
  var manager = Manager.new([
    Component { name: "db" },
    Component { name: "cache" },
    Component { name: "web", requires: ["db"], wants: ["cache"] },
    Component { name: "upgrade", requires: ["db"], conflicts: ["web"] },
  ])

  for name in ["web", "upgrade"] {
    var to_do = manager.start(name).actions
    while to_do.pop() is some(action) {
      // Really start or stop action.component here, and report :failed if that doesn't work.
      Console.print("{action}")
      to_do.extend(manager.report(action, :succeeded).actions)
    }
  }
}
```
It prints:
```text
start cache
start db
start web
stop web
start upgrade
stop cache
```
web starts once db is running. It stops to make room for upgrade, and then cache stops because nothing wants it anymore. You needn't finish one request before making the next, as demo/main.stet shows.

## Components
A declaration can relate a component to others in three ways:
- If it `requires` another, it starts after that one and stops before it. It's stopped or restarted whenever the other is, and its start is canceled if the other fails for good.
- If it `wants` another, it starts that one too, but doesn't wait for it, and carries on without it.
- If it `conflicts` with another, the two are *rivals*, and never run at the same time. Starting either one stops the other first.

A component that you asked for is *started by name*, and stays even if nothing needs it. One that was only started for the sake of others is a *helper*. A helper is stopped after the last component that requires or wants it, and helpers that only need each other are stopped too.

An *action* is a start or a stop that has been handed out to you. A *job* is a start, a stop or a restart that's still waiting to be handed out. A component is *meant to run* if its job is a start or a restart, or if it has no job and is starting or running.

## Calls
| Call | What it does |
|-|-|
| `Manager.new(components)` | It begins with everything stopped. It fails on a name that's repeated or undeclared, a cycle of requirements, a component that conflicts with itself, or a negative number of retries. |
| `start(name)`, `stop(name)`, `restart(name)` | Each makes a request. |
| `request([:stop("a"), :start("b")])` | It makes one request of several changes, which are accepted or refused together. |
| `report(action, outcome)` | It says that an action `:succeeded` or `:failed`. A second report of that action fails with `NotOutstanding`. |
| `report_death(name)` | It says that a running component died. |
| `adopt(name)`, `adopt_all(names)` | These take over components that are already running. Several are accepted or refused together. |
| `state(name)` | It returns `:stopped`, `:starting`, `:running`, `:stopping` or `:dead`. |
| `job(name)` | It returns `:start`, `:stop`, `:restart` or none. |
| `retries_left(name)` | It returns how many of its retries a component hasn't used. |
| `refill_retries(name)` | It gives a component all its retries again, and does nothing else. |

A request, a report, a death or an adoption returns an `Update`, which has three lists:
- The `actions` can all run now, in any order or at once. Each is returned only once, and you have to report it.
- `canceled` has the waiting jobs that the call dropped. A restart whose stop has been handed out is listed as a `:start`, as `job` shows it. A restart that a stop replaces is listed too, but comes back if that stop is undone.
- `shed` has the wanted components that were left out. Each would have contradicted the request, an earlier want or something that's meant to run, or needs a dead component that isn't to come back.

A request fails with a `Contradiction` if it needs two components that conflict, or needs one that it also stops. Where it only contradicts earlier requests, it replaces their jobs. An action that you've been given is never called back, so the new work follows your report.

After a failed start, the component is stopped. After a failed stop, it's still running, and the jobs that waited for it are canceled. NOTES.md says what else a failed stop keeps running, and has the other fine points.

## Deaths and retries
A declaration can give a number of `retries`, which is 0 by default. In this program, db dies twice and has one retry. The comments show what each line prints.

```stet
import app/ondemand { Component, Manager, Update }

fn carry_out(edit manager: Manager, update: Update) {
  var to_do = copy update.actions
  while to_do.pop() is some(action) {
    Console.print("{action}")
    to_do.extend(manager.report(action, :succeeded).actions)
  }
}

fn main() {
  var manager = Manager.new([
    Component { name: "db", retries: 1 },
    Component { name: "web", requires: ["db"] },
  ])

  carry_out(edit manager, manager.start("web"))  // start db, start web
  carry_out(edit manager, manager.report_death("db"))  // stop web, start db, start web
  carry_out(edit manager, manager.report_death("db"))  // stop web, since no retry is left
}
```
When a component dies, all that require it are stopped, and those that only want it carry on. It's never handed a stop itself. It's `:dead` until they've all stopped, and until then its rivals wait and its requirements stay. Its job is `:start` if it's to come back, and otherwise none.

When a component dies or fails to start, the first of these that applies decides what happens:
1. If it isn't meant to run, it stays down, and uses no retry.
2. If it has a restart waiting, that carries on as a start, and uses no retry.
3. If it has a retry left, it uses one. It's started again, and so is whatever was stopped only for that.
4. Otherwise it's *given up*. It and all that require it stay down, and unneeded helpers stop.

A component has all its retries again when it's adopted, and when a request starts or restarts it by name, or brings it back when it wasn't meant to run. The package has no clock, so call `refill_retries` once a component has run well for a while.

If something that requires a dead component fails to stop, the dead one is given up, and stays dead under it. A request that starts or restarts either one tries that stop again, and then brings both back.

### A death during an action
`report_death` fails with `NotRunning`, and changes nothing, unless the component's state is `:running`. If you hear of a death while the component's own action is outstanding, the action's report has to carry the news, however the action itself seems to end:
- If the error's `state` is `:starting`, report that start as `:failed`. A success would start its dependents on something that's gone.
- If it's `:stopping`, report that stop as `:succeeded`. A failure would leave it counted as running.

## Taking over after your program restarts
A new Manager takes everything for stopped, so until a survivor is adopted, you could be handed a start for it, or for a rival of it. Before you make any request:
1. Find out which components lived on.
2. If one of them requires something that didn't, its run has lost that requirement. Stop it yourself, and before it all that require it, however indirectly.
3. Pass all the other survivors to one call of `adopt_all`.

Then start those that you stopped, by a request.

```stet
import app/ondemand { Component, Manager, Update }

fn carry_out(edit manager: Manager, update: Update) {
  var to_do = copy update.actions
  while to_do.pop() is some(action) {
    Console.print("{action}")
    to_do.extend(manager.report(action, :succeeded).actions)
  }
}

fn main() {
  var manager = Manager.new([
    Component { name: "db" },
    Component { name: "cache" },
    Component { name: "web", requires: ["db"], wants: ["cache"] },
    Component { name: "queue" },
    Component { name: "worker", requires: ["queue"] },
  ])

  // Say that db, web and worker lived on. queue didn't, so really stop worker here.
  carry_out(edit manager, manager.adopt_all(["db", "web"]))  // start cache
  carry_out(edit manager, manager.start("worker"))  // start queue, start worker
  carry_out(edit manager, manager.stop("web"))  // stop web, stop cache
}
```
An adoption is like one request to start them all, except that they're running when the call returns, and you have nothing to report for them. So:
- Their wants are started, or else shed. The order of the names only settles ties between wants. A repeated name counts once, and an empty list is an empty request.
- Each counts as started by name, even if it was a helper before your program restarted. That's why db stays above.
- If one's requirement has a restart waiting, it gets one too, and a later call hands out its stop.

It's refused for the first of these reasons that applies to any of them. The last three give a `name` and a `state`, of the first such component in the declarations.

| Error | When |
|-|-|
| `UnknownComponent`, `Contradiction` | A request to start them would fail with that. |
| `NotStopped` | The state of one of them isn't `:stopped`. |
| `NotRunning` | Something that they require, however indirectly, is neither running nor among them. If that's up, adopt it in the same call. If it's gone, see step 2. |
| `RivalNotStopped` | Something that conflicts with one of them isn't stopped. |

A refusal changes nothing, so the Manager doesn't know that any of them is up. Stop them yourself, or adopt them again without the cause. Don't start a requirement under one of them.

If you replace a Manager, never give its successor a report for one of the old one's actions. A Manager has no identity, so it can take that for the report of its own action on the same component. It would then count a start or a stop as over while it's still under way, and could start a dependent or a rival too early.

## What's proved
The rules in this section are proved for any declarations that `Manager.new` accepts, after every call that returns. They're about what the Manager has been told. A component that's up but not adopted yet counts as stopped, so you may be handed a start for it, or for a rival of it.

### What runs
proved.stet states the main ones in terms of your declarations and what `state` returns.
- A start is only handed out when all that the component requires, however indirectly, is running. From then until it has stopped, all of that is running or dead.
- Of two components that conflict, at least one is always stopped. Starting, stopping and dead don't count as stopped.
- A start is only handed out for a component that's stopped by then, and a stop for a running one, so none has two actions outstanding. A state only changes by an action that you're given, by your report of one or of a death, by an adoption, or from dead to stopped.
- An adoption leaves all that it names running, and hands out no action for any of them, or for a rival of theirs.

### What's refused
- A request is accepted exactly if its names are declared, and all that it starts or restarts could run together with their requirements, without a conflict and without anything that it stops. Wants and pending work play no part in that.
- An adoption is accepted exactly if a request to start all that it names would be accepted, they and their rivals are stopped, and all else that they require, however indirectly, is running.
- A report is accepted exactly if it's of the action that's outstanding for its component, and an action stays outstanding until you report it. A death is accepted exactly if its component is running.
- `state`, `job`, `retries_left` and `refill_retries` fail exactly if the name isn't declared.
- A refused call changes nothing.

### What's meant to run
In these rules, an adoption counts as a request to start.
- After a request, what it starts or restarts is meant to run with all that it requires, even what's dead, and what it stops isn't. What it starts isn't a helper.
- No two components that are meant to run conflict. All that they require is meant to run too, or else is dead and has been given up.
- A helper is only meant to run while a chain of requirements and wants leads to it from one that isn't a helper. Helpers that only need each other don't count. A chain may pass through a dead component that's been given up, but can't reach it by a want.
- At first, nothing is meant to run. A component only comes to count as started by name if a request starts or restarts it by name, or its own stop fails. Any other that's meant to run is a helper.
- A component that counts as started by name only loses that if a request stops it by name, its start fails, it dies, or it's taken down and a later request brings it back as a helper. So if another's failed stop keeps it from going down, it still counts as started by name.
- After a failed stop, the component is meant to run, and anything dead that it requires is given up.
- Once you've stopped a component by name, it's only meant to run again after a later request, or a failed stop of itself or of one that requires it.
- A success changes nothing about what's meant to run, and a death adds nothing to it.
- A start is only handed out for a component that's meant to run, and a stop for one that isn't or that has a restart waiting.

### What stays meant to run
Take a component that's meant to run and counts as started by name, along with any chain of its helpers.
- They're all still meant to run after a request, if they could run along with what it requires and without what it stops. So they never give way to a want.
- They're all still meant to run after a failed start, if they could run without the component that failed.
- They're all still meant to run after a failed stop, if they could run along with the component that failed, and none is dead or requires something dead.

### Retries
- A component that dies or fails to start uses a retry exactly if it's still meant to run afterward, and had no restart waiting. No report or death changes any other count, and none goes below zero. So without a request, an adoption or a refill, none uses more retries than declared. A restart uses none, so it's only tested that a failing component isn't started again and again.
- If a component that's meant to run fails to start with a retry left, nothing changes about what's meant to run.
- An adopted component has all its retries.
- A refill changes no state or job.

## What's only tested
These rules are tested, and not proved:
- No job is left waiting, an unneeded helper really gets its stop, and the actions come to an end. The proofs don't say that any action is ever handed out.
- A restart takes down what it should, happens once, and restarts nothing else. The proofs don't say which components have a restart waiting.
- A death takes down just what it should, and is retried when it can be. The dead component counts as stopped as soon as it can.
- A failed stop keeps the wants that it should, of those that were on their way down.
- A request refills the retries that it should, and `canceled` and `shed` list what they should.
- Declarations are refused exactly if they're faulty.
- The steps above, for taking over and for a death during an action, do no harm to what's really up.

The tests in tests/ check those with examples and with four kinds of random run:
- model.tests compares every answer with a slow, plain version, with and without deaths and adoptions. That also tests which error refuses an adoption and what it names, which wants are started or shed, when a restarted helper stays a helper, and that wanters stop first.
- harm_from_requests.tests and harm_from_deaths.tests watch for harm, such as a stop without cause, a want that pushes something out, or a job that vanishes without being listed in `canceled`.
- declaring.tests checks which declarations are refused, and why.
- taking_over.tests and deaths_during_actions.tests follow this page's steps.

test/readme.sh runs this page's programs. Only examples test the names in a request's `Contradiction`, how errors read, and that neither a repeated report nor another Manager's action is taken for a different action.

Calls aren't proved to end, or never to panic. Indexes and counters are checked at run time.

## Size
Declaring, starting, restarting and stopping 100,000 components in a chain or a fan takes about a quarter of a second, and so does a death at the base with its retry. But a call goes through all the components that it reaches, and their direct relations, even if it changes none of them. So many calls that reach the same large part take quadratic time in all:
- A start, a restart or an adoption may go through all that the component requires or wants, however indirectly. A restart also goes through all that require it. It takes 1 s to start 5,000 users of one chain of 5,000 helpers, or to adopt a chain of 5,000 one by one. It takes 0.4 s for 1,000 starts that each shed 1,000 wants on a chain of 1,000.
- A stop, or giving a component up, may go through all the helpers under what it takes down, and all of their users. It takes 2 to 3 s to stop those 5,000 users, and 5 s to stop 100,000 users of a single helper.
- A failed stop may go through as much as a start does. It takes 1.5 s for the stops of those 5,000 users to fail.

With four times as many users and helpers, each takes about sixteen times as long: 20,000 failed starts on a chain of 20,000 take 35 to 50 s. One request of many changes goes through a shared part only a few times, and so does one `adopt_all`, so batch them where you can.

One shape is worse. A want that could never run, because there's a conflict among itself and its requirements, may go through all of those each time it's shed, even within one call. If 1,000 such wants share a chain of 1,000, then 1,000 starts or failed stops that pass over them take cubic time, which is about 40 s. `start` refuses such a component with a `Contradiction`, so mend its declaration.

test/large.stet and test/shedding.stet run these shapes, some at a smaller size.
