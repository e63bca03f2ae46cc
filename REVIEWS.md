# Reviews

## 2027-01-06, at 455579e

### Bug: taking over as README.md says can start a rival of a component that lived on
README.md says to find out which components lived on, and to adopt each one after those that it
requires or wants. It warns of no start but one for a want that's already up.

**Input.** Declare backup, web (wants backup) and upgrade (conflicts with backup). Start web and then
upgrade, and report every action as succeeded, so that web and upgrade run and backup is stopped. The
program restarts, and both live on. With a new Manager, adopt web and then upgrade, which is an order
that README.md allows, and carry out each update as its example does.

**Right answer.** web and upgrade are taken over, and backup isn't started, since SPEC.md says that
two conflicting components never run together.

**What it did.** `adopt("web")` returns `start backup`, with nothing shed and no error, so backup runs
beside upgrade. `adopt("upgrade")` then fails with "the conflicting component backup is running, and
not stopped", and the Manager goes on taking upgrade for stopped.

Each call does what the ticket says, and here the other order works. But sometimes no order does.
Declare a (wants x), b (wants y), x (conflicts with b) and y (conflicts with a). Starting a and then
b leaves just those two running. After a restart, adopting a first returns `start x`, and adopting b
first returns `start y`. Either way the second adoption is refused.

The same instructions can also start a survivor twice, without any cycle. Declare web (wants backup),
backup (requires disk) and disk, and say that web and disk lived on. `adopt("web")` returns
`start disk`, and `adopt("disk")` is then refused, since it's starting.

### For the owner to decide
These look deliberate. I saw each one, and each could hurt a user.
- **A restart that an adoption inherits outlives its cause.** api and job require db. Start job,
  restart db, adopt api, and fail job's stop. db's restart is canceled, and the same update hands out
  `stop api`. If api's start then fails, it stays down, though db never restarted. This bears on the
  second open question in NOTES.md.
- **It can also interrupt adopting from the bottom up.** After `adopt("api")` there, adopting an
  unrelated component returns `stop api`, and web, which requires api, can no longer be adopted.
- **A survivor whose requirement didn't live on can't be adopted.** README.md says to start the
  requirement first. That starts a new db under a running api, which the package never does after a
  death, and nothing then restarts api.
- **A dead component that I bring back by hand can't be adopted** while a failed stop keeps something
  on it. It's refused as dead, and the request that brings it back hands out a second start.
- **On a cycle, a survivor ends up as a helper.** If a and b want each other, adopting a returns
  `start b`. Reporting that as a success, as README.md says, leaves b a helper, so stopping a stops
  b too. An adopted b would have stayed.

### What I tried, and found nothing else in
- The project's model and harm watchers, with 12,000 new seeds each, on larger and denser
  declarations. The runs with deaths and adoptions were twice as long.
- 40,000 random runs of two Managers side by side, with failures and deaths. The second had shuffled
  declarations, each requirement and want listed twice, and conflicts declared from the other side.
  It also took a start and a success in place of about 100,000 adoptions. Their actions, cancels,
  sheds, states, jobs and retries always agreed, and no job was left waiting.
- No components, an empty request, empty and non-ASCII names, a component that wants itself, and the
  largest number of retries.
- Ten new shapes of 10,000 and 40,000 components, with many adoptions, deaths and failures. Nine took
  under 0.3 s. The tenth gives up each user of one dead helper in turn, and took 3.3 s, which is
  quadratic as README.md says.

### What's called proved
In a scratch copy, `stet prove` still passed with both of these slips. README.md is corrected for
them. Neither is in the real code.
- A failed start leaves its restart mark in place, so a component with no retries is started again
  and again. That made "none is retried more often than declared" false.
- A death also takes down those that only want the component. That made "Nothing is given up without
  cause" false.

## 2027-01-07, at dd2a1d8

I found no wrong answer, and one slow case. It takes thousands of components, so it's minor.

### Bug: many calls that pass over the same wants take cubic time, where README.md says quadratic
**Input.** Declare a chain of n helpers, each requiring the one before, and n plugins that each require
its top. Declare host (wants every plugin), n apps (each requires host) and offline (conflicts with the
chain's base). Start offline, and then each app in turn, reporting every action as succeeded.

**Right answer.** Each start sheds the plugins, and all of them together take seconds. README.md says
that many calls that reach the same large part "take quadratic time in all", so that four times the
size takes about sixteen times as long. Without starting offline, n = 2,000 takes 0.5 s.

**What it did.** Twice the size takes eight or nine times as long. A fan in place of the chain was as
slow at n = 500. README.md lists the cost of a start and that of a shed want, but not their product.

| n | 250 | 500 | 1,000 | 2,000 |
|-|-|-|-|-|
| All the starts | 0.5 s | 4 s | 36 s | 5.5 minutes |

Failed stops do the same with no conflict at all, and reports can't be batched. Start all the apps in
one request, and stop the chain's base. Then stop all the apps in one request, and report each of
those stops as failed. That took 36 s at n = 1,000, and 0.2 s if the base hadn't been stopped.

### For the owner to decide
These look deliberate. I saw each one, and each could hurt a user.
- **A restart that's listed as canceled can still happen.** web requires db, and both run. Restart db,
  stop db, and start db, all before web's stop is reported. The second call lists db's restart as
  canceled, and the third lists its stop. web's report then returns `stop db` anyway. NOTES.md says
  so, but README.md says that a canceled job "won't be done after all".
- **A death that arrives just before its start's report is lost.** Start web, which returns
  `start db`. db comes up and crashes, and I hear of the crash first. `report_death` is refused, since
  db is starting. The start's success then returns `start web`, on a db that's gone. README.md doesn't
  tell me to report that start as failed.
- **A named component is stopped for a rival that's already been called off.** web wants log, and
  upgrade conflicts with both. Start log and web by name, and then upgrade, and fail web's stop. That
  one update cancels upgrade's start and hands out `stop log`, though web still runs and wants it.
- **A cycle changes the order of stops even if part of it never ran.** web wants log, log wants viewer,
  and viewer requires web. Start web while a rival keeps viewer out. Stopping web then returns
  `stop web` and `stop log` together. If web's stop fails, it carries on without log.

### What I tried, and found nothing else in
- A search of every reachable state, where the last review took random runs. It made requests of one
  or two changes, adoptions, deaths and reports of both outcomes, on about 1,750 random declarations
  of 3 to 5 components with at most one retry. That was 12.8 million states, and only 26 of the
  searches were cut short. From each state I checked, without the project's model, that:
  - the work ends with no job waiting, whether all actions succeed or all fail, and successes end the
    same way oldest first as newest first;
  - a start, a stop, a restart and a stop of everything each take effect, and a second start or stop
    changes nothing;
  - a restart starts the component and each remaining dependent exactly once;
  - each want of a start ends up running, or is shed for a rival or a death;
  - nothing keeps its run through a requirement's death, and a retry of a lone death cancels nothing.
- The package from another project, by `stet add`. README.md's three examples print what it says, and
  `stet prove deps` passes there without the saved proofs. `stet release` passes on a clean clone.
- Five more shapes of 100,000 components: two with as many conflicts, a chain and a fan of wants, and
  a ladder with cycles. Also 1,000 components that all conflict, and a requirement cycle of a million,
  which is refused. Each took about half a second or less.
- A million rounds of starts, deaths and failed stops on one Manager, whose memory didn't grow.
