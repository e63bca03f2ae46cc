# Reviews

## 2027-01-06, at 455579e

### Bug: taking over as README.md says can start a rival of a component that lived on
README.md says to find out which components lived on, and to adopt each one after those that it
requires or wants. It warns of no start but one for a want that's already up.

**Input.** Declare backup, web (wants backup) and upgrade (conflicts with backup). Start web and then
upgrade, and report every action as succeeded, so that web and upgrade run and backup is stopped. The
program restarts, and both live on. With a new Manager, adopt web and then upgrade, which is an order
that README.md allows, and carry out each update as its example does.

**Right answer.** web and upgrade are taken over, and backup isn't started, since SPEC.md says that
two conflicting components never run together.

**What it did.** `adopt("web")` returns `start backup`, with nothing shed and no error, so backup runs
beside upgrade. `adopt("upgrade")` then fails with "the conflicting component backup is running, and
not stopped", and the Manager goes on taking upgrade for stopped.

Each call does what the ticket says, and here the other order works. But sometimes no order does.
Declare a (wants x), b (wants y), x (conflicts with b) and y (conflicts with a). Starting a and then
b leaves just those two running. After a restart, adopting a first returns `start x`, and adopting b
first returns `start y`. Either way the second adoption is refused.

The same instructions can also start a survivor twice, without any cycle. Declare web (wants backup),
backup (requires disk) and disk, and say that web and disk lived on. `adopt("web")` returns
`start disk`, and `adopt("disk")` is then refused, since it's starting.

### For the owner to decide
These look deliberate. I saw each one, and each could hurt a user.
- **A restart that an adoption inherits outlives its cause.** api and job require db. Start job,
  restart db, adopt api, and fail job's stop. db's restart is canceled, and the same update hands out
  `stop api`. If api's start then fails, it stays down, though db never restarted. This bears on the
  second open question in NOTES.md.
- **It can also interrupt adopting from the bottom up.** After `adopt("api")` there, adopting an
  unrelated component returns `stop api`, and web, which requires api, can no longer be adopted.
- **A survivor whose requirement didn't live on can't be adopted.** README.md says to start the
  requirement first. That starts a new db under a running api, which the package never does after a
  death, and nothing then restarts api.
- **A dead component that I bring back by hand can't be adopted** while a failed stop keeps something
  on it. It's refused as dead, and the request that brings it back hands out a second start.
- **On a cycle, a survivor ends up as a helper.** If a and b want each other, adopting a returns
  `start b`. Reporting that as a success, as README.md says, leaves b a helper, so stopping a stops
  b too. An adopted b would have stayed.

### What I tried, and found nothing else in
- The project's model and harm watchers, with 12,000 new seeds each, on larger and denser
  declarations. The runs with deaths and adoptions were twice as long.
- 40,000 random runs of two Managers side by side, with failures and deaths. The second had shuffled
  declarations, each requirement and want listed twice, and conflicts declared from the other side.
  It also took a start and a success in place of about 100,000 adoptions. Their actions, cancels,
  sheds, states, jobs and retries always agreed, and no job was left waiting.
- No components, an empty request, empty and non-ASCII names, a component that wants itself, and the
  largest number of retries.
- Ten new shapes of 10,000 and 40,000 components, with many adoptions, deaths and failures. Nine took
  under 0.3 s. The tenth gives up each user of one dead helper in turn, and took 3.3 s, which is
  quadratic as README.md says.

### What's called proved
In a scratch copy, `stet prove` still passed with both of these slips. README.md is corrected for
them. Neither is in the real code.
- A failed start leaves its restart mark in place, so a component with no retries is started again
  and again. That made "none is retried more often than declared" false.
- A death also takes down those that only want the component. That made "Nothing is given up without
  cause" false.
