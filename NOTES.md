# Notes
README.md defines the terms that these rules use, such as helper, rival and meant to run.

## Rules that always hold
1. Nothing starts unless all that it requires, however indirectly, is running, and none of that is
   stopped under it. What dies under it stays dead until it has stopped.
2. Two conflicting components never run together, not even while one is starting, stopping or dead.
3. I'm never given a second action for a component before I've reported the first, nor any action
   for one that's dead.
4. A request is refused only if it contradicts itself or names an unknown component, and a refused
   request or adoption changes nothing.
5. Something that's merely wanted never gets my request refused, and never stops anything.
6. Once I've reported every action, no job is left waiting.
7. A helper is stopped when nobody needs it anymore, and not before.
8. A component that I started by name or adopted is never stopped for being unneeded, unless I've
   stopped it by name, it has gone down for good or been given up, or a request has brought it back
   as a helper.
9. Without a new request, an adoption or a refill, no component is retried more often than declared,
   and the actions come to an end.
10. An adoption never hands out an action for anything that it adopts, which is running when the
    call returns, nor a start for a rival of that.
11. A failed stop only cancels a stop that I asked for by name if the failed component requires that
    one.

## Other rules
### Requests and reports
- Actions and canceled jobs are listed in the order of the declarations.
- If nothing fails or dies, what ends up running depends only on the order of the requests, and not
  on how quickly actions finish.
- A stop that hasn't been handed out is undone by a later start or want, so the component never goes
  down. A restart isn't, even by a stop and then a start, and nor is a stop that a death calls for.
- A component that was pushed out by a rival, or stopped with its requirement, doesn't come back by
  itself, even if the rival then fails to start. If a later request brings it back for another's
  sake, it's a helper.
- A restart of what isn't meant to run counts as a start by name. A restart of a helper leaves it a
  helper, unless the same request takes its last user away. Restarted helpers that are left needing
  only each other all count as started by name.
- A restart that arrives while a component is starting gets a start of its own, whether the first
  one succeeds or fails.
- Another Manager's action is refused, unless it's the same as one that's awaited: the same
  component, declared in the same place, with the same operation and as many actions before it.

### Wants
- A start or a restart pulls in the wants of all that it requires, even of what's already running.
  That brings back a want that was shed or given up, or that an earlier request stopped. Nothing
  else does, not even a retry of its wanter. A want comes with all that it requires, or not at all.
- Of two wants that conflict, the one that's tried first wins. First come the wants of what the
  request names, then those of its requirements, nearest first, and only then those of what the
  wants brought in, in the order that it came. Ties go to the one that's listed first.
- A helper whose last user a request stops stays if something that the request requires wants it. If
  only one of the request's new wants does, it competes like any other want, and may be stopped.
- A want that needs a dead component isn't shed if the same request brings that back. One that is
  shed is listed even if a failed stop has left it running.
- When a component and one that wants it are both stopping, the wanter goes first, unless they're on
  a cycle of requirements and wants, even one that's partly stopped. A dead wanter isn't stopping,
  so nothing that it wants waits for it.

### Deaths
- A restart that a requirement's death calls for is like any other. If the component dies or fails
  to start while that's waiting, it carries on as a start, and uses no retry.
- A dependent that's starting when its requirement dies is stopped after its report.
- What a death stops and a retry starts again is started by name or a helper, as it was before. A
  component that's given up no longer counts as started by name.

### Failed stops
- A failed stop keeps its component running with all that it requires, and cancels their restarts,
  but not those of their other dependents. If the component was meant to stay down, or requires
  something dead, the failed stop also decides who is named and which wants stay:
  - The failed component counts as started by name, even if it was to come back as a helper. Any
    other whose stop is canceled counts as it did when it was taken down, each time, except that
    it's a helper if that request or a later one stopped it by name.
  - The wants of the failed component and of its requirements stay, and so do the wants of those,
    whether they were unneeded or were taken down for another's sake. A want stays with all that it
    requires, or not at all. None of that may have begun to stop, have been stopped by name and not
    brought back, or conflict with something that's still meant to run.
  - A helper of a rival that the failed stop calls off is still meant to run if the failed component
    or a requirement of it wants that too. So it wins over a want that it was pushing out.
  - A want that stays still has any restart that was waiting, or that a death calls for. So one
    update may list its stop as canceled, and hand out the stop of that restart.
- A failed stop that leaves something running on a dead component gives the dead one up, and what
  runs on it is then *stuck*. All else that requires the dead one is stopped and stays down, unless
  it's stuck too.
  - The dead one keeps its requirements and its wants, and keeps its rivals out, for as long as
    anything that's stuck on it is meant to run. Wanting the dead one doesn't prolong that, but
    wanting a stuck helper does.
  - What's stuck isn't handed a stop again without a new request or death.
  - A request that restarts or brings back any requirement of a stuck component counts as restarting
    that component, so it brings the dead one back too.
  - If a stuck component or another of its requirements dies, even with a retry left, the stuck one
    goes down and stays down, since only a request brings the dead one back. The one that died only
    uses a retry if it's still meant to run after that.

### Adoptions
- An adoption that's accepted counts as a request to start, wherever these rules speak of one. If an
  adopted component's own start was waiting, that isn't listed as canceled.
- An adoption of several names is refused for the first unknown one in my list. Its contradiction is
  that of a request that lists them in the order of the declarations.
- The restart that an adopted component inherits from a requirement stands even if the requirement's
  is then canceled. Its stop comes no sooner than the next update, which may be that of an unrelated
  call.
