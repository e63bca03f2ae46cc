# Notes

## Rules that always hold
1. Nothing starts unless all that it requires, however indirectly, is running, and none of that is
   stopped under it. What dies under it stays dead until it has stopped.
2. Two conflicting components never run together, not even while one is starting, stopping or dead.
3. I'm never given a second action for a component before I've reported the first, nor any action
   for one that's dead.
4. A request is refused only if it contradicts itself or names an unknown component, and a refused
   request or adoption changes nothing.
5. Something that's merely wanted never gets my request refused, and never stops anything.
6. Once I've reported every action, no job is left waiting.
7. A helper is stopped when nobody needs it anymore, and not before.
8. A component that I started by name or adopted is never stopped for being unneeded, unless I've
   stopped it by name, it has gone down for good or been given up, or a request has brought it back
   as a helper.
9. Without a new request, an adoption or a refill, no component is retried more often than declared,
   and the actions come to an end.
10. An adoption never hands out an action for anything that it adopts, which is running when the
    call returns, nor a start for a rival of that.
11. A failed stop only cancels a stop that I asked for by name if the failed component requires that
    one.

## Other rules
- Actions and canceled jobs are listed in the order of the declarations.
- Another Manager's action is refused, unless it's the same as one that's awaited: the same
  component, declared in the same place, with the same operation and as many actions before it.
- An adoption that's accepted counts as a request to start, wherever these rules speak of one. If an
  adopted component's own start was waiting, that isn't listed as canceled.
- An adoption of several names is refused for the first unknown one in my list. Its contradiction is
  that of a request that lists them in the order of the declarations.
- An adoption can't wait for a rival to stop, so it's refused until that has.
- What's adopted on a requirement with a restart waiting has a restart waiting too, which stands
  even if the requirement's is then canceled. Its stop comes no sooner than the next update, which
  may be that of an unrelated call.
- Of two wants that conflict, the one that's tried first wins. First come the wants of what the
  request names, then those of its requirements, nearest first, and only then those of what the
  wants brought in, in the order that it came. Ties go to the one that's listed first. A wanted
  component comes with all that it requires, or not at all.
- A helper whose last user a request stops is kept if something that the request requires wants it.
  If only one of the request's new wants does, it competes like any other want, and may be stopped.
- A start or a restart pulls in the wants of all that it requires, even of what's already running.
  That brings back a want that was shed or given up, or that an earlier request stopped. Nothing
  else does, not even a retry of its wanter.
- A component that was pushed out by a rival, or stopped with its requirement, doesn't come back by
  itself, even if the rival then fails to start.
- When a component and one that wants it are both stopping, the wanter goes first, unless they're on
  a cycle of requirements and wants, even one that's partly stopped. Helpers that only need each
  other are stopped.
- A stop that hasn't been handed out is undone by a later start or want, so the component never goes
  down. A restart isn't, even by a stop and then a start, and nor is a stop that a death calls for.
- A restart of what isn't meant to be running counts as a start by name. A restart of a helper leaves
  it a helper, unless the same request takes its last user away. Restarted helpers that are left
  needing only each other all count as started by name.
- A restart that arrives while a component is starting gets a start of its own, whether the first
  one succeeds or fails.
- A component that was meant to stay down and fails to stop counts as started by name. All that it
  requires stays. So do their wants, and the wants of those, whether they were unneeded or were
  taken down for another's sake. A want stays with all that it requires, or not at all. None of that
  may have begun to stop, have been stopped by name and not brought back, or conflict with something
  that's still meant to run.
- A helper of the rival that a failed stop calls off is still meant to run if the failed component
  or a requirement of it wants that too. So it wins over a want that it was pushing out.
- A want that a failed stop keeps still has any restart that was waiting, or that a death calls for.
  So one update may list its stop as canceled, and hand out the stop of that restart.
- When another's failed stop cancels a component's stop, it's kept as a helper if it was one when it
  was taken down, or if that request or a later one stopped it by name. Otherwise it counts as
  started by name again, each time.
- If nothing fails or dies, what ends up running depends only on the order of the requests, and not
  on how quickly actions finish.
- A restart that a requirement's death called for is like any other. If the component then dies or
  fails to start, it carries on as a start, and uses no retry.
- What a death stops and a retry starts again is named or a helper as before. A component that's
  given up no longer counts as started by name.
- A dependent that's starting when its requirement dies is stopped after its report.
- A dead component isn't stopping, so the helpers that it wants don't wait for it.
- If something that requires a dead component fails to stop, it counts as started by name, even if it
  was to come back as a helper. The dead one is given up. All else that requires that one is stopped
  and stays down, unless a failed stop has kept it too.
- What a failed stop keeps on a dead component isn't handed a stop again without a new request or
  death. The dead one keeps its requirements, and its rivals out, for as long as any of that is meant
  to run. A want of the dead one doesn't prolong that, but a want of a helper that's running does.
- If a failed stop has kept web on a dead db, a request that restarts or brings back another of web's
  requirements counts as restarting web, so it brings db back too.
- If that web, or another of its requirements, dies with a retry left, web goes down and stays down,
  since only a request brings db back. The one that died only uses a retry if it's still meant to run
  after that.
- That db keeps its wants, like any other requirement that a failed stop keeps.
- A want that needs a dead component isn't shed if the same request brings that back. One that is
  shed is listed even if a failed stop has kept it running.
