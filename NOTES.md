# Notes

## Open questions
None.

## Rules that always hold
1. Nothing starts before all that it requires is running, and none of that is stopped under it.
2. Two conflicting components never run together, not even while one is starting or stopping.
3. I'm never given a second action for a component before I've reported the first.
4. A request is refused only if it contradicts itself or names an unknown component, and a refused
   request changes nothing.
5. Something that's merely wanted never gets my request refused, and never stops anything.
6. Once I've reported every action, no job is left waiting.
7. A helper is stopped when nobody needs it anymore, and not before.
8. A component that I started by name is never stopped for being unneeded, unless I've stopped it by
   name, it has gone down or failed to start, or a request has brought it back as a helper.

## Other rules
- Actions and canceled jobs are listed in the order of the declarations.
- Another Manager's action is refused, unless it's the same as one that's awaited: the same
  component, declared in the same place, with the same operation and as many actions before it.
- Of two wants that conflict, the one that's tried first wins. First come the wants of what the
  request names, then those of its requirements, nearest first, and only then those of what the
  wants brought in, in the order that it came. Ties go to the one that's listed first. A wanted
  component comes with all that it requires, or not at all.
- A helper whose last user a request stops is kept if something that the request requires wants it.
  If only one of the request's new wants does, it competes like any other want, and may be stopped.
- A start or a restart pulls in the wants of all that it requires, even of what's already running.
  That retries a want that was shed or failed, and brings back one that an earlier request stopped.
  Nothing else retries them.
- A component that was pushed out by a rival, or stopped with its requirement, doesn't come back by
  itself, even if the rival then fails to start.
- When a component and one that wants it are both stopping, the wanter goes first, unless they're on
  a cycle of requirements and wants. Helpers that only need each other are stopped.
- A stop that hasn't been handed out is undone by a later start or want, so the component never goes
  down. A restart isn't, even by a stop and then a start.
- A restart of what isn't meant to be running counts as a start by name. A restart of a helper leaves
  it a helper, unless the same request takes its last user away. Restarted helpers that are left
  needing only each other all count as started by name.
- A restart that arrives while a component is starting gets a start of its own, whether the first
  one succeeds or fails. Nothing else is retried after a failure.
- A component that was meant to stay down and fails to stop counts as started by name. All that it
  requires stays. So do the helpers that it wants, unless they've begun to stop, were asked to, or
  are in a rival's way.
- When another's failed stop cancels a component's stop, it's kept as a helper if it was one when it
  was taken down, or if that request or a later one stopped it by name. Otherwise it counts as
  started by name again, each time.
- There's no call for a crash. If the stop or restart that stands in for one is canceled, the dead
  component's dependents may start.
- If nothing fails, what ends up running depends only on the order of the requests, and not on how
  quickly actions finish.
