# Notes

## Open questions
SPEC.md is silent on these. Each has the answer that the package gives today.

- **What is a helper?** Any component that was only started because another requires or wants it.
  One that was asked for by name is never stopped for being unneeded.
- **Who wins when a request contradicts an earlier one?** The later request. Only a request that
  contradicts itself is refused.
- **May a wanted component push out one that conflicts with it?** No. Its job is shed.
- **Does a component wait for what it wants?** No, since then an optional job could hold up a
  required one.
- **Is a component whose stop failed still running?** It's taken to be, so that nothing that
  conflicts with it starts.

## Rules that always hold
1. Nothing starts before all that it requires is running, and none of that is stopped under it.
2. Two conflicting components never run together, not even while one is starting or stopping.
3. I'm never given a second action for a component before I've reported the first.
4. A request is refused only if it contradicts itself or names an unknown component, and a refused
   request changes nothing.
5. Something that's merely wanted never gets my request refused, and never stops anything.
6. Once I've reported every action, no job is left waiting.
7. A helper is stopped when nobody needs it anymore, and not before.
