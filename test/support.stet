// What the scripts in this folder share.

import ondemand { Component, Manager, Outcome, Update }

pub fn numbered(prefix: Str, count: Size) -> List<Text> {
  List.filled_by(count, n => "{prefix}{n}")
}

// Returns c0, c1 and so on, each of which requires the one before.
pub fn chain_of(length: Size) -> List<Component> {
  List.filled_by(length, n => {
    Component { name: "c{n}", requires: if n == 0 { [] } else { ["c{n - 1}"] } }
  })
}

// Reports every action, newest first, and returns how many there were.
pub fn drain(
  edit manager: Manager,
  update: Update,
  outcome: Outcome = :succeeded,
) -> ignorable Int {
  var outstanding = copy update.actions, count = 0
  while outstanding.pop() is some(action) {
    count += 1
    outstanding.extend(manager.report(action, outcome).actions)
  }

  count
}

// Prints how long the work took, and returns that.
pub fn timed<E>(name: Str, work: fn() fails E) -> ignorable Duration fails E {
  began = Clock.monotonic()
  work()
  taken = Clock.monotonic() - began
  Console.print("{name}: {taken.ms()} ms")
  taken
}
