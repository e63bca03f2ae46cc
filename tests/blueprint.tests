// Answers questions about the declarations, by name and in the slowest, plainest way. The model and
// the watchers judge the package by these, so they mustn't use any of its code.

import ondemand { Component }

pub data Blueprint { components: List<Component> }

pub fn Blueprint.declared(self, name: Str) -> Component {
  @components.first_where(each => each.name == name) else panic("an undeclared name")
}

// Returns the names and all that they lead to, through the given relation.
pub fn Blueprint.closure(self, names: [Text], next: fn(Component) -> List<Text>) -> Set<Text> {
  var found = Set.of(names)
  for _ in @components {
    for name in found.keys() { found.extend(next(@declared(name))) }
  }

  found
}

// Returns the names and all that they require, however indirectly.
pub fn Blueprint.needs(self, names: [Text]) -> Set<Text> { @closure(names, each => each.requires) }

// The same for one component, leaving out that one.
pub fn Blueprint.under(self, name: Str) -> Set<Text> { @needs(@declared(name).requires) }

pub fn Blueprint.are_rivals(self, first: Str, second: Str) -> Bool {
  @declared(first).conflicts.has(second) or @declared(second).conflicts.has(first)
}
