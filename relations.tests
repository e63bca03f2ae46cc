test "each relation can be followed from both ends, whichever is declared first" {
  relations = Relations.new([
    Component { name: "web", requires: ["db"], wants: ["cache"] },
    Component { name: "db" },
    Component { name: "cache", conflicts: ["db"] },
  ])

  expect relations.nodes == [
    Node { name: "web", requires: [1], wants: [2] },
    Node { name: "db", required_by: [0], conflicts: [2] },
    Node { name: "cache", wanted_by: [0], conflicts: [1], outlasts: [0] },
  ]

  expect relations.find("cache") == 2 and relations.find("mail") is none
}

expect Relations.new([]).nodes.is_empty()

test "a name has to be declared exactly once" {
  expect Relations.new([Component { name: "a" }, Component { name: "a" }]) fails :declared_twice(
    "a"
  )
  expect Relations.new([Component { name: "a", requires: ["b"] }]) fails :undeclared("b")
  expect Relations.new([Component { name: "a", wants: ["b"] }]) fails :undeclared("b")
  expect Relations.new([Component { name: "a", conflicts: ["b"] }]) fails :undeclared("b")
}

test "a component can't conflict with itself or require itself" {
  expect Relations.new([Component { name: "a", conflicts: ["a"] }]) fails :conflicts_with_itself(
    "a"
  )
  expect Relations.new([Component { name: "a", requires: ["a"] }]) fails :requirement_cycle(["a"])
}

test "retries can't be negative" {
  expect Relations.new([Component { name: "a", retries: -1 }]) fails :negative_retries("a")
}

test "a cycle of requirements is refused, and only its members are named" {
  expect Relations.new([
    Component { name: "outside", requires: ["a"] },
    Component { name: "a", requires: ["b"] },
    Component { name: "b", requires: ["a"] },
  ]) fails :requirement_cycle(["a", "b"])
}

test "a cycle with a want in it is allowed" {
  relations = Relations.new([
    Component { name: "editor", wants: ["plugin"] },
    Component { name: "plugin", requires: ["editor"] },
  ])

  expect relations.nodes[1].wanted_by == [0] and relations.nodes[1].outlasts == []
}
