// What a Manager records about each component besides its state and its goal, and how that's looked
// up.

part of ondemand

type Progress {
  action_count: Int = 0,
  retries_used: Int = 0,
  // What the component's next step was last found to be waiting for.
  waits: List<Wait> = [],
}

fn Manager.id_of(self, name: Str) -> Id fails UnknownComponent {
  @relations.find(name) else fail UnknownComponent { name }
}

fn Manager.state_of(self, id: Id) -> State { @states.of[id] }

fn Manager.has_retry(self, id: Id) -> Bool {
  @progress[id].retries_used < @relations.nodes[id].retries
}
