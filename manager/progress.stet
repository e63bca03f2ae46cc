// What a Manager records about each component, and how that's looked up.

part of ondemand

type Progress {
  state: State = :stopped,
  action_count: Int = 0,
  retries_used: Int = 0,
  // What the component's next step was last found to be waiting for.
  waits: List<Wait> = [],
}

// Its start has been handed out, and its stop hasn't. A dead component's run lasts until it counts
// as stopped.
fn is_mid_run(progress: [Progress], id: Id) -> Bool {
  progress.get(id)?.state is some(:starting | :running | :dead)
}

fn is_not_stopped(progress: [Progress], id: Id) -> Bool {
  progress.get(id)?.state is some(:starting | :running | :stopping | :dead)
}

fn Manager.id_of(self, name: Str) -> Id fails UnknownComponent {
  @relations.find(name) else fail UnknownComponent { name }
}

fn Manager.state_of(self, id: Id) -> State { @progress[id].state }

fn Manager.has_retry(self, id: Id) -> Bool {
  @progress[id].retries_used < @relations.nodes[id].retries
}
