// Finds the fewest insertions and removals that make a sequence of children fit a pattern, and of
// equally short repairs, the one that's easiest to finish.
//
// It fills in a table, from the last child to the first. `actions[at][state]` begins the cheapest
// way to make the children from `at` on fit that state. Then it follows those actions through.
import ./automaton { Automaton, State, unfold_state }
import ./finishing { Work, WorkByElement }
import ./patterns { Children, Names, fits, shortest_fit }

// A repair has a `keep` or a `remove` for each child, in order, and any insertions between them.
pub type Step = keep(Text) | remove(Text) | insert(Text)

// The children before the steps are taken.
pub spec fn original(steps: [Step]) -> [Text] {
  step = steps.last() else return []
  earlier = original(steps[..steps.size - 1])
  match step {
    :keep(name) | :remove(name) => earlier + [name]
    :insert(_) => earlier
  }
}

// The children after the steps are taken.
pub spec fn repaired(steps: [Step]) -> [Text] {
  step = steps.last() else return []
  earlier = repaired(steps[..steps.size - 1])
  match step {
    :keep(name) | :insert(name) => earlier + [name]
    :remove(_) => earlier
  }
}

pub spec fn edit_count(steps: [Step]) -> Int { steps.count(step => step is not :keep(_)) }

// Repairs are compared by these, in order.
data Cost {
  edits: Size = 0,
  unfinishable: Size = 0,  // insertions of elements that can't be finished
  removals: Size = 0,
  work: Size = 0,  // of the other insertions
}

Cost is Ordered

fn Cost.with_removal(self) -> Cost { Cost { ..self, edits: @edits + 1, removals: @removals + 1 } }

fn Cost.with_insertion(self, work: Work?) -> Cost {
  match work {
    some(amount) => Cost { ..self, edits: @edits + 1, work: @work + amount }
    none => Cost { ..self, edits: @edits + 1, unfinishable: @unfinishable + 1 }
  }
}

// The position of the name that's best to insert. Of those that are tied, it's the first.
fn easiest(names: Names, work: WorkByElement) -> Size {
  names.find_min_by(name => Cost {}.with_insertion(work.get(name))) else panic("there's a name")
}

// A move of the state `from`, with the easiest of its names and that element's work.
data Insertion { from: Size, move: u32, name: u32, work: Work? }

// Repairs children for one pattern. It's worth keeping, since making one looks up every name.
pub type Repairer {
  pub readonly automaton: Frozen<Automaton>,
  insertions: List<List<Insertion>>,  // by the state that they lead to
}

pub fn Repairer.new(take automaton: Frozen<Automaton>, work: WorkByElement) -> Repairer {
  var insertions = List.filled(automaton.states.size, List<Insertion>())
  for from, state in automaton.states {
    for at, move in state.moves {
      name = easiest(move.names, work)
      insertions[state.targets[at]].push(Insertion {
        from,
        move: u32(at),
        name: u32(name),
        work: work.get(move.names[name]),
      })
    }
  }

  Repairer { automaton, insertions }
}

// There's an action for every child and state, so they're kept small.
type Action = keep(move: u32) | insert(move: u32, name: u32) | remove | stop

// For each state, the least that the remaining children cost, and how to begin.
data Row { costs: List<Cost>, actions: List<Action> }

// Where costs are tied, this prefers to keep a child, and then to insert one before it.
pub fn Repairer.shortest(self, children: [Text]) -> List<Step> {
  claim original(result) == children
  claim fits(@automaton.pattern(), repaired(result))

  // No other repair takes fewer edits.
  claim every other: List<Step> {
    if original(other) == children and fits(@automaton.pattern(), repaired(other)) {
      edit_count(result) <= edit_count(other)
    }
  }

  claim terminates

  actions = @action_table(children)
  var steps = List<Step>(), at: Size = 0, state: Size = 0
  loop {
    here = @automaton.states[state]
    match actions[at][state] {
      :keep(move) => {
        steps.push(:keep(children[at]))
        state = here.targets[move]
        at += 1
      }
      :insert(move, name) => {
        steps.push(:insert(here.moves[move].names[name]))
        state = here.targets[move]
      }
      :remove => {
        steps.push(:remove(children[at]))
        at += 1
      }
      :stop => return steps
    }
  }
}

// Costs take far more room than actions, so each row's are dropped once the row before it is made.
fn Repairer.action_table(self, children: [Text]) -> List<List<Action>> {
  var actions = List.filled(children.size + 1, List<Action>()), row = @last_row()
  var keeps_by_name = Map<Str, List<Keep>>()
  for at, child in reverse children {
    keeps = keeps_by_name.get_or_insert_by(child, () => @keeps(child))
    earlier = @row_before(keeps, row.costs)
    actions[at + 1] = take row.actions
    row = earlier
  }

  actions[0] = row.actions
  actions
}

// With no children left, all that can be done is to insert some. So a state that isn't final starts
// at a cost that insertions are sure to beat.
fn Repairer.last_row(self) -> Row {
  costs = @automaton.states.map(state => Cost {
    edits: if state.is_final { 0 } else { state.pattern.fewest_children() + 1 },
  })

  var row = Row { costs, actions: List.filled(costs.size, Action.stop) }
  @allow_insertions(edit row)
  row
}

// A move that can take a child of some name. Comparing names is slow, so these are found just once.
data Keep { from: Size, move: u32, target: Size }

fn Repairer.keeps(self, child: Text) -> List<Keep> {
  var keeps = List<Keep>()
  for from, state in @automaton.states {
    for at, move in state.moves {
      if move.names.has(child) {
        keeps.push(Keep { from, move: u32(at), target: state.targets[at] })
      }
    }
  }

  keeps
}

fn Repairer.row_before(self, keeps: [Keep], next: [Cost]) -> Row {
  var row = Row {
    costs: next.map(cost => cost.with_removal()),
    actions: List.filled(next.size, Action.remove),
  }

  // Going backward leaves each state with the first of its moves that are tied.
  for _, keep in reverse keeps {
    if next[keep.target] <= row.costs[keep.from] {
      row.costs[keep.from] = next[keep.target]
      row.actions[keep.from] = :keep(keep.move)
    }
  }

  @allow_insertions(edit row)
  row
}

// Lowers each cost that an insertion would beat, until there's none. Most moves lead to a later
// state, so going backward takes few passes.
fn Repairer.allow_insertions(self, edit row: Row) {
  var is_pending = List.filled(row.costs.size, true)  // the moves to it have yet to be tried
  while is_pending.has(true) {
    for target, insertions in reverse @insertions {
      if not is_pending[target] { continue }
      is_pending[target] = false
      rest = row.costs[target]
      for insertion in insertions {
        from = insertion.from
        if rest.edits >= row.costs[from].edits { continue }
        cost = rest.with_insertion(insertion.work)
        if cost == row.costs[from] {
          if row.actions[from].yields_to(insertion) {
            row.actions[from] = :insert(insertion.move, insertion.name)
          }
        } else if cost < row.costs[from] {
          row.costs[from] = cost
          row.actions[from] = :insert(insertion.move, insertion.name)
          is_pending[from] = true
        }
      }
    }
  }
}

// Whether an insertion that costs the same is preferred.
fn Action.yields_to(self, insertion: Insertion) -> Bool {
  match self {
    :keep(_) | :stop => false
    :insert(move, _) => insertion.move < move
    :remove => true
  }
}
