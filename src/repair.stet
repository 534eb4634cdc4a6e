// Finds the fewest insertions and removals that make a sequence of children fit a pattern, and of
// equally short repairs, the one that's easiest to finish.
//
// It fills in a table, from the last child to the first. `actions[at][state]` begins the cheapest
// way to make the children from `at` on fit that state. Then it follows those actions through.
import ./automaton { Automaton, State, unfold_state }
import ./finishing { Work, WorkByElement }
import ./patterns { Children, Names, fits, shortest_fit }

part proofs/repair

// A repair has a `keep` or a `remove` for each child, in order, and any insertions between them.
pub type Step = keep(Text) | remove(Text) | insert(Text)

// The children before the steps are taken.
pub spec fn original(steps: [Step]) -> [Text] {
  step = steps.last() else return []
  earlier = original(steps[..steps.size - 1])
  match step {
    :keep(name) | :remove(name) => earlier + [name]
    :insert(_) => earlier
  }
}

// The children after the steps are taken.
pub spec fn repaired(steps: [Step]) -> [Text] {
  step = steps.last() else return []
  earlier = repaired(steps[..steps.size - 1])
  match step {
    :keep(name) | :insert(name) => earlier + [name]
    :remove(_) => earlier
  }
}

pub spec fn edit_count(steps: [Step]) -> Int { steps.count(step => step is not :keep(_)) }

pub spec fn inserts_only_finishable(steps: [Step], work: WorkByElement) -> Bool {
  every step in steps {
    if step is :insert(name) { work.has(name) }
  }
}

// What repairs are compared by, in order. The lowest is best.
pub spec data Score { edits: Int, unfinishable: Int, removals: Int, work: Int }

Score is Ordered

pub spec fn score(steps: [Step], work: WorkByElement) -> Score {
  Score {
    edits: edit_count(steps),
    unfinishable: steps.count(step => step is :insert(name) and not work.has(name)),
    removals: steps.count(step => step is :remove(_)),
    work: steps.sum(step => if step is :insert(name) { work.get(name) else 0 } else { 0 }),
  }
}

// A score, as the search keeps it.
data Cost { edits: Size = 0, unfinishable: Size = 0, removals: Size = 0, work: Size = 0 }

Cost is Ordered

fn Cost.with_removal(self) -> Cost { Cost { ..self, edits: @edits + 1, removals: @removals + 1 } }

fn Cost.with_insertion(self, work: Work?) -> Cost {
  match work {
    some(amount) => Cost { ..self, edits: @edits + 1, work: @work + amount }
    none => Cost { ..self, edits: @edits + 1, unfinishable: @unfinishable + 1 }
  }
}

// The position of the name that's best to insert. Of those that are tied, it's the first.
fn easiest(names: Names, work: WorkByElement) -> Size {
  claim result < names.size
  claim every name in names { price(work.get(names[result])) <= price(work.get(name)) }

  names.find_min_by(name => Cost {}.with_insertion(work.get(name))) else panic("there's a name")
}

// A move of the state `from`, with the easiest of its names and that element's work.
data Insertion { from: Size, move: u32, name: u32, work: Work? }

// Repairs children for one pattern. It's worth keeping, since making one looks up every name.
pub type Repairer {
  pub readonly automaton: Frozen<Automaton>,
  pub readonly work: ProofOnly<WorkByElement>,
  insertions: List<List<Insertion>>,  // by the state that they lead to
}
  claim are_insertions(@insertions, @automaton, @work)
  claim every from, state in @automaton.states {
    every at in 0..state.moves.size { covers(@insertions, @automaton, @work, from, at) }
  }

pub fn Repairer.new(take automaton: Frozen<Automaton>, work: WorkByElement) -> Repairer {
  claim result.automaton == old automaton and identical(result.work, work)

  var insertions = List.filled(automaton.states.size, List<Insertion>())
  for from, state in automaton.states {
    invariant are_insertions(insertions, automaton, work)
    invariant every i in 0..from {
      every j in 0..automaton.states[i].moves.size { covers(insertions, automaton, work, i, j) }
    }

    for at, move in state.moves {
      invariant are_insertions(insertions, automaton, work)
      invariant every i in 0..from {
        every j in 0..automaton.states[i].moves.size { covers(insertions, automaton, work, i, j) }
      }

      invariant every j in 0..at { covers(insertions, automaton, work, from, j) }

      name = easiest(move.names, work)
      insertions[state.targets[at]].push(Insertion {
        from,
        move: u32(at),
        name: u32(name),
        work: work.get(move.names[name]),
      })
    }
  }

  Repairer { automaton, work: proof_only(work), insertions }
}

// There's an action for every child and state, so they're kept small.
type Action = keep(move: u32) | insert(move: u32, name: u32) | remove | stop

// For each state, the least that the remaining children cost, and how to begin.
data Row { costs: List<Cost>, actions: List<Action> }

// Where costs are tied, this prefers to keep a child, and then to insert one before it.
pub fn Repairer.shortest(self, children: [Text]) -> List<Step> {
  claim original(result) == children
  claim fits(@automaton.pattern(), repaired(result))

  // No other repair takes fewer edits, or takes as many and wins the tie.
  claim every other: List<Step> {
    if original(other) == children and fits(@automaton.pattern(), repaired(other)) {
      score(result, @work) <= score(other, @work)
    }
  }

  // An editor isn't sent to a dead end that a repair as short would avoid.
  claim every other: List<Step> {
    if original(other) == children
        and fits(@automaton.pattern(), repaired(other))
        and inserts_only_finishable(other, @work) {
      edit_count(result) < edit_count(other) or inserts_only_finishable(result, @work)
    }
  } by {
    fewest_unfinishable(result, other, @work)
  }

  claim terminates

  plan = @plan(children)
  spec costs: List<List<Cost>> = plan.costs
  var steps = List<Step>(), at: Size = 0, state: Size = 0
  loop {
    invariant at <= children.size and state < @automaton.states.size
    invariant original(steps) == children[..at]

    // Whatever fits this state completes the repair so far.
    invariant can_reach(@automaton, repaired(steps), state)
    invariant plus(score(steps, @work), costs[at][state].score()) <= costs[0][0].score()
    decreases (children.size - at, costs[at][state].edits)

    here = @automaton.states[state]
    match plan.actions[at][state] {
      :keep(move) => {
        proof reach_further(@automaton, repaired(steps), state, move, children[at])
        steps.push(:keep(children[at]))
        state = here.targets[move]
        at += 1
      }
      :insert(move, name_at) => {
        name = here.moves[move].names[name_at]
        proof reach_further(@automaton, repaired(steps), state, move, name)
        steps.push(:insert(name))
        state = here.targets[move]
      }
      :remove => {
        steps.push(:remove(children[at]))
        at += 1
      }
      :stop => break
    }
  }

  prove every other: List<Step> {
    if original(other) == children and fits(@automaton.pattern(), repaired(other)) {
      costs[0][0].score() <= score(other, @work)
    }
  } by {
    no_cheaper(self, children, costs, plan.actions, other, 0, 0)
  }

  steps
}

// Costs take far more room than actions, so each row's are dropped once the row before it is made.
data Plan { actions: List<List<Action>>, costs: ProofOnly<List<List<Cost>>> }

fn Repairer.plan(self, children: [Text]) -> Plan {
  claim @is_plan(children, result.costs, result.actions)

  last = @last_row()
  var actions = List.filled(children.size + 1, List<Action>())
  spec var costs = range_list(0, children.size + 1).map(_ => last.costs)
  actions[children.size] = last.actions

  var next = last.costs, keeps_by_name = Map<Str, List<Keep>>()
  for at, child in reverse children {
    invariant every name, keeps in keeps_by_name { @are_keeps(keeps, name) }
    invariant costs.size == children.size + 1 and actions.size == costs.size
    invariant costs[at] == next and next.size == @automaton.states.size

    // Each finished row is right for the one after it.
    invariant every i in at..children.size {
      @is_row(children[i], costs[i + 1], costs[i], actions[i])
    }

    keeps = keeps_by_name.get_or_insert_by(child, () => @keeps(child))
    row = @row_before(child, keeps, next)
    actions[at] = row.actions
    next = row.costs
    spec costs = costs.with_item_at(at, next)
  }

  Plan { actions, costs: proof_only(costs) }
}

// With no children left, all that can be done is to insert some. So a state that isn't final starts
// at a cost that insertions are sure to beat.
fn Repairer.last_row(self) -> Row {
  claim @is_last_row(result.costs, result.actions)

  costs = @automaton.states.map(state => Cost {
    edits: if state.is_final { 0 } else { state.pattern.fewest_children() + 1 },
  })

  var row = Row { costs, actions: List.filled(costs.size, Action.stop) }
  @allow_insertions(edit row)
  prove every from, state in @automaton.states {
    row.costs[from].edits <= shortest_fit(state.pattern).size
  } by {
    patterns.shortest_fits(state.pattern)
    no_more_than_inserting(self, row.costs, from, shortest_fit(state.pattern))
  }

  row
}

// A move that can take a child of some name. Comparing names is slow, so these are found just once.
data Keep { from: Size, move: u32, target: Size }

fn Repairer.keeps(self, child: Text) -> List<Keep> {
  claim @are_keeps(result, child)

  var keeps = List<Keep>()
  for from, state in @automaton.states {
    for at, move in state.moves {
      if move.names.has(child) {
        keeps.push(Keep { from, move: u32(at), target: state.targets[at] })
      }
    }
  }

  keeps
}

fn Repairer.row_before(self, child: Text, keeps: [Keep], next: [Cost]) -> Row {
  proved require @are_keeps(keeps, child) and next.size == @automaton.states.size
  claim @is_row(child, next, result.costs, result.actions)

  var row = Row {
    costs: next.map(cost => cost.with_removal()),
    actions: List.filled(next.size, Action.remove),
  }

  // Going backward leaves each state with the first of its moves that are tied.
  for at, keep in reverse keeps {
    invariant every i in at..keeps.size { row.costs[keeps[i].from] <= next[keeps[i].target] }
    invariant every from in 0..next.size {
      row.costs[from].score() <= plus(next[from].score(), removal())
        and @pays_for_child(from, child, next, row.costs[from], row.actions[from])
    }

    if next[keep.target] <= row.costs[keep.from] {
      row.costs[keep.from] = next[keep.target]
      row.actions[keep.from] = :keep(keep.move)
    }
  }

  @allow_insertions(edit row)
  row
}

// Lowers each cost that an insertion would beat, until there's none. Most moves lead to a later
// state, so going backward takes few passes.
fn Repairer.allow_insertions(self, edit row: Row) {
  proved require row.costs.size == @automaton.states.size and row.actions.size == row.costs.size
  claim @is_settled(row.costs) and @is_lowered(old row, row)
  claim terminates

  var is_pending = List.filled(row.costs.size, true)  // the moves to it have yet to be tried
  while is_pending.has(true) {
    invariant @is_lowered(old row, row) and is_pending.size == row.costs.size
    invariant every i, moves in @insertions { is_pending[i] or are_tried(moves, i, row.costs) }
    decreases (
      left_to_do(row.costs, is_pending).0,
      left_to_do(row.costs, is_pending).1,
      left_to_do(row.costs, is_pending).2,
      left_to_do(row.costs, is_pending).3,
      left_to_do(row.costs, is_pending).4,
    )

    spec before = left_to_do(row.costs, is_pending)
    for target in reverse 0..is_pending.size {
      invariant @is_lowered(old row, row) and is_pending.size == row.costs.size
      invariant every i, moves in @insertions { is_pending[i] or are_tried(moves, i, row.costs) }
      invariant left_to_do(row.costs, is_pending) < before
        or (left_to_do(row.costs, is_pending) == before and is_pending[..target].has(true))

      if not is_pending[target] { continue }
      is_pending[target] = false
      rest = row.costs[target]
      for at, insertion in @insertions[target] {
        invariant @is_lowered(old row, row) and is_pending.size == row.costs.size
        invariant every i, moves in @insertions {
          i == target or is_pending[i] or are_tried(moves, i, row.costs)
        }

        invariant row.costs[target] == rest
          and are_tried(@insertions[target][..at], target, row.costs)
        invariant left_to_do(row.costs, is_pending) < before

        from = insertion.from
        if rest.edits >= row.costs[from].edits { continue }
        cost = rest.with_insertion(insertion.work)
        if cost == row.costs[from] {
          if row.actions[from].yields_to(insertion) {
            row.actions[from] = :insert(insertion.move, insertion.name)
          }
        } else if cost < row.costs[from] {
          row.costs[from] = cost
          row.actions[from] = :insert(insertion.move, insertion.name)
          is_pending[from] = true
        }
      }
    }
  }
}

// Whether an insertion that costs the same is preferred.
fn Action.yields_to(self, insertion: Insertion) -> Bool {
  match self {
    :keep(_) | :stop => false
    :insert(move, _) => insertion.move < move
    :remove => true
  }
}
