// Finds the fewest insertions and removals that make a sequence of children fit a pattern, and of
// equally short repairs, the one that's easiest to finish.
//
// It fills in a table, from the last child to the first. `actions[at][state]` begins the cheapest
// ways to make the children from `at` on fit that state. Then it follows those actions through.
import ./automaton { Automaton }
import ./finishing { Work, WorkByElement }
import ./graph { Graph, State, unfold_forks, unfold_state, unfold_way }
import ./patterns { Children, Names, fits }
import ./visited { Visited }

part proofs/repair

// A repair has a `keep` or a `remove` for each child, in order, and any insertions between them.
pub type Step = keep(Text) | remove(Text) | insert(Text)

// The children before the steps are taken.
pub spec fn original(steps: [Step]) -> [Text] {
  step = steps.last() else return []
  earlier = original(steps[..steps.size - 1])
  match step {
    :keep(name) | :remove(name) => earlier + [name]
    :insert(_) => earlier
  }
}

// The children after the steps are taken.
pub spec fn repaired(steps: [Step]) -> [Text] {
  step = steps.last() else return []
  earlier = repaired(steps[..steps.size - 1])
  match step {
    :keep(name) | :insert(name) => earlier + [name]
    :remove(_) => earlier
  }
}

pub spec fn edit_count(steps: [Step]) -> Int { steps.count(step => step is not :keep(_)) }

pub spec fn inserts_only_finishable(steps: [Step], work: WorkByElement) -> Bool {
  every step in steps {
    if step is :insert(name) { work.has(name) }
  }
}

// What repairs are compared by, in order. The lowest is best.
pub spec data Score { edits: Int, unfinishable: Int, removals: Int, work: Int }

Score is Ordered

pub spec fn score(steps: [Step], work: WorkByElement) -> Score {
  Score {
    edits: edit_count(steps),
    unfinishable: steps.count(step => step is :insert(name) and not work.has(name)),
    removals: steps.count(step => step is :remove(_)),
    work: steps.sum(step => if step is :insert(name) { work.get(name) else 0 } else { 0 }),
  }
}

// A score, as the search keeps it.
data Cost { edits: Size = 0, unfinishable: Size = 0, removals: Size = 0, work: Size = 0 }

Cost is Ordered

fn Cost.without_removal(self) -> Cost {
  Cost { ..self, edits: @edits - 1, removals: @removals - 1 }
}

fn Cost.with_insertion(self, work: Work?) -> Cost {
  match work {
    some(amount) => Cost { ..self, edits: @edits + 1, work: @work + amount }
    none => Cost { ..self, edits: @edits + 1, unfinishable: @unfinishable + 1 }
  }
}

// The position of the name that's best to insert. Of those that are tied, it's the first.
fn easiest(names: Names, work: WorkByElement) -> Size {
  claim result < names.size
  claim every name in names { price(work.get(names[result])) <= price(work.get(name)) }

  names.find_min_by(name => Cost {}.with_insertion(work.get(name))) else panic("there's a name")
}

// The easiest of a move's names, and that element's work.
data Insertion { name: Text, work: Work? }

// Repairs children for one pattern. It's worth keeping, since making one looks up every name.
pub type Repairer {
  pub readonly automaton: Frozen<Automaton>,
  pub readonly work: ProofOnly<WorkByElement>,
  insertions: List<Insertion?>,  // for each state that's a move
  keeps: Map<Text, List<Keep>>,  // by the name of the child
  loops: List<Size>,             // the forks that loop back
}
  claim are_insertions(@insertions, @automaton.graph.states, @work)
  claim are_keeps(@keeps, @automaton.graph, @automaton.graph.states.size)
  claim are_loops(@loops, @automaton.graph.states)

// A move that can take a child of some name.
data Keep { from: Size, target: Size }

pub fn Repairer.new(take automaton: Frozen<Automaton>, work: WorkByElement) -> Repairer {
  claim result.automaton == old automaton and identical(result.work, work)

  var insertions = List<Insertion?>(), keeps = Map<Text, List<Keep>>(), loops = List<Size>()
  for from, state in automaton.graph.states {
    invariant are_insertions(insertions, automaton.graph.states[..from], work)
    invariant are_keeps(keeps, automaton.graph, from)
    invariant are_loops(loops, automaton.graph.states[..from])

    insertions.push(none)
    match state.way {
      :end => {}
      :move(names, target, _) => {
        best = names[easiest(names, work)]
        insertions[from] = Insertion { name: best, work: work.get(best) }
        for done, name in names.value {
          invariant are_keeps(keeps, automaton.graph, from)
          invariant every i in 0..done { has_keep(keeps, from, names[i]) }

          keeps.get_or_insert(name, []).push(Keep { from, target })
        }
      }
      :fork(first, _) => if first > from { loops.push(from) }
    }
  }

  Repairer { automaton, work: proof_only(work), insertions, keeps, loops }
}

// How the cheapest repairs from a state begin. A fork says which of its two states they go by, and
// a move prefers to keep the child, and then to insert one before it. There's an action for every
// child and state, so they're kept small.
type Action = keep | insert | remove | first | second | both

// For each state, the least that the remaining children cost, and how to begin. Each cost includes
// the removal of all earlier children, so it only changes where it's better to keep one.
data Row { costs: List<Cost>, actions: List<Action> }

// Where costs are tied, this prefers to keep a child, and then to insert one before it.
pub fn Repairer.shortest(self, children: [Text]) -> List<Step> {
  claim original(result) == children
  claim fits(@automaton.pattern, repaired(result))

  // No other repair takes fewer edits, or takes as many and wins the tie.
  claim every other: List<Step> {
    if original(other) == children and fits(@automaton.pattern, repaired(other)) {
      score(result, @work) <= score(other, @work)
    }
  }

  // An editor isn't sent to a dead end that a repair as short would avoid.
  claim every other: List<Step> {
    if original(other) == children
        and fits(@automaton.pattern, repaired(other))
        and inserts_only_finishable(other, @work) {
      edit_count(result) < edit_count(other) or inserts_only_finishable(result, @work)
    }
  } by {
    fewest_unfinishable(result, other, @work)
  }

  claim terminates

  plan = @plan(children)
  spec costs: List<List<Cost>> = plan.costs
  spec best = costs[0][@automaton.graph.start].score()
  var steps = List<Step>(), at: Size = 0, state = @automaton.graph.start, visited = Visited()
  loop {
    invariant at <= children.size and state < @states().size
    invariant original(steps) == children[..at]

    // Whatever fits this state completes the repair so far.
    invariant can_reach(@automaton, repaired(steps), state)
    invariant plus(score(steps, @work), costs[at][state].score()) <= plus(best, removals(at))
    decreases (children.size - at, costs[at][state].edits)

    choice = @choose(state, plan.actions[at], edit visited)
    proof choice_pays(self, children, costs, plan.actions, at, state, choice)
    match choice {
      :keep(target) => {
        proof reach_further(@automaton, repaired(steps), state, children[at], target)
        steps.push(:keep(children[at]))
        state = target
        at += 1
      }
      :insert(name, target) => {
        proof reach_further(@automaton, repaired(steps), state, name, target)
        steps.push(:insert(name))
        state = target
      }
      :remove => {
        if at == children.size { break }
        steps.push(:remove(children[at]))
        at += 1
      }
    }
  }

  prove every other: List<Step> {
    if original(other) == children and fits(@automaton.pattern, repaired(other)) {
      best <= score(other, @work)
    }
  } by {
    no_cheaper(self, children, costs, plan.actions, other, 0, @automaton.graph.start)
  }

  steps
}

fn Repairer.states(self) -> [State] { @automaton.graph.states }

// What to do next, and the state that it leads to. With no child left to remove, the repair is
// over.
type Choice = keep(target: Size) | insert(name: Text, target: Size) | remove

// Settles a tie between the cheapest repairs from a state. The first move that inserts an element
// decides which one, and the first branch as written that keeps or inserts it decides what follows.
fn Repairer.choose(self, from: Size, actions: [Action], edit visited: Visited) -> Choice {
  proved require from < @states().size and actions.size == @states().size
  claim any move in 0..actions.size {
    @is_tied(from, move, actions) and @is_choice_of(move, actions[move], result)
  }

  var tied = List<Size>()
  visited.clear(actions.size)
  @gather_tied(from, actions, edit visited, edit tied)
  first = tied.first_where(move => actions[move] is :keep)
    else tied.first_where(move => actions[move] is :insert)
    else tied[0]
  if actions[first] is not :keep | :insert { return :remove }

  // A summary gives way to a branch.
  move = if @is_summary(first) {
    tied.first_where(other => not @is_summary(other) and @can_stand_in(other, first, actions))
      else panic("each of a summary's names is in a branch")
  } else {
    first
  }

  :move(_, target, _) = @states()[move].way else panic("only a move takes a child")
  if actions[first] is :keep { :keep(target) } else { :insert(@insertion(first).name, target) }
}

fn Repairer.is_summary(self, move: Size) -> Bool { @states()[move].way is :move(_, _, true) }

fn Repairer.insertion(self, move: Size) -> read Insertion {
  @insertions[move] else panic("only a move inserts")
}

// Whether one tied move keeps the child as the other does, or is tied for the element that the
// other inserts.
fn Repairer.can_stand_in(self, move: Size, other: Size, actions: [Action]) -> Bool {
  if actions[move] != actions[other] { return false }
  if actions[move] is :keep { return true }
  @insertion(move).work == @insertion(other).work
    and @states()[move].way is :move(names, _, _)
    and names.has(@insertion(other).name)
}

// Adds the moves, or the end, that begin the cheapest repairs from a state, in order.
fn Repairer.gather_tied(
  self,
  from: Size,
  actions: [Action],
  edit visited: Visited,
  edit tied: List<Size>,
) {
  proved require from < @states().size and actions.size == @states().size
  claim (old tied).is_prefix_of(tied)
  claim every at in (old tied).size..tied.size { @is_tied(from, tied[at], actions) }
  decreases @automaton.graph.rank(from)

  if visited.has(from) { return }
  visited.add(from)
  if @states()[from].way is :fork(first, second) {
    if actions[from] is :first | :both { @gather_tied(first, actions, edit visited, edit tied) }
    if actions[from] is :second | :both { @gather_tied(second, actions, edit visited, edit tied) }
  } else {
    tied.push(from)
  }
}

// Costs take far more room than actions, so only the latest row's are kept.
data Plan { actions: List<List<Action>>, costs: ProofOnly<List<List<Cost>>> }

fn Repairer.plan(self, children: [Text]) -> Plan {
  claim @is_plan(children, result.costs, result.actions)

  var row = @last_row(children.size), actions = List.filled(children.size + 1, List<Action>())
  spec var costs = range_list(0, children.size + 1).map(_ => row.costs)
  actions[children.size] = row.actions
  for at, child in reverse children {
    invariant costs.size == children.size + 1 and actions.size == costs.size
    invariant costs[at] == row.costs and @is_settled(row.costs) and @is_paid(row)

    // Each finished row is right for the one after it.
    invariant every i in at..children.size {
      @is_row(children[i], costs[i + 1], costs[i], actions[i])
    }

    actions[at] = @add_child(child, edit row)
    spec costs = costs.with_item_at(at, row.costs)
  }

  Plan { actions, costs: proof_only(costs) }
}

// With no children left, all that can be done is to insert some. This begins with one way to the
// end from each state.
fn Repairer.last_row(self, removals: Size) -> Row {
  claim @is_last_row(removals, result.costs, result.actions) and @is_paid(result)

  var row = Row { costs: [], actions: [] }
  for from, state in @states() {
    invariant row.costs.size == from and row.actions.size == from
    invariant every i in 0..from {
      match @states()[i].way {
        :end => row.actions[i] is :remove and row.costs[i] == Cost { edits: removals, removals }
        :move(_, _, _) => row.actions[i] is :insert and @pays(i, row.costs, :insert)
        :fork(_, _) => row.actions[i] is :second and @pays(i, row.costs, :second)
      }
    }

    (cost, action) = match state.way {
      :end => (Cost { edits: removals, removals }, Action.remove)
      :move(_, target, _) =>
        (row.costs[target].with_insertion(@insertion(from).work), Action.insert)
      :fork(_, second) => (row.costs[second], Action.second)
    }

    row.costs.push(cost)
    row.actions.push(action)
  }

  @settle(edit row, 0)
  row
}

// Goes back to the row before this child, and returns its actions. Only those say to keep the
// child, since in `row` they'd be taken for those of earlier children too.
fn Repairer.add_child(self, child: Text, edit row: Row) -> List<Action> {
  proved require @is_settled(row.costs) and @is_paid(row)
  claim @is_paid(row) and @is_row(child, old row.costs, row.costs, result)

  keeps = @keeps.get(child) else return row.actions
  offers = keeps.map(keep => row.costs[keep.target].without_removal())
  for at, keep in keeps {
    invariant @is_paid(row)
    invariant every i in 0..at { row.costs[keeps[i].from] <= offers[i] }
    invariant every from, cost in row.costs {
      cost <= (old row.costs)[from]
        and (cost == (old row.costs)[from]
          or any i in 0..at { keeps[i].from == from and cost == offers[i] })
    }

    if offers[at] < row.costs[keep.from] {
      row.costs[keep.from] = offers[at]
      row.actions[keep.from] = :remove
    }
  }

  @settle(edit row, keeps[0].from)
  var actions = copy row.actions
  for at, keep in keeps {
    invariant actions.size == row.actions.size
    invariant every i in 0..at {
      offers[i] != row.costs[keeps[i].from] or actions[keeps[i].from] is :keep
    }

    invariant every from, action in actions {
      action == row.actions[from]
        or (action is :keep and @pays_for_child(from, child, old row.costs, row.costs, :keep))
    }

    if offers[at] == row.costs[keep.from] { actions[keep.from] = :keep }
  }

  actions
}

// Lowers each cost that an insertion or a fork would beat, given that none has changed below
// `lowest`. Only a loop leads to a later state, so this takes few passes.
fn Repairer.settle(self, edit row: Row, lowest: Size) {
  proved require lowest < @states().size and @is_paid(row) and @is_settled_below(lowest, row.costs)
  claim @is_settled(row.costs) and @is_paid(row) and @is_lowered(old row, row)
  claim terminates

  states = @states()
  var start = lowest
  while start < states.size {
    invariant @is_paid(row) and @is_lowered(old row, row) and @is_settled_below(start, row.costs)
    invariant start < states.size or @is_settled(row.costs)
    decreases (
      total(row.costs).0,
      total(row.costs).1,
      total(row.costs).2,
      total(row.costs).3,
      if start < states.size { 1 } else { 0 },
    )

    spec before = total(row.costs)
    for from in start..states.size {
      invariant @is_paid(row) and @is_lowered(old row, row) and @is_settled_below(from, row.costs)
      invariant total(row.costs) <= before

      match states[from].way {
        :end => {}
        :move(_, target, _) => row.try_insertion(from, target, @insertion(from).work)
        :fork(first, second) => row.take_cheaper(from, first, second)
      }
    }

    start = states.size
    for done, from in @loops {
      invariant @is_paid(row) and @is_lowered(old row, row) and @is_settled_below(start, row.costs)
      invariant total(row.costs) <= before and start <= states.size
      invariant if start < states.size {
        total(row.costs) < before
      } else {
        every i in 0..done { @is_settled_at(@loops[i], row.costs) }
      }

      :fork(first, second) = states[from].way else panic("it's a fork")
      if row.costs[first] < row.costs[from] { start = min(start, from) }
      row.take_cheaper(from, first, second)
    }
  }
}

fn Row.try_insertion(edit self, from: Size, target: Size, work: Work?) {
  if @costs[target].edits >= @costs[from].edits { return }
  cost = @costs[target].with_insertion(work)
  if cost <= @costs[from] {
    @costs[from] = cost
    @actions[from] = :insert
  }
}

fn Row.take_cheaper(edit self, from: Size, first: Size, second: Size) {
  a = @costs[first]
  b = @costs[second]
  if a == b {
    @costs[from] = a
    @actions[from] = :both
  } else if a < b {
    @costs[from] = a
    @actions[from] = :first
  } else {
    @costs[from] = b
    @actions[from] = :second
  }
}
