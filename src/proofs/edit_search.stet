// Why the table gives a repair, and why none is better.
part of edit_search

spec fn Cost.score(self) -> Score {
  Score { edits: @edits, unfinishable: @unfinishable, removals: @removals, work: @work }
}

spec fn plus(a: Score, b: Score) -> Score {
  Score {
    edits: a.edits + b.edits,
    unfinishable: a.unfinishable + b.unfinishable,
    removals: a.removals + b.removals,
    work: a.work + b.work,
  }
}

// This goes down whenever a cost does.
spec fn total(costs: [Cost]) -> (Int, Int, Int, Int) {
  claim result.0 >= 0 and result.1 >= 0 and result.2 >= 0 and result.3 >= 0

  (
    costs.sum(cost => cost.edits),
    costs.sum(cost => cost.unfinishable),
    costs.sum(cost => cost.removals),
    costs.sum(cost => cost.work),
  )
}

spec fn removals(count: Int) -> Score {
  Score { edits: count, unfinishable: 0, removals: count, work: 0 }
}

// The score of one insertion.
spec fn price(work: Work?) -> Score {
  Score { edits: 1, unfinishable: if work is none { 1 } else { 0 }, removals: 0, work: work else 0 }
}

// Each move has one of its names, which is as easy as any.
spec fn are_insertions(insertions: [Insertion?], states: [State], work: WorkByElement) -> Bool {
  insertions.size == states.size and every from, state in states {
    if state.way is :move(plain, _) {
      insertions[from] is some(insertion)
        and plain.names.has(insertion.name)
        and insertion.work == work.get(insertion.name)
        and every name in plain.names { price(insertion.work) <= price(work.get(name)) }
    }
  }
}

spec fn has_keep(keeps: Map<Text, List<Keep>>, from: Int, name: Text) -> Bool {
  keeps.get(name) is some(listed) and any keep in listed { keep.from == from }
}

// Each is a real move, the first for a name is the lowest, and none below `done` is missing.
spec fn are_keeps(keeps: Map<Text, List<Keep>>, graph: Graph, done: Int) -> Bool {
  (every name, listed in keeps {
    listed.size > 0 and every keep in listed {
      graph.takes(keep.from, name, keep.target) and listed[0].from <= keep.from <= done
    }
  })
    and every from, state in graph.states {
      if from < done and state.way is :move(plain, _) {
        every name in plain.names { has_keep(keeps, from, name) }
      }
    }
}

spec fn are_loops(loops: [Size], states: [State]) -> Bool {
  every from, state in states {
    if state.way is :fork(first, _) and first > from { loops.has(from) }
  }
}

// The score of the move's insertion, and of what's left after it.
spec fn Repairer.by_insertion(self, from: Int, rest: Cost) -> Score {
  plus(
    rest.score(),
    price(if @insertions.get(from) is some(some(found)) { found.work } else { none }),
  )
}

// Neither an insertion nor a fork would lower this cost.
spec fn Repairer.is_settled_at(self, from: Int, costs: [Cost]) -> Bool {
  0 <= from < costs.size and costs.size == @states().size and match @states()[from].way {
    :end => true
    :move(_, target) => costs[from].score() <= @by_insertion(from, costs[target])
    :fork(first, second) => costs[from] <= costs[first] and costs[from] <= costs[second]
  }
}

spec fn Repairer.is_settled(self, costs: [Cost]) -> Bool {
  costs.size == @states().size and every from in 0..costs.size { @is_settled_at(from, costs) }
}

// The same for the states below `end`, leaving aside the ways that loop back.
spec fn Repairer.is_settled_below(self, end: Int, costs: [Cost]) -> Bool {
  costs.size == @states().size and every from in 0..costs.size {
    from >= end
      or if @states()[from].way is :fork(first, second) and first > from {
        costs[from] <= costs[second]
      } else {
        @is_settled_at(from, costs)
      }
  }
}

// The answer stays in this row, and the state's cost covers it and what's left after it.
spec fn Repairer.pays(self, from: Int, costs: [Cost], answer: Answer) -> Bool {
  0 <= from < costs.size and from < @states().size and match @states()[from].way {
    :end => false
    :move(_, target) =>
      answer is :move(:new_child) and @by_insertion(from, costs[target]) <= costs[from].score()
    :fork(first, second) => answer is :fork(_)
      and (answer is :fork(:second) or (first < costs.size and costs[first] <= costs[from]))
      and (answer is :fork(:first) or costs[second] <= costs[from])
  }
}

// The same for an answer that keeps or removes the child.
spec fn Repairer.pays_for_child(
  self,
  from: Int,
  child: Text,
  next: [Cost],
  costs: [Cost],
  answer: Answer,
) -> Bool {
  0 <= from < costs.size
    and costs.size == @states().size
    and next.size == costs.size
    and match answer {
      :move(:kept_child) => @states()[from].way is :move(plain, target)
        and plain.names.has(child)
        and next[target].score() <= plus(costs[from].score(), removals(1))
      :no_move => @states()[from].way is not :fork(_, _) and next[from] <= costs[from]
      else => false
    }
}

spec fn Repairer.is_paid(self, row: Row) -> Bool {
  row.costs.size == @states().size
    and row.cells.size == row.costs.size
    and every from, cell in row.cells {
      @pays(from, row.costs, cell.answer())
        or (cell.answer() is :no_move and @states()[from].way is not :fork(_, _))
    }
}

// No state costs more than it did, and the end and those that still remove the child are unchanged.
spec fn Repairer.is_lowered(self, before: Row, row: Row) -> Bool {
  row.costs.size == before.costs.size
    and row.cells.size == row.costs.size
    and before.cells.size == row.costs.size
    and every from, cost in row.costs {
      cost <= before.costs[from]
        and (row.cells[from].answer() is not :no_move
          or (cost == before.costs[from] and before.cells[from].answer() is :no_move))
    }
}

// From each state, no step beats the cost, and the answer meets it.
spec fn Repairer.is_row(self, child: Text, next: [Cost], costs: [Cost], cells: [Cell]) -> Bool {
  @is_settled(costs)
    and next.size == costs.size
    and cells.size == costs.size
    and every from, state in @states() {
      costs[from] <= next[from]
        and (if state.way is :move(plain, target) and plain.names.has(child) {
          plus(costs[from].score(), removals(1)) <= next[target].score()
        })
        and (@pays_for_child(from, child, next, costs, cells[from].answer())
          or @pays(from, costs, cells[from].answer()))
    }
}

spec fn Repairer.is_last_row(self, count: Int, costs: [Cost], cells: [Cell]) -> Bool {
  @is_settled(costs) and cells.size == costs.size and every from, state in @states() {
    if state.way is :end {
      costs[from].score() == removals(count) and cells[from].answer() is :no_move
    } else {
      @pays(from, costs, cells[from].answer())
    }
  }
}

spec fn Repairer.is_table(
  self,
  children: [Text],
  costs: [List<Cost>],
  cells: [List<Cell>],
) -> Bool {
  costs.size == children.size + 1
    and cells.size == costs.size
    and @is_last_row(children.size, costs[children.size], cells[children.size])
    and every at, child in children { @is_row(child, costs[at + 1], costs[at], cells[at]) }
}

// The forks' answers lead from one state to the other, which is a move or the end.
spec fn Repairer.is_tied(self, from: Int, to: Int, cells: [Cell]) -> Bool {
  decreases @automaton.graph.rank(from)
  claim if result { 0 <= to < cells.size and @automaton.graph.offers(from, to) }

  if not (0 <= from < cells.size and from < @states().size) { return false }
  if @states()[from].way is :fork(first, second) {
    (cells[from].answer() is :fork(:first | :both) and @is_tied(first, to, cells))
      or (cells[from].answer() is :fork(:second | :both) and @is_tied(second, to, cells))
  } else {
    from == to
  }
}

// The step does what the table says of a move, or the end, that's tied for the state `from`.
spec fn Repairer.is_next(self, from: Int, remaining: [Text], cells: [Cell], next: Next?) -> Bool {
  any move in 0..cells.size {
    @is_tied(from, move, cells) and @follows(from, move, remaining, cells[move].answer(), next)
  }
}

spec fn Repairer.follows(
  self,
  from: Int,
  move: Int,
  remaining: [Text],
  answer: Answer,
  next: Next?,
) -> Bool {
  found = next else return answer is not :move(_) and remaining.size == 0
  0 <= move < @states().size and match found.step {
    :keep(name) => answer is :move(:kept_child)
      and remaining.first() == name
      and @states()[move].way is :move(_, target)
      and target == found.state
    :insert(name) => answer is :move(:new_child)
      and @automaton.graph.takes(move, name, found.state)
      and @insertions[move] is some(insertion)
      and insertion.work == @work.get(name)
    :remove(name) => answer is not :move(_) and remaining.first() == name and found.state == from
  }
}

proof fn tied_costs_no_more(repairer: Repairer, costs: [Cost], cells: [Cell], from: Int, to: Int) {
  require costs.size == repairer.states().size, cells.size == costs.size
  require every at, state in repairer.states() {
    if state.way is :fork(_, _) { repairer.pays(at, costs, cells[at].answer()) }
  }

  require 0 <= from < costs.size
  claim if repairer.is_tied(from, to, cells) { costs[to] <= costs[from] }
  decreases repairer.automaton.graph.rank(from)

  if repairer.states()[from].way is :fork(first, second) {
    tied_costs_no_more(repairer, costs, cells, first, to)
    tied_costs_no_more(repairer, costs, cells, second, to)
  }
}

proof fn offered_costs_no_less(repairer: Repairer, costs: [Cost], from: Int, to: Int) {
  require repairer.is_settled(costs), 0 <= from < costs.size
  claim if repairer.automaton.graph.offers(from, to) { costs[from] <= costs[to] }
  decreases repairer.automaton.graph.rank(from)

  if repairer.states()[from].way is :fork(first, second) {
    offered_costs_no_less(repairer, costs, first, to)
    offered_costs_no_less(repairer, costs, second, to)
  }
}

// The state can take this step, and its cost covers the step and what's left after it. With no
// step, the children can end here.
spec fn Repairer.pays_for_step(
  self,
  children: [Text],
  costs: [List<Cost>],
  at: Int,
  from: Int,
  next: Next?,
) -> Bool {
  if not (0 <= at <= children.size and costs.size == children.size + 1) { return false }
  cost = costs[at].get(from) else return false
  found = next
    else return at == children.size
      and @states().get(from) is some(state)
      and fits(state.pattern, [])
      and removals(at) <= cost.score()
  match found.step {
    :keep(name) => at < children.size
      and name == children[at]
      and @automaton.graph.leads_to(from, name, found.state)
      and costs[at + 1].get(found.state) is some(rest)
      and rest.score() <= plus(cost.score(), removals(1))
    :insert(name) => @automaton.graph.leads_to(from, name, found.state)
      and costs[at].get(found.state) is some(rest)
      and plus(rest.score(), price(@work.get(name))) <= cost.score()
    :remove(name) => at < children.size
      and name == children[at]
      and found.state == from
      and costs[at + 1].get(from) is some(rest)
      and rest.score() <= cost.score()
  }
}

proof fn step_pays(
  repairer: Repairer,
  children: [Text],
  costs: [List<Cost>],
  cells: [List<Cell>],
  at: Int,
  from: Int,
  next: Next?,
) {
  require repairer.is_table(children, costs, cells), 0 <= at <= children.size
  require 0 <= from < repairer.states().size
  require repairer.is_next(from, children[at..], cells[at], next)
  claim repairer.pays_for_step(children, costs, at, from, next)

  prove every move in 0..cells[at].size {
    if repairer.is_tied(from, move, cells[at])
        and repairer.follows(from, move, children[at..], cells[at][move].answer(), next) {
      repairer.pays_for_step(children, costs, at, from, next)
    }
  } by {
    tied_costs_no_more(repairer, costs[at], cells[at], from, move)
    if at < children.size {
      offered_costs_no_less(repairer, costs[at + 1], from, move)
    } else {
      unfold_forks(repairer.automaton.graph, from, [])
    }
  }
}

// Whatever fits the state completes these children.
spec fn can_reach(automaton: Automaton, names: [Text], state: Int) -> Bool {
  0 <= state < automaton.graph.states.size and every rest: Children {
    if fits(automaton.graph.states[state].pattern, rest.names) {
      fits(automaton.pattern, names + rest.names)
    }
  }
}

proof fn reach_further(automaton: Automaton, names: [Text], from: Int, name: Text, target: Int) {
  require can_reach(automaton, names, from), automaton.graph.leads_to(from, name, target)
  claim can_reach(automaton, names + [name], target)

  prove every rest: Children {
    if fits(automaton.graph.states[target].pattern, rest.names) {
      fits(automaton.pattern, names + [name] + rest.names)
    }
  } by {
    unfold_state(automaton.graph, from, name, rest.names)
  }
}

proof fn first_step(steps: [Step]) {
  require steps.size > 0
  claim original(steps) == original(steps[..1]) + original(steps[1..])
  claim repaired(steps) == repaired(steps[..1]) + repaired(steps[1..])

  if steps.size > 1 {
    earlier = steps[..steps.size - 1]
    first_step(earlier)
  }
}

proof fn fewest_unfinishable(steps: [Step], other: [Step], work: WorkByElement) {
  claim if score(steps, work) <= score(other, work) and inserts_only_finishable(other, work) {
    edit_count(steps) < edit_count(other) or inserts_only_finishable(steps, work)
  }
}

proof fn first_score(steps: [Step], work: WorkByElement) {
  require steps.size > 0
  claim score(steps, work) == match steps[0] {
    :keep(_) => score(steps[1..], work)
    :remove(_) => plus(score(steps[1..], work), removals(1))
    :insert(name) => plus(score(steps[1..], work), price(work.get(name)))
  }
}

// Any repair of the children from `at` on costs at least as much as the table says.
proof fn no_cheaper(
  repairer: Repairer,
  children: [Text],
  costs: [List<Cost>],
  cells: [List<Cell>],
  steps: [Step],
  at: Int,
  from: Int,
) {
  require repairer.is_table(children, costs, cells),
    0 <= at <= children.size,
    0 <= from < repairer.states().size
  require original(steps) == children[at..], fits(repairer.states()[from].pattern, repaired(steps))
  claim costs[at][from].score() <= plus(score(steps, repairer.work), removals(at))
  decreases (steps.size, repairer.automaton.graph.rank(from))

  states = repairer.states()
  unfold_way(repairer.automaton.graph, from, repaired(steps))
  if states[from].way is :fork(first, second) {
    branch = if fits(states[first].pattern, repaired(steps)) { first } else { second }
    no_cheaper(repairer, children, costs, cells, steps, at, branch)
    return
  }

  if steps.size == 0 { return }
  later = steps[1..]
  first_step(steps)
  first_score(steps, repairer.work)
  if steps[0] is :remove(_) {
    no_cheaper(repairer, children, costs, cells, later, at + 1, from)
  } else if states[from].way is :move(_, target) {
    passed = if steps[0] is :keep(_) { at + 1 } else { at }
    no_cheaper(repairer, children, costs, cells, later, passed, target)
  }
}
