// Fills in the table, from the last child to the first. `cells[at][state]` says how the
// cheapest ways begin that make the children from `at` on fit that state.
part of edit_search

// A score, as the search keeps it.
data Cost { edits: Size = 0, unfinishable: Size = 0, removals: Size = 0, work: Size = 0 }

Cost is Ordered

fn Cost.without_removal(self) -> Cost {
  Cost { ..self, edits: @edits - 1, removals: @removals - 1 }
}

fn Cost.with_insertion(self, work: Work?) -> Cost {
  match work {
    some(amount) => Cost { ..self, edits: @edits + 1, work: @work + amount }
    none => Cost { ..self, edits: @edits + 1, unfinishable: @unfinishable + 1 }
  }
}

// For each state, the least that the remaining children cost, and how to begin. Each cost includes
// the removal of all earlier children, so it only changes where it's better to keep one.
data Row { costs: List<Cost>, cells: List<Cell> }

// Costs take far more room than cells, so only the latest row's are kept.
data Table { cells: List<List<Cell>>, costs: ProofOnly<List<List<Cost>>> }

fn Repairer.table_for(self, children: [Text]) -> Table {
  claim @is_table(children, result.costs, result.cells)

  var row = @last_row(children.size), cells = List.filled(children.size + 1, List<Cell>())
  spec var costs = range_list(0, children.size + 1).map(_ => row.costs)
  cells[children.size] = row.cells
  for at, child in reverse children {
    invariant costs.size == children.size + 1 and cells.size == costs.size
    invariant costs[at] == row.costs and @is_settled(row.costs) and @is_paid(row)

    // Each finished row is right for the one after it.
    invariant every i in at..children.size {
      @is_row(children[i], costs[i + 1], costs[i], cells[i])
    }

    cells[at] = @add_child(child, edit row)
    spec costs = costs.with_item_at(at, row.costs)
  }

  Table { cells, costs: proof_only(costs) }
}

// With no children left, all that can be done is to insert some. This begins with one way to the
// end from each state.
fn Repairer.last_row(self, removals: Size) -> Row {
  claim @is_last_row(removals, result.costs, result.cells) and @is_paid(result)

  var row = Row { costs: [], cells: [] }
  for from, state in @states() {
    invariant row.costs.size == from and row.cells.size == from
    invariant every i in 0..from {
      match @states()[i].way {
        :end => row.cells[i].answer() is :no_move
          and row.costs[i] == Cost { edits: removals, removals }
        :move(_, _) =>
          row.cells[i].answer() is :move(:new_child) and @pays(i, row.costs, :move(:new_child))
        :fork(_, _) =>
          row.cells[i].answer() is :fork(:second) and @pays(i, row.costs, :fork(:second))
      }
    }

    (cost, cell) = match state.way {
      :end => (Cost { edits: removals, removals }, Cell(:no_move))
      :move(_, target) =>
        (row.costs[target].with_insertion(@insertion(from).work), Cell(:move(:new_child)))
      :fork(_, second) => (row.costs[second], Cell(:fork(:second)))
    }

    row.costs.push(cost)
    row.cells.push(cell)
  }

  @settle(edit row, 0)
  row
}

// Goes back to the row before this child, and returns its cells. Only those say to keep the
// child, since in `row` they'd be taken for those of earlier children too.
fn Repairer.add_child(self, child: Text, edit row: Row) -> List<Cell> {
  proved require @is_settled(row.costs) and @is_paid(row)
  claim @is_paid(row) and @is_row(child, old row.costs, row.costs, result)

  keeps = @keeps.get(child) else return row.cells
  offers = keeps.map(keep => row.costs[keep.target].without_removal())
  for at, keep in keeps {
    invariant @is_paid(row)
    invariant every i in 0..at { row.costs[keeps[i].from] <= offers[i] }
    invariant every from, cost in row.costs {
      cost <= (old row.costs)[from]
        and (cost == (old row.costs)[from]
          or any i in 0..at { keeps[i].from == from and cost == offers[i] })
    }

    if offers[at] < row.costs[keep.from] {
      row.costs[keep.from] = offers[at]
      row.cells[keep.from] = Cell(:no_move)
    }
  }

  @settle(edit row, keeps[0].from)
  var cells = copy row.cells
  for at, keep in keeps {
    invariant cells.size == row.cells.size
    invariant every i in 0..at {
      offers[i] != row.costs[keeps[i].from] or cells[keeps[i].from].answer() is :move(:kept_child)
    }

    invariant every from, cell in cells {
      cell == row.cells[from]
        or (cell.answer() is :move(:kept_child)
          and @pays_for_child(from, child, old row.costs, row.costs, :move(:kept_child)))
    }

    if offers[at] == row.costs[keep.from] { cells[keep.from] = Cell(:move(:kept_child)) }
  }

  cells
}

// Lowers each cost that an insertion or a fork would beat, given that none has changed below
// `lowest`. Only a loop leads to a later state, so this takes few passes.
fn Repairer.settle(self, edit row: Row, lowest: Size) {
  proved require lowest < @states().size and @is_paid(row) and @is_settled_below(lowest, row.costs)
  claim @is_settled(row.costs) and @is_paid(row) and @is_lowered(old row, row)
  claim terminates

  states = @states()
  var start = lowest
  while start < states.size {
    invariant @is_paid(row) and @is_lowered(old row, row) and @is_settled_below(start, row.costs)
    invariant start < states.size or @is_settled(row.costs)
    decreases (
      total(row.costs).0,
      total(row.costs).1,
      total(row.costs).2,
      total(row.costs).3,
      if start < states.size { 1 } else { 0 },
    )

    spec before = total(row.costs)
    for from in start..states.size {
      invariant @is_paid(row) and @is_lowered(old row, row) and @is_settled_below(from, row.costs)
      invariant total(row.costs) <= before

      match states[from].way {
        :end => {}
        :move(_, target) => row.try_insertion(from, target, @insertion(from).work)
        :fork(first, second) => row.take_cheaper(from, first, second)
      }
    }

    start = states.size
    for done, from in @loops {
      invariant @is_paid(row) and @is_lowered(old row, row) and @is_settled_below(start, row.costs)
      invariant total(row.costs) <= before and start <= states.size
      invariant if start < states.size {
        total(row.costs) < before
      } else {
        every i in 0..done { @is_settled_at(@loops[i], row.costs) }
      }

      :fork(first, second) = states[from].way else panic("it's a fork")
      if row.costs[first] < row.costs[from] { start = min(start, from) }
      row.take_cheaper(from, first, second)
    }
  }
}

fn Row.try_insertion(edit self, from: Size, target: Size, work: Work?) {
  if @costs[target].edits >= @costs[from].edits { return }
  cost = @costs[target].with_insertion(work)
  if cost <= @costs[from] {
    @costs[from] = cost
    @cells[from] = Cell(:move(:new_child))
  }
}

fn Row.take_cheaper(edit self, from: Size, first: Size, second: Size) {
  a = @costs[first]
  b = @costs[second]
  if a == b {
    @costs[from] = a
    @cells[from] = Cell(:fork(:both))
  } else if a < b {
    @costs[from] = a
    @cells[from] = Cell(:fork(:first))
  } else {
    @costs[from] = b
    @cells[from] = Cell(:fork(:second))
  }
}
