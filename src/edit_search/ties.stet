// Reads the next step from the table, and settles the ties that the costs leave.
part of edit_search

// A step, and the state that it leads to.
data Next { step: Step, state: Size }

// Of the cheapest repairs from a state, this prefers to keep the child, and then to insert one
// before it. Among the moves that do so, it goes by branch_order.stet. Returns none once the repair
// is finished.
fn Repairer.next_step(
  self,
  from: Size,
  remaining: [Text],
  cells: [Cell],
  edit visited: Visited,
) -> Next? {
  proved require from < @states().size and cells.size == @states().size
  claim @is_next(from, remaining, cells, result)

  var tied = List<Size>()
  visited.clear(cells.size)
  @gather_tied(from, cells, edit visited, edit tied)
  first = tied.first_where(move => cells[move].answer() is :move(:kept_child))
    else tied.first_where(move => cells[move].answer() is :move(:new_child))
    else tied[0]
  :move(taken) = cells[first].answer() else {
    child = try remaining.first()
    return Next { step: :remove(child), state: from }
  }

  move =
    branch_order.written_move(@states(), tied, first, other => @can_stand_in(other, first, cells))
  :move(_, target) = @states()[move].way else panic("only a move takes a child")
  match taken {
    :kept_child => Next { step: :keep(remaining[0]), state: target }
    :new_child => Next { step: :insert(@insertion(first).name), state: target }
  }
}

// Whether one tied move keeps the child as the other does, or is tied for the element that the
// other inserts.
fn Repairer.can_stand_in(self, move: Size, other: Size, cells: [Cell]) -> Bool {
  if cells[move].answer() != cells[other].answer() { return false }
  if cells[move].answer() is :move(:kept_child) { return true }
  @insertion(move).work == @insertion(other).work
    and @states()[move].way is :move(plain, _)
    and plain.names.has(@insertion(other).name)
}

// Adds the moves, or the end, that begin the cheapest repairs from a state, in order.
fn Repairer.gather_tied(
  self,
  from: Size,
  cells: [Cell],
  edit visited: Visited,
  edit tied: List<Size>,
) {
  proved require from < @states().size and cells.size == @states().size
  claim (old tied).is_prefix_of(tied)
  claim every at in (old tied).size..tied.size { @is_tied(from, tied[at], cells) }
  decreases @automaton.graph.rank(from)

  if visited.has(from) { return }
  visited.add(from)
  if @states()[from].way is :fork(first, second) {
    :fork(branches) = cells[from].answer() else panic("a fork's answer is its branches")
    if branches is :first | :both { @gather_tied(first, cells, edit visited, edit tied) }
    if branches is :second | :both { @gather_tied(second, cells, edit visited, edit tied) }
  } else {
    tied.push(from)
  }
}
