// Reads the next step from the table, and settles the ties that the costs leave.
part of edit_search

// What to do next, and the state that it leads to. With no child left to remove, the repair is
// over.
type Choice = keep(target: Size) | insert(name: Text, target: Size) | remove

// Settles a tie between the cheapest repairs from a state. The first move that inserts an element
// decides which one, and the first branch as written that keeps or inserts it decides what follows.
fn Repairer.choose(self, from: Size, actions: [Action], edit visited: Visited) -> Choice {
  proved require from < @states().size and actions.size == @states().size
  claim any move in 0..actions.size {
    @is_tied(from, move, actions) and @is_choice_of(move, actions[move], result)
  }

  var tied = List<Size>()
  visited.clear(actions.size)
  @gather_tied(from, actions, edit visited, edit tied)
  first = tied.first_where(move => actions[move] is :keep)
    else tied.first_where(move => actions[move] is :insert)
    else tied[0]
  if actions[first] is not :keep | :insert { return :remove }

  // A summary gives way to a branch.
  move = if @is_summary(first) {
    tied.first_where(other => not @is_summary(other) and @can_stand_in(other, first, actions))
      else panic("each of a summary's names is in a branch")
  } else {
    first
  }

  :move(_, target, _) = @states()[move].way else panic("only a move takes a child")
  if actions[first] is :keep { :keep(target) } else { :insert(@insertion(first).name, target) }
}

fn Repairer.is_summary(self, move: Size) -> Bool { @states()[move].way is :move(_, _, true) }

// Whether one tied move keeps the child as the other does, or is tied for the element that the
// other inserts.
fn Repairer.can_stand_in(self, move: Size, other: Size, actions: [Action]) -> Bool {
  if actions[move] != actions[other] { return false }
  if actions[move] is :keep { return true }
  @insertion(move).work == @insertion(other).work
    and @states()[move].way is :move(names, _, _)
    and names.has(@insertion(other).name)
}

// Adds the moves, or the end, that begin the cheapest repairs from a state, in order.
fn Repairer.gather_tied(
  self,
  from: Size,
  actions: [Action],
  edit visited: Visited,
  edit tied: List<Size>,
) {
  proved require from < @states().size and actions.size == @states().size
  claim (old tied).is_prefix_of(tied)
  claim every at in (old tied).size..tied.size { @is_tied(from, tied[at], actions) }
  decreases @automaton.graph.rank(from)

  if visited.has(from) { return }
  visited.add(from)
  if @states()[from].way is :fork(first, second) {
    if actions[from] is :first | :both { @gather_tied(first, actions, edit visited, edit tied) }
    if actions[from] is :second | :both { @gather_tied(second, actions, edit visited, edit tied) }
  } else {
    tied.push(from)
  }
}
