// A pattern compiled to states, each of which stands for what the remaining children have to fit.
//
// In (a?, b?, c?, …), any later name may follow each one. Listing those for every state would take
// the square of the pattern, so states share their moves by way of forks, and there are no more
// than two states for each part of the pattern.
import fnv
import ./patterns { Names, Pattern }
import ./visited { Visited }

// A move takes one child. A fork takes none, and offers all that either of its states does.
pub type Way =
  | end
  | move(names: Frozen<Names>, target: Size, is_summary: Bool)
  | fork(first: Size, second: Size)

pub data State {
  way: Way,
  is_final: Bool,
  name_bits: u64,  // has the `name_bit` of each name that can come first, and perhaps others
}

pub const all_names = u64.max_value()

// Many names share each bit. That's enough to pass over most of a long pattern.
pub fn name_bit(name: Str) -> u64 { u64(1) << (fnv.hash_32(name) % 64) }

// Each state comes after those that it leads to, except for the first of a fork that loops back.
pub type Graph { pub readonly states: List<State>, pub readonly start: Size }

pub fn Graph.new(pattern: Pattern) -> Graph {
  var states: List<State> = [State { way: :end, is_final: true, name_bits: 0 }]
  moves = add_moves(edit states, pattern, 0)
  start = add_start(edit states, pattern, moves, 0)
  Graph { states, start }
}

// Adds the states for a pattern that's followed by the state `next`. Returns the one that offers
// the pattern's own first moves, in order, or none if it has no moves.
fn add_moves(edit states: List<State>, pattern: Pattern, next: Size) -> Size? {
  match pattern {
    :empty => none
    :one_of(names, is_summary) => add_move(edit states, names, next, is_summary)
    :sequence(first, second) => {
      in_second = add_moves(edit states, second, next)
      middle = add_start(edit states, second, in_second, next)
      in_first = add_moves(edit states, first, middle)
      if first.allows_no_children() { either(edit states, in_first, in_second) } else { in_first }
    }
    :choice(left, right) => {
      in_left = add_moves(edit states, left, next)
      in_right = add_moves(edit states, right, next)
      either(edit states, in_left, in_right)
    }
    :one_or_more(item) => {
      // The item's moves lead to this fork, so its way back to them is filled in afterward.
      again = states.size
      is_final = states[next].is_final
      states.push(State { way: :fork(next, next), is_final, name_bits: all_names })
      moves = add_moves(edit states, item, again)
      if moves is some(first) { states[again].way = :fork(first, next) }
      moves
    }
  }
}

// The state before a pattern that has these moves. It also offers what's next, if the pattern can
// be left out.
fn add_start(edit states: List<State>, pattern: Pattern, moves: Size?, next: Size) -> Size {
  first = moves else return next
  if pattern.allows_no_children() { add_fork(edit states, first, next) } else { first }
}

fn either(edit states: List<State>, first: Size?, second: Size?) -> Size? {
  if first is some(a) and second is some(b) {
    add_fork(edit states, a, b)
  } else {
    first else second
  }
}

fn add_fork(edit states: List<State>, first: Size, second: Size) -> Size {
  states.push(State {
    way: :fork(first, second),
    is_final: states[first].is_final or states[second].is_final,
    name_bits: states[first].name_bits | states[second].name_bits,
  })

  states.size - 1
}

fn add_move(
  edit states: List<State>,
  names: Frozen<Names>,
  target: Size,
  is_summary: Bool,
) -> Size {
  var name_bits: u64 = 0
  for name in names.value { name_bits |= name_bit(name) }
  states.push(State { way: :move(names, target, is_summary), is_final: false, name_bits })
  states.size - 1
}

// Room to look for moves in. It's worth keeping, so that no child needs memory of its own.
pub type Search { pub readonly moves: List<Size> = [], visited: Visited = Visited() }

pub fn Search.new() -> Search { Search {} }

// Leaves `search` with the moves that these states offer, in order and once each. It may leave out
// those that have no name whose bit is in `wanted`.
pub fn Graph.find_moves(self, active: [Size], wanted: u64, edit search: Search) {
  search.moves.clear()
  search.visited.clear(@states.size)
  for from in active { @gather(from, wanted, edit search) }
}

fn Graph.gather(self, from: Size, wanted: u64, edit search: Search) {
  if (@states[from].name_bits & wanted) == 0 or search.visited.has(from) { return }
  match @states[from].way {
    :end => {}
    :move(_, _, _) => search.moves.push(from)
    :fork(first, second) => {
      @gather(first, wanted, edit search)
      @gather(second, wanted, edit search)
    }
  }

  search.visited.add(from)
}
