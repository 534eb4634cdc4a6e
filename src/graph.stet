// A pattern compiled to states, each of which stands for what the remaining children have to fit.
//
// In (a?, b?, c?, …), any later name may follow each one. Listing those for every state would take
// the square of the pattern, so states share their moves by way of forks, and there are no more
// than two states for each part of the pattern.
import fnv
import ./branch_order { PlainNames }
import ./patterns { Children, Pattern, are_equivalent, fits }
import ./visited { Visited }

part proofs/graph

// A move takes one child. A fork takes none, and offers all that either of its states does.
pub type Way = end | move(Frozen<PlainNames>, target: Size) | fork(first: Size, second: Size)

pub data State {
  way: Way,
  is_final: Bool,
  name_bits: u64,  // has the `name_bit` of each name that can come first, and perhaps others
  pattern: ProofOnly<Pattern>,
  may_loop: ProofOnly<Bool>,  // it's a fork that loops back, or leads to one by forks alone
}

pub const all_names = u64.max_value()

// Many names share each bit. That's enough to pass over most of a long pattern.
pub fn name_bit(name: Str) -> u64 {
  claim result != 0

  u64(1) << (fnv.hash_32(name) % 64)
}

// The state's way does just what its pattern says. Each state comes after those that it leads to,
// except for the first of a fork that loops back.
pub spec fn is_sound(states: [State], at: Int) -> Bool {
  0 <= at < states.size
    and states[at].is_final == fits(states[at].pattern, [])
    and match states[at].way {
      :end => states[at].pattern is :empty
      :move(plain, target) => target < at
        and is_move(states[at].pattern, plain.names, states[target].pattern)
        and has_bit_of_each(states[at].name_bits, plain.names)
      :fork(first, second) => first < states.size
        and second < at
        and is_either(states[at].pattern, states[first].pattern, states[second].pattern)
        and is_branch(states, at, first)
        and is_branch(states, at, second)
    }
}

pub type Graph { pub readonly states: List<State>, pub readonly start: Size }
  claim @start < @states.size and every at in 0..@states.size { is_sound(@states, at) }

pub fn Graph.new(pattern: Pattern) -> Graph {
  claim are_equivalent(result.states[result.start].pattern, pattern)

  var states: List<State> = [
    State {
      way: :end,
      is_final: true,
      name_bits: 0,
      pattern: proof_only(Pattern.empty),
      may_loop: proof_only(false),
    },
  ]
  moves = add_moves(edit states, pattern, 0)
  start = add_start(edit states, pattern, moves, 0)
  proof joined_to_nothing(states[start].pattern, pattern)
  Graph { states, start }
}

// Adds the states for a pattern that's followed by the state `next`. Returns the one that offers
// the pattern's own first moves, in order, or none if it has no moves.
fn add_moves(edit states: List<State>, pattern: Pattern, next: Size) -> Size? {
  proved require is_labeled(states, next)
  claim is_extension(states, old states) and is_moves(states, result)
  claim if result is some(moves) { moves >= (old states).size }
  claim are_moves_of(pattern_of(states, result), pattern, states[next].pattern)

  spec after: Pattern = states[next].pattern
  match pattern {
    :empty => none
    :one_of(plain) => {
      move = add_move(edit states, plain, next)
      proof moves_of_names(states[move].pattern, pattern, after)
      move
    }
    :sequence(first, second) => {
      in_second = add_moves(edit states, second, next)
      middle = add_start(edit states, second, in_second, next)
      in_first = add_moves(edit states, first, middle)
      moves = if first.allows_no_children() {
        either(edit states, in_first, in_second)
      } else {
        in_first
      }

      proof moves_of_sequence(
        pattern_of(states, moves),
        pattern,
        after,
        pattern_of(states, in_first),
        states[middle].pattern,
        pattern_of(states, in_second),
      )
      moves
    }
    :choice(left, right) => {
      in_left = add_moves(edit states, left, next)
      in_right = add_moves(edit states, right, next)
      moves = either(edit states, in_left, in_right)
      proof moves_of_choice(
        pattern_of(states, moves),
        pattern,
        after,
        pattern_of(states, in_left),
        pattern_of(states, in_right),
      )
      moves
    }
    :one_or_more(item) => {
      // The item's moves lead to this fork, so its way back to them is filled in afterward.
      again = states.size
      states.push(State {
        way: :fork(next, next),
        is_final: states[next].is_final,
        name_bits: all_names,
        pattern: proof_only(again_or(pattern, after)),
        may_loop: proof_only(true),
      })

      moves = add_moves(edit states, item, again)
      proof moves_of_repeat(pattern_of(states, moves), pattern, after)
      if moves is some(first) { states[again].way = :fork(first, next) }
      moves
    }
  }
}

// The state before a pattern that has these moves. It also offers what's next, if the pattern can
// be left out.
fn add_start(edit states: List<State>, pattern: Pattern, moves: Size?, next: Size) -> Size {
  proved require is_labeled(states, next) and is_moves(states, moves)
  proved require are_moves_of(pattern_of(states, moves), pattern, states[next].pattern)
  claim is_extension(states, old states) and is_labeled(states, result)
  claim is_joined(states[result].pattern, pattern, states[next].pattern)

  start = match moves {
    none => next
    some(first) => if pattern.allows_no_children() {
      add_fork(edit states, first, next)
    } else {
      first
    }
  }

  proof start_of(states[start].pattern, pattern, states[next].pattern, pattern_of(states, moves))
  start
}

fn either(edit states: List<State>, first: Size?, second: Size?) -> Size? {
  proved require is_moves(states, first) and is_moves(states, second)
  claim is_extension(states, old states) and is_moves(states, result)
  claim result == first or result == second or result == (old states).size
  claim is_either(pattern_of(states, result), pattern_of(states, first), pattern_of(states, second))

  if first is some(a) and second is some(b) {
    add_fork(edit states, a, b)
  } else {
    first else second
  }
}

fn add_fork(edit states: List<State>, first: Size, second: Size) -> Size {
  proved require is_labeled(states, first) and is_labeled(states, second)
  claim is_extension(states, old states) and result == (old states).size and result < states.size
  claim is_either(states[result].pattern, states[first].pattern, states[second].pattern)
  claim states[result].may_loop == (states[first].may_loop or states[second].may_loop)

  states.push(State {
    way: :fork(first, second),
    is_final: states[first].is_final or states[second].is_final,
    name_bits: states[first].name_bits | states[second].name_bits,
    pattern: proof_only(one_or_other(states[first].pattern, states[second].pattern)),
    may_loop: proof_only(states[first].may_loop or states[second].may_loop),
  })

  states.size - 1
}

fn add_move(edit states: List<State>, plain: Frozen<PlainNames>, target: Size) -> Size {
  proved require target < states.size
  claim is_extension(states, old states) and result == (old states).size and result < states.size
  claim is_move(states[result].pattern, plain.names, states[target].pattern)
  claim not states[result].may_loop

  states.push(State {
    way: :move(plain, target),
    is_final: false,
    name_bits: bits_of(plain.names),
    pattern: proof_only(one_then(plain, states[target].pattern)),
    may_loop: proof_only(false),
  })

  states.size - 1
}

fn bits_of(names: [Text]) -> u64 {
  claim has_bit_of_each(result, names)

  var bits: u64 = 0
  for name in names { bits |= name_bit(name) }

  bits
}

// Forks lead to states of lower rank, so they never go round in a circle.
pub spec fn Graph.rank(self, at: Int) -> Int {
  if 0 <= at < @states.size and @states[at].may_loop { @states.size + at } else { max(at, 0) }
}

// Forks alone lead from one state to the other, which is a move or the end.
pub spec fn Graph.offers(self, from: Int, to: Int) -> Bool {
  decreases @rank(from)
  claim if result {
    0 <= to < @states.size and @states[to].way is not :fork(_, _)
  }

  if not 0 <= from < @states.size { return false }
  if @states[from].way is :fork(first, second) {
    @offers(first, to) or @offers(second, to)
  } else {
    from == to
  }
}

pub spec fn Graph.takes(self, move: Int, name: Text, target: Int) -> Bool {
  0 <= move < @states.size
    and @states[move].way is :move(plain, to)
    and plain.names.has(name)
    and to == target
}

pub spec fn Graph.leads_to(self, from: Int, name: Text, target: Int) -> Bool {
  any move in 0..@states.size { @offers(from, move) and @takes(move, name, target) }
}

// Room to look for moves in. It's worth keeping, so that no child needs memory of its own.
pub type Search { pub readonly moves: List<Size> = [], visited: Visited = Visited() }

pub fn Search.new() -> Search { Search {} }

// The moves have each that the state offers, if it has a name whose bit is wanted.
pub spec fn Graph.has_moves_of(self, from: Int, wanted: u64, moves: [Size]) -> Bool {
  every move in 0..@states.size {
    if @offers(from, move) and @states[move].way is :move(_, _) {
      (@states[move].name_bits & wanted) == 0 or moves.has(move)
    }
  }
}

// Leaves `search` with the moves that these states offer, in order and once each. It may leave out
// those that have no name whose bit is in `wanted`.
pub fn Graph.find_moves(self, active: [Size], wanted: u64, edit search: Search) {
  proved require every from in active { from < @states.size }
  claim every from in active { @has_moves_of(from, wanted, search.moves) }
  claim every move in search.moves {
    any from in active { @offers(from, move) }
  }

  search.moves.clear()
  search.visited.clear(@states.size)
  for from in active { @gather(from, wanted, edit search) }
}

spec fn Graph.is_gathered(self, wanted: u64, search: Search) -> Bool {
  every from in 0..@states.size {
    if search.visited.has(from) { @has_moves_of(from, wanted, search.moves) }
  }
}

fn Graph.gather(self, from: Size, wanted: u64, edit search: Search) {
  proved require from < @states.size and @is_gathered(wanted, search)
  claim @is_gathered(wanted, search) and @has_moves_of(from, wanted, search.moves)
  claim (old search.moves).is_prefix_of(search.moves)
  claim every at in (old search.moves).size..search.moves.size { @offers(from, search.moves[at]) }

  proof none_wanted(self, from, wanted)
  if (@states[from].name_bits & wanted) == 0 or search.visited.has(from) { return }
  match @states[from].way {
    :end => {}
    :move(_, _) => search.moves.push(from)
    :fork(first, second) => {
      @gather(first, wanted, edit search)
      @gather(second, wanted, edit search)
    }
  }

  search.visited.add(from)
}
