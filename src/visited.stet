// The states that a search has been to. One of these serves many searches, since clearing it takes
// no time, however many states there are.

// A state is in the set if it was added in this round.
pub type Visited { rounds: List<Size> = [], round: Size = 1 }
  claim every added in @rounds { added <= @round }

pub fn Visited.new() -> Visited { Visited {} }

// Empties it, and makes room for the states below `size`.
pub fn Visited.clear(edit self, size: Size) {
  claim every state: Size { not @has(state) }

  if @rounds.size < size { @rounds.grow_to(size, 0) }
  @round += 1
}

pub fn Visited.has(self, state: Size) -> Bool { @rounds.get(state) == @round }

pub fn Visited.add(edit self, state: Size) { @rounds[state] = @round }

test "clearing it forgets every state" {
  var visited = Visited()
  visited.clear(2)
  visited.add(1)
  expect visited.has(1) and not visited.has(0)
  visited.clear(3)
  expect not visited.has(1) and not visited.has(2)
}
