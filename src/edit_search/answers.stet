// What the table says for one child and one state: how the cheapest repairs from there begin.

pub type Answer =
  | move(Taken)
  | fork(Branches)
  | no_move  // They take no child here. That's always so at the pattern's end.

// The child that a move takes. If both are as cheap, it's the one that's there already.
pub type Taken = kept_child | new_child

// The states of a fork that they go by.
pub type Branches = first | second | both

// An answer in one byte, where an Answer takes two. The table has one for every child and state.
pub type Cell { code: Code }

type Code = kept_child | new_child | first | second | both | no_move

pub fn Cell.new(answer: Answer) -> Cell {
  claim result.answer() == answer

  code: Code = match answer {
    :move(:kept_child) => :kept_child
    :move(:new_child) => :new_child
    :fork(:first) => :first
    :fork(:second) => :second
    :fork(:both) => :both
    :no_move => :no_move
  }

  Cell { code }
}

pub fn Cell.answer(self) -> Answer {
  match @code {
    :kept_child => :move(:kept_child)
    :new_child => :move(:new_child)
    :first => :fork(:first)
    :second => :fork(:second)
    :both => :fork(:both)
    :no_move => :no_move
  }
}
