// Finds the fewest insertions and removals that make a sequence of children fit a pattern, and of
// equally short repairs, the one that's easiest to finish.
//
// edit_search/table.stet works out what's cheapest for each child and state. `shortest` then walks
// through that table from the first child, and edit_search/ties.stet chooses each step.
import ./automaton { Automaton }
import ./branch_order
import ./edit_search/answers { Answer, Cell }
import ./edit_steps { Score, Step, edit_count, inserts_only_finishable, original, repaired, score }
import ./finishing { Work, WorkByElement }
import ./graph { Graph, State, unfold_forks, unfold_state, unfold_way }
import ./patterns { Children, Names, fits }
import ./visited { Visited }

part edit_search/table, edit_search/ties, proofs/edit_search

// The position of the name that's best to insert. Of those that are tied, it's the first.
fn easiest(names: Names, work: WorkByElement) -> Size {
  claim result < names.size
  claim every name in names { price(work.get(names[result])) <= price(work.get(name)) }

  names.find_min_by(name => Cost {}.with_insertion(work.get(name))) else panic("there's a name")
}

// The easiest of a move's names, and that element's work.
data Insertion { name: Text, work: Work? }

// Repairs children for one pattern. It's worth keeping, since making one looks up every name.
pub type Repairer {
  pub readonly automaton: Frozen<Automaton>,
  pub readonly work: ProofOnly<WorkByElement>,
  insertions: List<Insertion?>,  // for each state that's a move
  keeps: Map<Text, List<Keep>>,  // by the name of the child
  loops: List<Size>,             // the forks that loop back
}
  claim are_insertions(@insertions, @automaton.graph.states, @work)
  claim are_keeps(@keeps, @automaton.graph, @automaton.graph.states.size)
  claim are_loops(@loops, @automaton.graph.states)

// A move that can take a child of some name.
data Keep { from: Size, target: Size }

pub fn Repairer.new(take automaton: Frozen<Automaton>, work: WorkByElement) -> Repairer {
  claim result.automaton == old automaton and identical(result.work, work)

  var insertions = List<Insertion?>(), keeps = Map<Text, List<Keep>>(), loops = List<Size>()
  for from, state in automaton.graph.states {
    invariant are_insertions(insertions, automaton.graph.states[..from], work)
    invariant are_keeps(keeps, automaton.graph, from)
    invariant are_loops(loops, automaton.graph.states[..from])

    insertions.push(none)
    match state.way {
      :end => {}
      :move(plain, target) => {
        names = plain.names
        best = names[easiest(names, work)]
        insertions[from] = Insertion { name: best, work: work.get(best) }
        for done, name in names {
          invariant are_keeps(keeps, automaton.graph, from)
          invariant every i in 0..done { has_keep(keeps, from, names[i]) }

          keeps.get_or_insert(name, []).push(Keep { from, target })
        }
      }
      :fork(first, _) => if first > from { loops.push(from) }
    }
  }

  Repairer { automaton, work: proof_only(work), insertions, keeps, loops }
}

pub fn Repairer.shortest(self, children: [Text]) -> List<Step> {
  claim original(result) == children
  claim fits(@automaton.pattern, repaired(result))

  // No other repair takes fewer edits, or takes as many and wins the tie.
  claim every other: List<Step> {
    if original(other) == children and fits(@automaton.pattern, repaired(other)) {
      score(result, @work) <= score(other, @work)
    }
  }

  // An editor isn't sent to a dead end that a repair as short would avoid.
  claim every other: List<Step> {
    if original(other) == children
        and fits(@automaton.pattern, repaired(other))
        and inserts_only_finishable(other, @work) {
      edit_count(result) < edit_count(other) or inserts_only_finishable(result, @work)
    }
  } by {
    fewest_unfinishable(result, other, @work)
  }

  claim terminates

  filled = @table_for(children)
  cells = filled.cells
  spec costs: List<List<Cost>> = filled.costs
  spec best = costs[0][@automaton.graph.start].score()
  var steps = List<Step>(), at: Size = 0, state = @automaton.graph.start, visited = Visited()
  loop {
    invariant at <= children.size and state < @states().size
    invariant original(steps) == children[..at]

    // Whatever fits this state completes the repair so far.
    invariant can_reach(@automaton, repaired(steps), state)
    invariant plus(score(steps, @work), costs[at][state].score()) <= plus(best, removals(at))
    decreases (children.size - at, costs[at][state].edits)

    found = @next_step(state, children[at..], cells[at], edit visited)
    proof step_pays(self, children, costs, cells, at, state, found)
    some(Next { step, state: target }) = take found else break
    if step is :keep(name) | :insert(name) {
      proof reach_further(@automaton, repaired(steps), state, name, target)
    }

    if step is not :insert(_) { at += 1 }
    steps.push(step)
    state = target
  }

  prove every other: List<Step> {
    if original(other) == children and fits(@automaton.pattern, repaired(other)) {
      best <= score(other, @work)
    }
  } by {
    no_cheaper(self, children, costs, cells, other, 0, @automaton.graph.start)
  }

  steps
}

fn Repairer.states(self) -> [State] { @automaton.graph.states }

fn Repairer.insertion(self, move: Size) -> read Insertion {
  @insertions[move] else panic("only a move inserts")
}
