// Finds which elements an editor can finish, and how much work each one takes.
//
// Declarations refer to each other in cycles, so this begins with what needs nothing, and goes on
// to the easiest thing that has become possible (Knuth's form of Dijkstra's algorithm). It looks at
// each part of each pattern once.
import ./dtd { Dtd }
import ./patterns { Pattern }

pub const max_work = 1_000_000  // More than this counts as this much.

pub type Work = Int where 0 <= it <= max_work

// Has just the elements that can be finished.
pub type WorkByElement = Map<Text, Work>

// An element can be finished if it's declared, and some children that can all be finished fit its
// declaration. Its work is 1, plus its required attributes, plus the least work of such children.
pub fn work_by_element(dtd: Dtd) -> WorkByElement {
  required = dtd.attributes_where(rule => rule.presence is :required)
  var search = Search {}
  for name, _ in dtd.elements {
    own_work = capped(1 + (required.get(name)?.size else 0))
    search.elements[name] = search.add_goal(1, [], own_work)
  }

  for name, model in dtd.elements {
    content = match model.content {
      :empty | :anything | :mixed(_) => search.add_pattern(:empty)
      :elements(pattern) => search.add_pattern(pattern)
    }

    search.goals[content].needed_by.push(search.elements[name])
  }

  search.run()
  var found = WorkByElement()
  for name, goal in search.elements {
    if search.goals[goal].missing == 0 { found[name] = search.goals[goal].work }
  }

  found
}

fn capped(work: Size) -> Work { min(work, max_work) }

// To finish an element, or to fill a part of a pattern. It's met once `missing` more of the goals
// that it needs are, and `work` includes those that have been met so far.
type Goal { missing: Size, work: Work, needed_by: List<Size> = [] }

type Search {
  goals: List<Goal> = [],
  elements: Map<Text, Size> = Map(),  // each declared element's goal
  met: Heap<(Work, Size)> = Heap(),   // goals that are met, and not yet passed on
}

// Adds a goal that needs `count` of these parts, and returns its number.
fn Search.add_goal(edit self, count: Size, parts: [Size], own_work: Work = 0) -> Size {
  goal = @goals.size
  @goals.push(Goal { missing: count, work: own_work })
  for part in parts { @goals[part].needed_by.push(goal) }
  if count == 0 { @met.push((own_work, goal), (a, b) => a < b) }
  goal
}

fn Search.add_pattern(edit self, pattern: Pattern) -> Size {
  match pattern {
    :empty => @add_goal(0, [])
    :one_of(plain) => @add_goal(1, plain.names.filter_map(name => @elements.get(name)))
    :sequence(first, second) => @add_goal(2, [@add_pattern(first), @add_pattern(second)])
    :choice(left, right) => @add_goal(1, [@add_pattern(left), @add_pattern(right)])
    :one_or_more(item) => @add_pattern(item)
  }
}

// No goal is less work than a part of it, so the first parts to reach a goal are its easiest.
fn Search.run(edit self) {
  while @met.pop((a, b) => a < b) is some((work, part)) {
    for number in replace(edit @goals[part].needed_by, []) {
      edit goal = @goals[number]
      if goal.missing == 0 { continue }
      goal.missing -= 1
      goal.work = capped(goal.work + work)
      if goal.missing == 0 { @met.push((goal.work, number), (a, b) => a < b) }
    }
  }
}
