// Finds which elements an editor can finish, how much work each one takes, and with which children.
//
// Declarations refer to each other in cycles, so this begins with what needs nothing, and goes on
// to the easiest thing that has become possible (Knuth's form of Dijkstra's algorithm). It looks at
// each part of each pattern once.
import ./content_model { ContentModel }
import ./dtd { Dtd }
import ./patterns { Pattern }

pub const max_work = 1_000_000  // More than this counts as this much.

pub type Work = Int where 0 <= it <= max_work

// Has just the elements that can be finished.
pub type WorkByElement = Map<Text, Work>

// An element can be finished if it's declared, and some children that can all be finished fit its
// declaration. Its work is 1, plus its required attributes, plus the least work of such children.
pub fn work_by_element(dtd: Dtd) -> WorkByElement {
  required = dtd.attributes_where(rule => rule.presence is :required)
  var search = Search {}
  for name, _ in dtd.elements {
    own_work = capped(1 + (required.get(name)?.size else 0))
    search.elements[name] = search.add_goal(1, [], own_work)
  }

  for name, model in dtd.elements {
    content = search.add_pattern(to_fill(model))
    search.goals[content].needed_by.push(search.elements[name])
  }

  search.run()
  var found = WorkByElement()
  for name, goal in search.elements {
    if search.goals[goal].missing == 0 { found[name] = search.goals[goal].work }
  }

  found
}

// Only a pattern of elements can need any children.
fn to_fill(model: ContentModel) -> Pattern {
  if model.content is :elements(pattern) { pattern } else { :empty }
}

fn capped(work: Size) -> Work { min(work, max_work) }

// To finish an element, or to fill a part of a pattern. It's met once `missing` more of the goals
// that it needs are, and `work` includes those that have been met so far.
type Goal { missing: Size, work: Work, needed_by: List<Size> = [] }

type Search {
  goals: List<Goal> = [],
  elements: Map<Text, Size> = Map(),  // each declared element's goal
  met: Heap<(Work, Size)> = Heap(),   // goals that are met, and not yet passed on
}

// Adds a goal that needs `count` of these parts, and returns its number.
fn Search.add_goal(edit self, count: Size, parts: [Size], own_work: Work = 0) -> Size {
  goal = @goals.size
  @goals.push(Goal { missing: count, work: own_work })
  for part in parts { @goals[part].needed_by.push(goal) }
  if count == 0 { @met.push((own_work, goal), (a, b) => a < b) }
  goal
}

fn Search.add_pattern(edit self, pattern: Pattern) -> Size {
  match pattern {
    :empty => @add_goal(0, [])
    :one_of(plain) => @add_goal(1, plain.names.filter_map(name => @elements.get(name)))
    :sequence(first, second) => @add_goal(2, [@add_pattern(first), @add_pattern(second)])
    :choice(left, right) => @add_goal(1, [@add_pattern(left), @add_pattern(right)])
    :one_or_more(item) => @add_pattern(item)
  }
}

// No goal is less work than a part of it, so the first parts to reach a goal are its easiest.
fn Search.run(edit self) {
  while @met.pop((a, b) => a < b) is some((work, part)) {
    for number in replace(edit @goals[part].needed_by, []) {
      edit goal = @goals[number]
      if goal.missing == 0 { continue }
      goal.missing -= 1
      goal.work = capped(goal.work + work)
      if goal.missing == 0 { @met.push((goal.work, number), (a, b) => a < b) }
    }
  }
}

// The children that give an element its work. The search can't say which they are: it meets tied
// branches in any order, and takes all those over `max_work` as tied.
pub fn easiest_children(model: ContentModel, work: WorkByElement) -> List<Text> {
  found = easiest(to_fill(model), work) else panic("the element can be finished")
  take found.names
}

data Children { work: Size = 0, names: List<Text> = [] }

// Returns none if every way needs an element that can't be finished. A tie goes to the first branch
// as written.
fn easiest(pattern: Pattern, work: WorkByElement) -> Children? {
  match pattern {
    :empty => Children {}
    :one_of(plain) => {
      name = try plain.as_written().min_by(each => work.get(each) else max_work + 1)
      Children { work: try work.get(name), names: [name] }
    }
    :sequence(first, second) => {
      var all = try easiest(first, work)
      more = try easiest(second, work)
      all.work += more.work
      all.names.append(take more.names)
      all
    }
    :choice(left, right) => {
      other = easiest(right, work)
      found = easiest(left, work) else return other
      if other is some(later) and later.work < found.work { other } else { found }
    }
    :one_or_more(item) => easiest(item, work)
  }
}
