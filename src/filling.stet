// Writes an inserted element, with the children of least work and the ID that it needs.
import ./dtd { Dtd }
import ./encoding { Encoding }
import ./finishing { Work }
import ./new_ids { NewIds }

pub data Filling { work: Work, id_attributes: List<Text>, children: List<Text> }

// Has just the elements that can be finished.
pub type Fillings = Map<Text, Filling>

pub fn by_element(dtd: Dtd) -> Fillings {
  work = finishing.work_by_element(dtd)
  ids = dtd.attributes_where(rule => rule.kind is :id and rule.presence is :required)
  var fillings = Fillings()
  for name, amount in work {
    fillings[name] = Filling {
      work: amount,
      id_attributes: ids.get(name) else [],
      children: finishing.easiest_children(dtd.elements[name], work),
    }
  }

  fillings
}

// The elements that would have a name in them, at any depth, that the encoding can't write. Some
// are far too large to fill in, so this goes from each such name up to whatever holds it.
pub fn unwritable(fillings: Fillings, encoding: Encoding) -> Set<Text> {
  var holders = Map<Str, List<Str>>(), pending = List<Str>()
  for name, filling in fillings {
    for child in filling.children { holders.get_or_insert(child, []).push(name) }
    if not encoding.can_write(name) or not filling.id_attributes.all(id => encoding.can_write(id)) {
      pending.push(name)
    }
  }

  var found = Set<Text>()
  while pending.pop() is some(name) {
    if found.add(name) and holders.get(name) is some(more) { pending.extend(more) }
  }

  found
}

type Tag = start(Str) | end(Str)

// This keeps its own stack, since a chain of declarations may be of any length.
pub fn markup(element: Str, fillings: Fillings, edit ids: NewIds) -> Text {
  // Below the limit, a child is always less work than its parent, so this ends.
  require fillings[element].work < finishing.max_work

  var text = "", pending: List<Tag> = [:start(element)]
  while pending.pop() is some(tag) {
    match tag {
      :end(name) => text.add("</{name}>")
      :start(name) => {
        filling = fillings[name]
        text.add("<{name}")
        for attribute in filling.id_attributes {
          text.add(" {attribute}=\"{ids.next(name).value}\"")
        }

        if filling.children.is_empty() {
          text.add("/>")
        } else {
          text.add(">")
          pending.push(:end(name))
          for _, child in reverse filling.children { pending.push(:start(child)) }
        }
      }
    }
  }

  text
}
