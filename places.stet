// Names the parts of a structured value, as in $.lines[0].price.

import json { Tree }

pub type Step = field(Text) | item(Size)

// One part of an output. With no steps, it's the whole output.
pub data Place { steps: List<Step> = [] }

Place is Shown {
  fn text(self) -> Text { "$" + @steps.map(step_text).join("") }
}

// A field whose name has any other character is written in quotes, as in $["unit price"].
pub const name_characters = ascii_set_where(c => c is 'a'..='z' | 'A'..='Z' | '0'..='9' | '_')

pub fn step_text(step: Step) -> Text {
  match step {
    :item(index) => "[{index}]"
    :field(name) if not name.is_empty() and name.skip(0, name_characters) == name.size => ".{name}"
    :field(name) => "[{json.quote(name)}]"
  }
}

pub fn Place.child(self, step: Step) -> Place { Place { steps: @steps + [step] } }

pub fn Place.parent(self) -> Place {
  require not @steps.is_empty()

  Place { steps: @steps[..@steps.size - 1] }
}

// What `find` and `child_of` mean. Nothing is inside a part that's missing.
pub spec fn part_at(part: Tree?, steps: [Step]) -> Tree? {
  if steps.is_empty() or part is none {
    part
  } else {
    part_at(child_at(part, steps[0]), steps[1..])
  }
}

pub spec fn child_at(part: Tree?, step: Step) -> Tree? { child_of(try part, step) }

// Returns the part of `whole` that's at this place, or none if it has no such part.
pub fn Place.find(self, whole: Tree) -> read Tree? {
  claim identical(result, part_at(whole, @steps))

  follow(whole, @steps)
}

// allow(may-not-terminate): each call takes one step, and an output is only as deep as JSON's reader allows.
fn follow(tree: Tree, steps: [Step]) -> read Tree? {
  claim identical(result, part_at(tree, steps))

  [step, ..] = steps else return tree
  follow(try child_of(tree, step), steps[1..])
}

pub fn child_of(tree: Tree, step: Step) -> read Tree? {
  match step {
    :field(name) => tree.get(name)
    :item(index) => if tree is :list(items) { items.get(index) } else { none }
  }
}

// Changes the part of `whole` that's at this place, which has to exist.
pub fn Place.change(self, edit whole: Tree, change: fn(edit Tree)) {
  change_at(edit whole, @steps, change)
}

// Replaces the part of `whole` that's at this place. If it's a field, it may be missing.
pub fn Place.put(self, edit whole: Tree, value: Tree) {
  [.., :field(name)] = @steps else return @change(edit whole, (edit part) => part = value)
  @parent().change(edit whole, (edit object) => { _ = object.put(name, value) })
}

// allow(deep-input): each call takes one step, as in `follow`.
fn change_at(edit tree: Tree, steps: [Step], change: fn(edit Tree)) {
  decreases steps.size

  [step, ..] = steps else return change(edit tree)
  match step {
    :field(name) => {
      _ = tree.edit_at([name], (edit value) => change_at(edit value, steps[1..], change))
        else panic("the place has no such field")
    }
    :item(index) => {
      :list(items) = edit tree else panic("the place has no such list")
      change_at(edit items[index], steps[1..], change)
    }
  }
}

// Lists every part of `whole` in the order that it's written, with each before those inside it.
pub fn all_in(whole: Tree) -> List<Place> {
  var found = List<Place>()
  collect(whole, Place {}, edit found)
  found
}

fn collect(tree: Tree, place: Place, edit found: List<Place>) {
  found.push(place)
  match tree {
    :list(items) => for index, item in items {
      collect(item, place.child(:item(index)), edit found)
    }
    :object(fields) => for index, name in fields.names {
      collect(fields.values[index], place.child(:field(name)), edit found)
    }
    :null | :bool(_) | :number(_) | :text(_) => {}
  }
}
