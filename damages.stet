// The changes that can be made to one part of an output: what each is called, and what it does.

import codec
import json { Tree }
import ./places { Place }

pub type Kind = drop | duplicate | swap | blank | nudge | fill

// A change to one part. Dropping, repeating, moving or adding an item is a change to its list, and
// nudging a key is one to its Map.
pub type Change =
  | drop_field
  | drop_item(Size)
  | repeat_item(Size)
  | copy_over_next(Size)
  | swap_with_next(Size)
  | reverse_items
  | swap_fields(Text, Text)
  | blank(Tree)
  | nudge(Tree)
  | nudge_key(from: Text, to: Text)
  | fill(Tree)
  | add_item(Tree)
  | add_entry(key: Tree, value: Tree)
  | add_byte(u8)
  | add_letter(Text)  // To a list of Ascii, which is written as a text.

pub data Damage { place: Place, change: Change }

pub fn Damage.kind(self) -> Kind {
  match @change {
    :drop_field | :drop_item(_) => :drop
    :repeat_item(_) | :copy_over_next(_) => :duplicate
    :swap_with_next(_) | :reverse_items | :swap_fields(_, _) => :swap
    :blank(_) => :blank
    :nudge(_) | :nudge_key(_, _) => :nudge
    :fill(_) | :add_item(_) | :add_entry(_, _) | :add_byte(_) | :add_letter(_) => :fill
  }
}

Damage is Shown {
  fn text(self) -> Text {
    match @change {
      :drop_field => "drop {@place}"
      :drop_item(index) => "drop {@place}[{index}]"
      :repeat_item(index) => "duplicate {@place}[{index}]"
      :copy_over_next(index) => "duplicate {@place}[{index}] over {@place}[{index + 1}]"
      :swap_with_next(index) => "swap {@place}[{index}] and {@place}[{index + 1}]"
      :reverse_items => "reverse {@place}"
      :swap_fields(a, b) => "swap {@place.child(:field(a))} and {@place.child(:field(b))}"
      :blank(value) => "blank {@place} to {value.json()}"
      :nudge(value) => "nudge {@place} to {value.json()}"
      :nudge_key(from, to) => "nudge key {json.quote(from)} of {@place} to {json.quote(to)}"
      :fill(value) => "fill {@place} with {value.json()}"
      :add_item(item) => "add {item.json()} to {@place}"
      :add_entry(key, value) => "add {key.json()}: {value.json()} to {@place}"
      :add_byte(byte) => "add {byte} to {@place}"
      :add_letter(letter) => "add {json.quote(letter)} to {@place}"
    }
  }
}

// Returns a damaged copy of `whole`, which has to be the value that this damage was proposed for.
pub fn apply(damage: Damage, whole: Tree) -> Tree {
  var damaged = whole
  place = damage.place
  match damage.change {
    :drop_field => {
      [.., :field(name)] = place.steps else panic("only a field is dropped by its name")
      place.parent().change(edit damaged, (edit object) => { _ = object.remove(name) })
    }
    :drop_item(at) => change_list(edit damaged, place, (edit items) => { _ = items.remove(at) })
    :repeat_item(at) =>
      change_list(edit damaged, place, (edit items) => items.insert(at, items[at]))
    :copy_over_next(at) =>
      change_list(edit damaged, place, (edit items) => items[at + 1] = items[at])
    :swap_with_next(at) => change_list(edit damaged, place, (edit items) => items.swap(at, at + 1))
    :reverse_items => change_list(edit damaged, place, (edit items) => items.reverse())
    :swap_fields(a, b) =>
      place.change(edit damaged, (edit object) => swap_fields(edit object, a, b))
    :blank(value) | :nudge(value) | :fill(value) => place.put(edit damaged, value)
    :nudge_key(from, to) => place.change(edit damaged, (edit map) => rename(edit map, from, to))
    :add_item(item) => change_list(edit damaged, place, (edit items) => items.push(item))
    :add_entry(key, value) =>
      place.change(edit damaged, (edit map) => add_entry(edit map, key, value))
    :add_byte(byte) => change_text(edit damaged, place, (edit text) => {
      bytes = codec.from_base64(text) else panic("bytes are written in base64")
      text = codec.base64(bytes + [byte])
    })
    :add_letter(letter) => change_text(edit damaged, place, (edit text) => text.add(letter))
  }

  damaged
}

fn change_list(edit whole: Tree, place: Place, change: fn(edit List<Tree>)) {
  place.change(edit whole, (edit part) => {
    :list(items) = edit part else panic("only a list has items")
    change(edit items)
  })
}

fn change_text(edit whole: Tree, place: Place, change: fn(edit Text)) {
  place.change(edit whole, (edit part) => {
    :text(text) = edit part else panic("the part is written as a text")
    change(edit text)
  })
}

// A Map is written as an object or as a list of pairs.
fn add_entry(edit map: Tree, key: Tree, value: Tree) {
  if edit map is :list(pairs) { return pairs.push(:list([key, value])) }
  _ = map.put(key.as_text() else panic("an object's key is a text"), value)
}

// The entry keeps its position.
fn rename(edit map: Tree, from: Str, to: Str) {
  var entries = replace(edit map, json.from_members([]))
  :object(fields) = edit entries else panic("only an object has names")
  fields.edit_each((name, edit value) => {
    _ = map.put(if name == from { to } else { name }, replace(edit value, :null))
  })
}

fn swap_fields(edit object: Tree, a: Str, b: Str) {
  first: Tree = object.get(a) else panic("the object has both fields")
  second: Tree = object.get(b) else panic("the object has both fields")
  _ = object.put(a, second)
  _ = object.put(b, first)
}
