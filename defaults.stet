// Writes in the fields that a type's JSON leaves out, which are its nones and, if it says
// `omits_defaults`, its defaults. So the rest of the package sees what it would if the type wrote
// them all. The type's layout says what they hold. It stops at a type that writes its JSON by hand,
// so nothing inside one is restored.

import format { Layout, Member, Record, Variant, Written }
import json { Json, Tree }
import ./shapes { beneath, contents_of, layout_of }

const members_of<T: Json>: List<Member> = layout_of<T>.types.flat_map(each => {
  if each.laid is :record(record) { record.members } else { List<Member>() }
})

const omits_defaults<T: Json>: Bool = members_of<T>.any(member => member.omits_default)
const omits_nones<T: Json>: Bool = members_of<T>.any(member => member.presence.leaves_out_none())

const refuses_nulls<T: Json>: Bool =
  members_of<T>.any(member => member.presence is :omits_none_refuses_null)

// What a tree is wanted for. Each has one of the functions below.
type Purpose = judging | listing | reading

// `written` is the JSON of a T. Returns none if it would be nested too deeply for JSON's reader.
// The none of a `T??` or a `Tree?` stays out, since null is another of its values.
pub fn restored<T: Json>(take written: Tree) -> Tree? {
  if not omits_defaults<T> and not omits_nones<T> { return written }
  tree = try rewritten<T>(written, :judging)

  // An empty list that's written in may lie one level too deep.
  if omits_defaults<T> { json.try_decode<Tree>(tree.json()) } else { tree }
}

// Writes in the nones that `restored` leaves out, so that every part of a T can be listed.
pub fn outline<T: Json>(tree: Tree) -> Tree? { rewritten<T>(tree, :listing) }

// Returns the JSON to read a T from. A type that says `null_is_none = false` would refuse the nulls
// that stand for its nones, so they're left out again. `tree` may be damaged in any way.
pub fn source<T: Json>(tree: Tree) -> Text? {
  if refuses_nulls<T> { rewritten<T>(tree, :reading)?.json() } else { tree.json() }
}

fn rewritten<T: Json>(take original: Tree, purpose: Purpose) -> Tree? {
  var tree = original
  restore(layout_of<T>, layout_of<T>.root, purpose, edit tree) catch TooDeep {} { return none }
  tree
}

// This leaves a tree alone if it isn't the sort of value that `written` describes, as a none isn't.
fn restore(layout: Layout, written: Written, purpose: Purpose, edit tree: Tree) {
  // No tree that can be read reaches this. Each of its 100 levels takes one call, or two for an
  // untagged case.
  max_depth format.all_levels

  match beneath(layout, written) {
    :list(item, _) | :slice(item, _) | :array(item, _, _) | :set(item) => {
      :list(items) = edit tree else return
      for edit each in items { restore(layout, item, purpose, edit each) }
    }
    :map(key, value, _, :pairs) => {
      :list(pairs) = edit tree else return
      for edit pair in pairs { restore_tuple(layout, [key, value], purpose, edit pair) }
    }
    :map(_, value, _, :object) => {
      :object(fields) = edit tree else return
      fields.edit_each((_, edit each) => restore(layout, value, purpose, edit each))
    }
    :tuple(parts) => restore_tuple(layout, parts, purpose, edit tree)
    :named(at) => match layout.types[at].laid {
      :variant(variant) if variant.tag is none => restore_case(layout, variant, purpose, edit tree)
      :record(record) if purpose is not :reading and is_complete(record, tree) =>
        restore_members(layout, record, purpose, edit tree)
      :variant(_) | :record(_) => restore_object(layout, written, purpose, edit tree)
      else => {}
    }
    else => {}
  }
}

fn restore_tuple(layout: Layout, parts: [Written], purpose: Purpose, edit tree: Tree) {
  :list(items) = edit tree else return
  if items.size != parts.size { return }
  for at, part in parts { restore(layout, part, purpose, edit items[at]) }
}

// No two untagged cases are the same sort of value, so at most one of them does anything.
fn restore_case(layout: Layout, variant: Variant, purpose: Purpose, edit tree: Tree) {
  for case in variant.cases {
    [first, ..] = case.values else continue
    if variant.is_untagged {
      restore(layout, first, purpose, edit tree)
    } else if case.values.size == 1 {
      _ = tree.edit_at([case.name], (edit held) => restore(layout, first, purpose, edit held))
    } else {
      _ = tree.edit_at(
        [case.name],
        (edit held) => restore_tuple(layout, case.values, purpose, edit held),
      )
    }
  }
}

// An object that has just its record's members needn't be rebuilt, which takes far longer.
fn is_complete(record: Record, tree: Tree) -> Bool {
  :object(fields) = tree else return false
  if fields.names.size != record.members.size { return false }
  for at, member in record.members {
    if member.role is not :value or member.name != fields.names[at] { return false }
  }

  true
}

fn restore_members(layout: Layout, record: Record, purpose: Purpose, edit tree: Tree) {
  :object(fields) = edit tree else panic("it's complete")
  var at = 0
  fields.edit_each((_, edit value) => {
    restore(layout, record.members[at].value, purpose, edit value)
    at += 1
  })
}

// Each field goes where it would have been written, since parts are listed and swapped in order.
fn restore_object(layout: Layout, written: Written, purpose: Purpose, edit tree: Tree) {
  :object(fields) = tree else return
  contents = contents_of(layout, written, tree)

  // The leading fields keep their positions, and get their values back in the last loop.
  var start = json.from_members([])
  for name in fields.names {
    if not contents.leading.has(name) { break }
    _ = start.put(name, :null)
  }

  var rest = replace(edit tree, start)
  for (_, member) in contents.members {
    var value = rest.remove(member.name) else left_out(layout, member, purpose) else continue
    is_refused = value is :null and member.presence is :omits_none_refuses_null
    if is_refused and purpose is :reading { continue }
    restore(layout, member.value, purpose, edit value)
    _ = tree.put(member.name, value)
  }

  :object(others) = edit rest else panic("it's still an object")
  others.edit_each((name, edit value) => {
    if contents.entries() is some(entry) { restore(layout, entry, purpose, edit value) }
    _ = tree.put(name, replace(edit value, :null))
  })
}

// Returns what a member holds if it's missing, or none if it should stay missing.
fn left_out(layout: Layout, member: Member, purpose: Purpose) -> Tree? {
  if purpose is :reading { return none }
  if member.presence is :omits_none_keeps_null and purpose is :judging { return none }
  if member.presence.leaves_out_none() { return Tree.null }
  if not member.omits_default { return none }
  if member.default is some(single) { return shapes.scalar_tree(layout, single, member.value) }

  // Any other default is only left out if it's empty.
  match beneath(layout, member.value) {
    :list(_, _) | :slice(_, _) | :set(_) | :map(_, _, _, :pairs) => Tree.list([])
    :map(_, _, _, :object) => json.from_members([])
    :bytes | :byte_borrow | :ascii => Tree.text("")
    else => none
  }
}
