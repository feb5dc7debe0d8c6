// Writes in the fields that a type's JSON leaves out because it says `omits_defaults`, so that the
// rest of the package sees what it would if the type didn't. The type's layout says what they hold.
// It stops at a type that writes its JSON by hand, so nothing inside one is restored.

import format { Layout, Member, Variant, Written }
import json { Json, Tree }
import ./shapes { beneath, contents_of, layout_of }

const omits_any<T: Json>: Bool = layout_of<T>.types.any(
  each => each.laid is :record(record) and record.members.any(member => member.omits_default)
)

// `written` is the JSON of a T. Returns none if it would be nested too deeply for JSON's reader.
pub fn restored<T: Json>(take written: Tree) -> Tree? {
  if not omits_any<T> { return written }
  var tree = written
  restore(layout_of<T>, layout_of<T>.root, edit tree) catch TooDeep {} { return none }

  // An empty list that's written in may lie one level too deep.
  json.try_decode<Tree>(tree.json())
}

// This leaves a tree alone if it isn't the sort of value that `written` describes, as a none isn't.
fn restore(layout: Layout, written: Written, edit tree: Tree) {
  // No tree reaches this. Each of its 100 levels takes one call, or two for an untagged case.
  max_depth format.all_levels

  match beneath(layout, written) {
    :list(item, _) | :slice(item, _) | :array(item, _, _) | :set(item) => {
      :list(items) = edit tree else return
      for edit each in items { restore(layout, item, edit each) }
    }
    :map(key, value, _, :pairs) => {
      :list(pairs) = edit tree else return
      for edit pair in pairs { restore_tuple(layout, [key, value], edit pair) }
    }
    :map(_, value, _, :object) => {
      :object(fields) = edit tree else return
      fields.edit_each((_, edit each) => restore(layout, value, edit each))
    }
    :tuple(parts) => restore_tuple(layout, parts, edit tree)
    :named(at) => match layout.types[at].laid {
      :variant(variant) if variant.tag is none => restore_case(layout, variant, edit tree)
      :variant(_) | :record(_) => restore_object(layout, written, edit tree)
      else => {}
    }
    else => {}
  }
}

fn restore_tuple(layout: Layout, parts: [Written], edit tree: Tree) {
  :list(items) = edit tree else return
  for at, part in parts { restore(layout, part, edit items[at]) }
}

// No two untagged cases are the same sort of value, so at most one of them does anything.
fn restore_case(layout: Layout, variant: Variant, edit tree: Tree) {
  for case in variant.cases {
    [first, ..] = case.values else continue
    if variant.is_untagged {
      restore(layout, first, edit tree)
    } else if case.values.size == 1 {
      _ = tree.edit_at([case.name], (edit held) => restore(layout, first, edit held))
    } else {
      _ = tree.edit_at([case.name], (edit held) => restore_tuple(layout, case.values, edit held))
    }
  }
}

// Each field goes where it would have been written, since parts are listed and swapped in order.
fn restore_object(layout: Layout, written: Written, edit tree: Tree) {
  :object(fields) = tree else return
  contents = contents_of(layout, written, tree)

  // The leading fields keep their positions, and get their values back in the last loop.
  var start = json.from_members([])
  for name in fields.names {
    if not contents.leading.has(name) { break }
    _ = start.put(name, :null)
  }

  var rest = replace(edit tree, start)
  for (_, member) in contents.members {
    var value = rest.remove(member.name) else left_out(layout, member) else continue
    restore(layout, member.value, edit value)
    _ = tree.put(member.name, value)
  }

  :object(others) = edit rest else panic("it's still an object")
  others.edit_each((name, edit value) => {
    if contents.entries is some(entry) { restore(layout, entry, edit value) }
    _ = tree.put(name, replace(edit value, :null))
  })
}

// Returns what a member holds if it's missing, or none if that wouldn't be written either way.
fn left_out(layout: Layout, member: Member) -> Tree? {
  if not member.omits_default { return none }
  if member.default is some(single) { return shapes.tree_of(layout, single, member.value) }

  // Any other default is only left out if it's empty.
  match beneath(layout, member.value) {
    :list(_, _) | :slice(_, _) | :set(_) | :map(_, _, _, :pairs) => Tree.list([])
    :map(_, _, _, :object) => json.from_members([])
    :bytes | :byte_borrow | :ascii => Tree.text("")
    else => none
  }
}
