// Writes in the fields that a type's JSON leaves out because it says `omits_defaults`, so that the
// rest of the package sees what it would if the type didn't. The type's layout says what they hold.
// It stops at a type that writes its JSON by hand, so nothing inside one is restored.

import decimal
import format { Layout, Member, Scalar, TimeUnit, Variant, Written }
import json { Json, Tree }

const layout_of<T: Json>: Layout = format.layout<T, json.Format>

const omits_any<T: Json>: Bool = layout_of<T>.types.any(
  each => each.laid is :record(record) and record.members.any(member => member.omits_default)
)

// `written` is the JSON of a T. Returns none if it would be nested too deeply for JSON's reader.
pub fn restored<T: Json>(take written: Tree) -> Tree? {
  if not omits_any<T> { return written }
  var tree = written
  restore(layout_of<T>, layout_of<T>.root, edit tree) catch TooDeep {} { return none }

  // An empty list that's written in may lie one level too deep.
  json.try_decode<Tree>(tree.json())
}

// This leaves a tree alone if it isn't the sort of value that `written` describes, as a none isn't.
fn restore(layout: Layout, written: Written, edit tree: Tree) {
  // No tree reaches this. Each of its 100 levels takes one call, or two for an untagged case.
  max_depth format.all_levels

  match beneath(layout, written) {
    :list(item, _) | :slice(item, _) | :array(item, _, _) | :set(item) => {
      :list(items) = edit tree else return
      for edit each in items { restore(layout, item, edit each) }
    }
    :map(key, value, _, :pairs) => {
      :list(pairs) = edit tree else return
      for edit pair in pairs { restore_tuple(layout, [key, value], edit pair) }
    }
    :map(_, value, _, :object) => {
      :object(fields) = edit tree else return
      fields.edit_each((_, edit each) => restore(layout, value, edit each))
    }
    :tuple(parts) => restore_tuple(layout, parts, edit tree)
    :named(at) => match layout.types[at].laid {
      :variant(variant) if variant.tag is none => restore_case(layout, variant, edit tree)
      :variant(_) | :record(_) => restore_object(layout, written, edit tree)
      else => {}
    }
    else => {}
  }
}

// Looks through the types that are written as the one that they hold.
fn beneath(layout: Layout, written: Written) -> read Written {
  var inner: read Written = unboxed(written)
  for _ in layout.types {
    :named(at) = inner else break
    match layout.types[at].laid {
      :wrapper(held, _, _) | :stand_in(held, _) | :cells(held, _, _) => inner = unboxed(held)
      else => break
    }
  }

  inner
}

fn unboxed(written: Written) -> read Written {
  match written {
    :optional(inner) | :boxed(inner) | :frozen(inner) | :flat(inner) => unboxed(inner)
    else => written
  }
}

fn restore_tuple(layout: Layout, parts: [Written], edit tree: Tree) {
  :list(items) = edit tree else return
  for at, part in parts { restore(layout, part, edit items[at]) }
}

// No two untagged cases are the same sort of value, so at most one of them does anything.
fn restore_case(layout: Layout, variant: Variant, edit tree: Tree) {
  for case in variant.cases {
    [first, ..] = case.values else continue
    if variant.is_untagged {
      restore(layout, first, edit tree)
    } else if case.values.size == 1 {
      _ = tree.edit_at([case.name], (edit held) => restore(layout, first, edit held))
    } else {
      _ = tree.edit_at([case.name], (edit held) => restore_tuple(layout, case.values, edit held))
    }
  }
}

// Each field goes where it would have been written, since parts are listed and swapped in order.
fn restore_object(layout: Layout, written: Written, edit tree: Tree) {
  :object(fields) = tree else return
  contents = contents_of(layout, written, tree)

  // The leading fields keep their positions, and get their values back in the last loop.
  var start = json.from_members([])
  for name in fields.names {
    if not contents.leading.has(name) { break }
    _ = start.put(name, :null)
  }

  var rest = replace(edit tree, start)
  for (_, member) in contents.members {
    var value = rest.remove(member.name) else left_out(layout, member) else continue
    restore(layout, member.value, edit value)
    _ = tree.put(member.name, value)
  }

  :object(others) = edit rest else panic("it's still an object")
  others.edit_each((name, edit value) => {
    if contents.entries is some(entry) { restore(layout, entry, edit value) }
    _ = tree.put(name, replace(edit value, :null))
  })
}

// What one object is written from. Records and tagged variants may be flattened into it.
data Contents {
  leading: List<Str>,                      // The tags and the version, which come first.
  members: List<(Int, read Member)> = [],  // Each has the number of cases that it's inside.
  entries: read Written? = none,           // The values of a flattened Map, which come last.
}

fn contents_of(layout: Layout, written: Written, object: Tree) -> Contents {
  from layout, written

  var contents = Contents { leading: [format.version_member] }
  contents.add(layout, written, object, 0)

  // A case's members follow those of the record that holds its variant.
  contents.members.sort_by_int(((cases, _)) => cases)
  contents
}

fn Contents.add(edit self, layout: Layout, written: Written, object: Tree, cases: Int) {
  from layout, written
  max_depth format.all_levels  // That would take as many types, each flattened into the next.

  match beneath(layout, written) {
    :map(_, value, _, _) => @entries = value
    :named(at) => match layout.types[at].laid {
      :record(record) => for member in record.members {
        if member.role is :value { @members.push((cases, member)) }
        if member.role is :flat { @add(layout, member.value, object, cases) }
      }
      :variant(variant) if variant.tag is some(tag) => {
        name = object.get(tag)?.as_text()
        case = variant.cases.first_where(each => each.role is not :keeps and each.name == name)
          else return
        @leading.push(tag)
        for value in case.values { @add(layout, value, object, cases + 1) }
      }
      else => {}
    }
    else => {}
  }
}

// Returns what a member holds if it's missing, or none if that wouldn't be written either way.
fn left_out(layout: Layout, member: Member) -> Tree? {
  if not member.omits_default { return none }
  written = beneath(layout, member.value)
  if member.default is some(single) { return json.try_decode<Tree>(json_of(single, written)) }

  // Any other default is only left out if it's empty.
  match written {
    :list(_, _) | :slice(_, _) | :set(_) | :map(_, _, _, :pairs) => Tree.list([])
    :map(_, _, _, :object) => json.from_members([])
    :bytes | :byte_borrow | :ascii => Tree.text("")
    else => none
  }
}

fn json_of(single: Scalar, written: Written) -> Text {
  match single {
    :bool(value) => json.encode(value)
    :int(value) => json.encode(value)
    :uint(value) => json.encode(value)
    :float(value) => json.encode(value)
    :text(value) => json.encode(value)
    :moment(value) => json.encode(value)
    :duration(micros) => TimeUnit.milliseconds.count_text(micros)
    :decimal(micros, _) if written is :seconds => TimeUnit.seconds.count_text(micros)
    :decimal(units, places) => decimal.text(units, places)
  }
}
