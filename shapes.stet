// Reads a type's layout, which says what each part of its JSON stands for.

import decimal
import format { Layout, Member, Scalar, TimeUnit, Written }
import json { Json, Tree }

pub const layout_of<T: Json>: Layout = format.layout<T, json.Format>

// Looks through the types that are written as the one that they hold.
pub fn beneath(layout: Layout, written: Written) -> read Written {
  var inner: read Written = unboxed(written)
  for _ in layout.types {
    :named(at) = inner else break
    match layout.types[at].laid {
      :wrapper(held, _, _) | :stand_in(held, _) => inner = unboxed(held)
      else => break
    }
  }

  inner
}

fn unboxed(written: Written) -> read Written {
  match written {
    :optional(inner) | :boxed(inner) | :frozen(inner) | :flat(inner) => unboxed(inner)
    else => written
  }
}

// What one object is written from. Records and tagged variants may be flattened into it.
pub data Contents {
  leading: List<Str>,                      // The tags and the version, which come first.
  members: List<(Int, read Member)> = [],  // Each has the number of cases that it's inside.
  entries: read Written? = none,           // The values of a flattened Map, which come last.
}

pub fn contents_of(layout: Layout, written: Written, object: Tree) -> Contents {
  from layout, written

  var contents = Contents { leading: [format.version_member] }
  contents.add(layout, written, object, 0)

  // A case's members follow those of the record that holds its variant.
  contents.members.sort_by_int(((cases, _)) => cases)
  contents
}

fn Contents.add(edit self, layout: Layout, written: Written, object: Tree, cases: Int) {
  from layout, written
  max_depth format.all_levels  // That would take as many types, each flattened into the next.

  match beneath(layout, written) {
    :map(_, value, _, _) => @entries = value
    :named(at) => match layout.types[at].laid {
      :record(record) => for member in record.members {
        if member.role is :value { @members.push((cases, member)) }
        if member.role is :flat { @add(layout, member.value, object, cases) }
      }
      :variant(variant) if variant.tag is some(tag) => {
        name = object.get(tag)?.as_text()
        case = variant.cases.first_where(each => each.role is not :keeps and each.name == name)
          else return
        @leading.push(tag)
        for value in case.values { @add(layout, value, object, cases + 1) }
      }
      else => {}
    }
    else => {}
  }
}

// Returns the JSON of a default, or of the cell that a case is written as.
pub fn tree_of(layout: Layout, single: Scalar, written: Written) -> Tree? {
  var held = beneath(layout, written)
  if held is :named(at) and layout.types[at].laid is :cells(cell, _, _) {
    held = beneath(layout, cell)
  }

  json.try_decode<Tree>(json_of(single, held))
}

fn json_of(single: Scalar, written: Written) -> Text {
  match single {
    :bool(value) => json.encode(value)
    :int(value) => json.encode(value)
    :uint(value) => json.encode(value)
    :float(value) => json.encode(value)
    :text(value) => json.encode(value)
    :moment(value) => json.encode(value)
    :duration(micros) => TimeUnit.milliseconds.count_text(micros)
    :decimal(micros, _) if written is :seconds => TimeUnit.seconds.count_text(micros)
    :decimal(units, places) => decimal.text(units, places)
  }
}
