// Reads a type's layout, which says what each part of its JSON stands for.

import decimal
import format { Laid, Layout, Member, Scalar, TimeUnit, Variant, Written }
import json { Json, Tree }
import ./places { Place, Step }

pub const layout_of<T: Json>: Layout = format.layout<T, json.Format>

// Returns the type of the part at a place, as it's declared.
pub fn declared_at(layout: Layout, whole: Tree, place: Place) -> Written {
  var written = layout.root, part: read Tree = whole
  for step in place.steps {
    written = inside(layout, resolved(layout, written, part), part, step) else return :anything
    part = places.child_of(part, step) else break  // Only the last can be missing, as a none.
  }

  written
}

// Returns the type that the part at a place is written as.
pub fn resolved_at(layout: Layout, whole: Tree, place: Place) -> Written {
  resolved(layout, declared_at(layout, whole, place), place.find(whole) else :null)
}

// Whether the part at a place is a Map's key and value, which are written as a list of two.
pub fn is_entry(layout: Layout, whole: Tree, place: Place) -> Bool {
  if place.steps.is_empty() { return false }
  outer = place.parent()
  outer.find(whole) is not none and resolved_at(layout, whole, outer) is :map(_, _, _, :pairs)
}

// Returns none if there's no type to go by.
fn inside(layout: Layout, written: Written, part: Tree, step: Step) -> Written? {
  match (written, step) {
    (:list(item, _) | :slice(item, _) | :array(item, _, _) | :set(item), _) => item
    (:map(key, value, _, :pairs), _) => Written.tuple([key, value])
    (:map(_, value, _, :object), _) => value
    (:tuple(parts), :item(at)) => parts[at]
    (:named(at), :field(name)) => {
      if layout.types[at].laid is :variant(variant) and variant.tag is none {
        case = try variant.cases.first_where(each => each.role is not :keeps and each.name == name)
        return held_by(case.values)
      }

      contents = contents_of(layout, written, part)
      (_, member) = contents.members.first_where(((_, each)) => each.name == name)
        else return if contents.leading.has(name) { none } else { try contents.entries() }
      member.value
    }
    else => none
  }
}

// Returns how a declared type is laid out, or none for a built-in one.
pub fn laid_out(layout: Layout, written: Written) -> read Laid? {
  from layout

  if written is :named(at) { layout.types[at].laid } else { none }
}

// Several values of one case are written as a list.
pub fn held_by(values: [Written]) -> Written {
  if values is [only] { only } else { :tuple(values) }
}

// Whether this is any JSON, or a type that writes its JSON by hand.
pub fn is_untyped(layout: Layout, written: Written) -> Bool {
  match written {
    :anything | :by_hand(_) | :unknown | :json_text(_) | :table(_) | :place(_) => true
    :named(at) => layout.types[at].laid is :by_hand | :store(_)
    else => false
  }
}

// Whether this is a number that's written as its text, as an i128 is.
pub fn is_quoted_number(layout: Layout, written: Written) -> Bool {
  laid_out(layout, written) is some(:text(true))
}

// Looks through wrappers, and through an untagged variant to the case that `part` is.
pub fn resolved(layout: Layout, written: Written, part: Tree) -> read Written {
  from layout, written

  held = beneath(layout, written)
  if held is :named(at)
      and layout.types[at].laid is :variant(variant)
      and variant.is_untagged
      and untagged_case(layout, variant, part) is some(case) {
    return beneath(layout, variant.cases[case].values[0])
  }

  held
}

// Returns the position of the case that's written as this sort of value.
pub fn untagged_case(layout: Layout, variant: Variant, part: Tree) -> Size? {
  variant.cases.find_where(case => is_sort_of(layout, case.values[0], part))
    else variant.cases.find_where(case => is_untyped(layout, beneath(layout, case.values[0])))
    // An infinity is written as a text.
    else variant.cases.find_where(case => is_sort_of(layout, case.values[0], json.from_int(0)))
}

// Whether a type is known to be written as the sort of value that `part` is.
pub fn is_sort_of(layout: Layout, written: Written, part: Tree) -> Bool {
  match beneath_cells(layout, written) {
    :bool => part is :bool(_)
    :int | :within(_, _) | :uint | :decimal(_) | :float | :f32 | :duration | :seconds =>
      part is :number(_)
    :char | :text | :str | :ascii | :bytes | :byte_borrow | :byte_array(_) | :moment =>
      part is :text(_)
    :list(_, _) | :slice(_, _) | :array(_, _, _) | :set(_) | :tuple(_) | :map(_, _, _, :pairs) =>
      part is :list(_)
    :map(_, _, _, _) => part is :object(_)
    :named(at) => match layout.types[at].laid {
      :text(_) => part is :text(_)
      :record(_) => part is :object(_)
      :variant(variant) if variant.tag is not none => part is :object(_)
      :variant(variant) => variant.cases.any(case => match part {
        :text(_) => case.role is :keeps or case.values.is_empty()
        :object(_) => not case.values.is_empty()
        else => false
      })
      else => false
    }
    else => false
  }
}

// Looks through the types that are written as the one that they hold.
pub fn beneath(layout: Layout, written: Written) -> read Written {
  var inner: read Written = unboxed(written)
  for _ in layout.types {
    :named(at) = inner else break
    match layout.types[at].laid {
      :wrapper(held, _, _) | :stand_in(held, _) => inner = unboxed(held)
      else => break
    }
  }

  inner
}

fn beneath_cells(layout: Layout, written: Written) -> read Written {
  from layout, written

  held = beneath(layout, written)
  if held is :named(at) and layout.types[at].laid is :cells(cell, _, _) {
    return beneath(layout, cell)
  }

  held
}

fn unboxed(written: Written) -> read Written {
  match written {
    :optional(inner) | :boxed(inner) | :frozen(inner) | :flat(inner) => unboxed(inner)
    else => written
  }
}

// What one object is written from. Records and tagged variants may be flattened into it.
pub data Contents {
  leading: List<Str>,                      // The tags and the version, which come first.
  members: List<(Int, read Member)> = [],  // Each has the number of cases that it's inside.
  variants: List<read Variant> = [],       // Those that have a tag in this object.
  rest: read Written? = none,              // A flattened Map or an Unknown, which comes last.
}

pub fn Contents.names(self) -> List<Text> {
  @leading.map(name => Text(name)) + @members.map(((_, member)) => member.name)
}

pub fn Contents.has(self, name: Str) -> Bool {
  @leading.has(name) or @members.any(((_, member)) => member.name == name)
}

// Returns the type of a flattened Map's values.
pub fn Contents.entries(self) -> read Written? {
  if @rest is some(:map(_, value, _, _)) { value } else { none }
}

pub fn contents_of(layout: Layout, written: Written, object: Tree) -> Contents {
  from layout, written

  var contents = Contents { leading: [format.version_member] }
  contents.add(layout, written, object, 0) catch TooDeep {} {
    panic("no type is flattened that many times")
  }

  // A case's members follow those of the record that holds its variant.
  contents.members.sort_by_int(((cases, _)) => cases)
  contents
}

fn Contents.add(edit self, layout: Layout, written: Written, object: Tree, cases: Int) {
  from layout, written
  max_depth format.all_levels  // That would take as many types, each flattened into the next.

  match beneath(layout, written) {
    :map(_, _, _, _) | :unknown => @rest = beneath(layout, written)
    :named(at) => match layout.types[at].laid {
      :record(record) => for member in record.members {
        if member.role is :value { @members.push((cases, member)) }
        if member.role is :flat | :keeps { @add(layout, member.value, object, cases) }
      }
      :variant(variant) if variant.tag is some(tag) => {
        @variants.push(variant)
        name = object.get(tag)?.as_text()
        case = variant.cases.first_where(each => each.role is not :keeps and each.name == name)
          else return
        @leading.push(tag)
        for value in case.values { @add(layout, value, object, cases + 1) }
      }
      else => {}
    }
    else => {}
  }
}

// Returns the JSON of a default, or of the cell that a case is written as.
pub fn scalar_tree(layout: Layout, single: Scalar, written: Written) -> Tree? {
  json.try_decode<Tree>(scalar_text(single, beneath_cells(layout, written)))
}

fn scalar_text(single: Scalar, written: Written) -> Text {
  match single {
    :bool(value) => json.encode(value)
    :int(value) => json.encode(value)
    :uint(value) => json.encode(value)
    :float(value) => json.encode(value)
    :text(value) => json.encode(value)
    :moment(value) => json.encode(value)
    :duration(micros) => TimeUnit.milliseconds.count_text(micros)
    :decimal(micros, _) if written is :seconds => TimeUnit.seconds.count_text(micros)
    :decimal(units, places) => decimal.text(units, places)
  }
}
