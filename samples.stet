// Makes up small values of a type, from its layout. The first is the type's sample, and the rest
// are its variations, for when that one is taken. A `where` may still refuse any of them.

import codec
import format { LaidCase, Layout, Member, Record, Variant, Written }
import json { Tree }
import ./shapes
import ./times
import ./trees

// JSON's reader takes no more than this, so a sample needn't be any deeper.
const deepest = 100

pub const byte = Written.within(0, 255)

// Returns `count` samples, or fewer if the type runs out.
pub fn of(layout: Layout, written: Written, count: Size = 1) -> List<Tree> {
  Sampler.new(layout, count).samples(written, count) catch TooDeep {} { [] }
}

// Returns the sample of one case, unless it has none.
pub fn of_case(layout: Layout, variant: Variant, case: LaidCase) -> List<Tree> {
  all = Sampler.new(layout, 1).cases(variant, case, 1) catch TooDeep {} { return [] }
  copy all.first_items(1)
}

// `nesting` has the samples so far of each type that contains itself, by its position.
type Sampler { layout: read Layout, nesting: List<List<Tree>> }

// A type that contains itself is built up a level at a time, from the samples of the level before,
// so that it stays as small as it can.
fn Sampler.new(layout: Layout, count: Size) -> Sampler {
  var sampler = Sampler { layout, nesting: layout.types.map(_ => List<Tree>()) }
  for _ in 0..deepest {
    next = List.filled_by(layout.types.size, at => {
      so_far = sampler.nesting[at]
      is_short = layout.types[at].nests and so_far.size < count
      if is_short { sampler.declared(at, count) } else { copy so_far }
    })

    if next == sampler.nesting { break }
    sampler.nesting = next
  }

  sampler
}

fn Sampler.samples(self, written: Written, count: Size) -> List<Tree> {
  max_depth format.all_levels  // That would take as many types, each inside the next.

  all: List<Tree> = match written {
    :bool => [:bool(true), :bool(false)]
    :within(_, high) => numbers(up_to(high, count))
    :char => List
      .filled_by(count, at => Char.of(u32(Int('x') + at)))
      .filter_map(letter => Tree.text("{try letter}"))
    :text | :str | :ascii => texts(count)
    :bytes | :byte_borrow => @samples(:list(copy byte, :plain), count).map(as_bytes)
    :byte_array(size) => @samples(:array(copy byte, size, :plain), count).map(as_bytes)
    :moment => List.filled_by(count, at => Tree.text(times.moment_sample(at + 1)))
    :list(item, _) | :slice(item, _) | :set(item) =>
      collections(@samples(item, count), count).map(items => Tree.list(items))
    :array(item, size, _) => {
      items = @samples(item, count)
      combinations(List.filled(size, items.size), count)
        .map(picks => Tree.list(picks.map(at => items[at])))
    }
    :map(key, value, _, entries) => collections(
      @samples(:tuple([copy key, copy value]), count),
      count,
    )
      .map(pairs => {
        if entries is :object { as_object(pairs) } else { Tree.list(pairs) }
      })
    :tuple(parts) => {
      var choices = List<List<Tree>>()
      for part in parts { choices.push(@samples(part, count)) }
      combinations(choices.map(each => each.size), count)
        .map(picks => Tree.list(List.filled_by(picks.size, at => choices[at][picks[at]])))
    }
    :optional(inner) => @samples(inner, count) + [Tree.null]
    :boxed(inner) | :frozen(inner) | :flat(inner) => @samples(inner, count)
    :named(at) => if @layout.types[at].nests { copy @nesting[at] } else { @declared(at, count) }

    // The rest are numbers, or have no type to go by.
    else => numbers(count)
  }

  copy all.first_items(count)
}

fn Sampler.declared(self, at: Int, count: Size) -> List<Tree> {
  match @layout.types[at].laid {
    :record(record) => @records(record, count)
    :variant(variant) => {
      var all = List<Tree>()
      for case in variant.cases {
        if all.size < count { all.append(@cases(variant, case, count - all.size)) }
      }

      all
    }
    :cells(cell, _, variant) =>
      variant.cases.filter_map(case => shapes.scalar_tree(@layout, try case.cell, cell))

    // There's no use in counting past the end of a range, or past a text's greatest size.
    :wrapper(held, _, some(rule))
      if rule.range is some(range)
        and range.high is some(high)
        and (range.unit is :number or held is :text) => @samples(held, up_to(high, count))
    :wrapper(held, _, _) | :stand_in(held, _) => @samples(held, count)
    :text(false) => List.filled_by(count, each => {
      Tree.text(times.sample(@layout.types[at].full_name, each + 1) else "x".repeat(each + 1))
    })
    :text(true) | :by_hand | :store(_) => numbers(count)
  }
}

fn Sampler.cases(self, variant: Variant, case: LaidCase, count: Size) -> List<Tree> {
  // This case keeps any name that isn't another's.
  if case.role is :keeps {
    names = List
      .filled_by(count + variant.cases.size, at => "x".repeat(at + 1))
      .filter(name => not variant.cases.any(each => each.name == name))
    return names.map(name => bare_case(variant, name))
  }

  if case.values.is_empty() { return [bare_case(variant, case.name)] }
  held = shapes.held_by(case.values)
  @samples(held, count).map(value => {
    if variant.is_untagged {
      // It has to be the sort of value that the case is known by, and an i128's is a text.
      is_quoted = value is :number(_) and shapes.is_sort_of(@layout, held, :text(""))
      if is_quoted { Tree.text(value.json()) } else { copy value }
    } else if variant.tag is none {
      json.from_members([(case.name, value)])
    } else {
      trees.with_fields_of(bare_case(variant, case.name), value)
    }
  })
}

fn bare_case(variant: Variant, name: Str) -> Tree {
  if variant.tag is some(tag) { json.from_members([(tag, Tree.text(name))]) } else { :text(name) }
}

fn Sampler.records(self, record: Record, count: Size) -> List<Tree> {
  members = record.members.filter(member => member.role is :value | :flat)
  var choices = List<List<Tree?>>()
  for member in members { choices.push(@member_choices(member, count)) }

  combinations(choices.map(each => each.size), count).map(picks => {
    var object = json.from_members([])
    if @layout.has_versions and record.version > 1 {
      _ = object.put(format.version_member, json.from_int(record.version))
    }

    for at, member in members {
      value = choices[at][picks[at]] else continue
      if member.role is :flat {
        object = trees.with_fields_of(object, value)
      } else {
        _ = object.put(member.name, value)
      }
    }

    object
  })
}

// A choice of none leaves the member out, so that the reader gives it its default.
fn Sampler.member_choices(self, member: Member, count: Size) -> List<Tree?> {
  var choices = List<Tree?>()
  if member.default is some(single) {
    choices.push(shapes.scalar_tree(@layout, single, member.value))
  } else if member.has_default and member.role is :value {
    choices.push(none)
  } else if member.value is :optional(_) {
    choices.push(if member.presence is :omits_none_keeps_null { none } else { Tree.null })
  }

  if choices.size < count {
    for sample in @samples(member.value, count) { choices.push_unique(sample) }
  }

  choices
}

// Returns ways to pick one of each of several lists that have these sizes. Those that stray least
// from the first items come first, so that no one list is varied at the others' expense.
fn combinations(sizes: [Size], count: Size) -> List<List<Size>> {
  if sizes.has(0) { return [] }
  var all: List<List<Size>> = [List.filled(sizes.size, Size(0))]
  for done in 0..count {
    picks = copy (all.get(done) else break)

    // Starting from the last one that's varied reaches each combination just once.
    for at in (picks.find_last_where(pick => pick > 0) else 0)..sizes.size {
      if all.size >= count { return all }
      if picks[at] + 1 == sizes[at] { continue }
      var next = copy picks
      next[at] += 1
      all.push(next)
    }
  }

  all
}

// Each holds one item, until those run out. Then comes the empty one, and then longer ones.
fn collections(items: [Tree], count: Size) -> List<List<Tree>> {
  var all = items.map(item => List.filled(1, item))
  all.push([])
  if items.is_empty() { return all }
  for size in 2..=count - items.size {
    all.push(List.filled_by(size, at => items[at % items.size]))
  }

  all
}

fn up_to(high: Int, count: Size) -> Size { Size(min(max(high, 1), count)) }

fn numbers(count: Size) -> List<Tree> { List.filled_by(count, at => json.from_int(at + 1)) }

fn texts(count: Size) -> List<Tree> { List.filled_by(count, at => Tree.text("x".repeat(at + 1))) }

fn as_bytes(list: Tree) -> Tree {
  :list(items) = list else panic("it's a sample of a list")
  :text(codec.base64(items.map(item => u8(item.as_int() else panic("it's a sample of a byte")))))
}

fn as_object(pairs: [Tree]) -> Tree {
  var object = json.from_members([])
  for pair in pairs {
    :list([key, value]) = pair else panic("it's a sample of a pair")
    _ = object.put(trees.key_name(key), value)
  }

  object
}
