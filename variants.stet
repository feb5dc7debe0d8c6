// Nudges a variant to each of its other cases, since no typo turns one into another.

import format { LaidCase, Layout, Variant, Written }
import json { Json, Tree }
import ./damages { Change }
import ./places { Place }
import ./probes
import ./samples
import ./shapes { layout_of }
import ./sites { Site }
import ./trees

// Returns a nudge for each other case that the part can be, if it's a variant or a variant's tag.
pub fn changes<T: Json + Equal + Owned>(site: Site<T>) -> List<Change> {
  part = site.part() else return []
  if part is :null { return [] }
  declared = site.declared()
  cases = tagged_cases(site, shapes.resolved(layout_of<T>, declared, part), part)
    + untagged_cases(site, shapes.beneath(layout_of<T>, declared), part)
  cases.map(Change.nudge)
}

fn tagged_cases<T: Json + Equal + Owned>(
  site: Site<T>,
  written: Written,
  part: Tree,
) -> List<Tree> {
  layout = layout_of<T>
  match shapes.laid_out(layout, written) {
    some(:cells(_, _, variant)) =>
      return samples.of(layout, written, variant.cases.size).filter(cell => cell != part)
    some(:variant(variant)) if variant.tag is none => return named_cases(site, variant, part)
    some(:variant(_) | :record(_)) => return rebuilt_objects(site, written, part)
    else => {}
  }

  names = if tagged_by(layout, site.tree, site.place) is some(variant) {
    others(variant, part.as_text()).map(case => case.name)
  } else {
    probes.listed_cases(site)
  }

  names.filter_map(name => first_to_fit(site, plain_forms(name, part)))
}

// The case that keeps unknown names has none of its own, and is left out.
fn others(variant: Variant, current: Str?) -> List<LaidCase> {
  variant.cases.filter(case => case.role is not :keeps and case.name != current)
}

// A case is written as its name, or as {"name": values}.
fn named_cases<T: Json + Equal + Owned>(site: Site<T>, variant: Variant, part: Tree) -> List<Tree> {
  current = if part is :object(fields) { fields.names[0][..] } else { part.as_text() }
  var cases = others(variant, current)

  // A typo makes a name unknown, but a name with values gets no typos.
  if part is :object(_) and cases.size < variant.cases.count(case => case.role is not :keeps) {
    cases.append(variant.cases.filter(case => case.role is :keeps))
  }

  cases.filter_map(case => {
    plain = if case.role is :keeps { List<Tree>() } else { plain_forms(case.name, part) }
    first_to_fit(site, plain) else first_to_fit(site, samples.of_case(layout_of<T>, variant, case))
  })
}

// If the case needs a value, it gets the one that's there now, or else a blank.
fn plain_forms(name: Str, part: Tree) -> List<Tree> {
  var values: List<Tree> = [
    json.from_int(0),
    :text(""),
    :bool(false),
    :list([]),
    json.from_members([]),
  ]
  if part is :object(fields) { values = fields.values + values }
  [Tree.text(name)] + values.map(value => json.from_members([(name, value)]))
}

// No two of these cases are the same sort of value, so the one that's there now fits no other.
fn untagged_cases<T: Json + Equal + Owned>(
  site: Site<T>,
  written: Written,
  part: Tree,
) -> List<Tree> {
  layout = layout_of<T>
  some(:variant(variant)) = shapes.laid_out(layout, written) else return []
  if not variant.is_untagged { return [] }

  current = shapes.untagged_case(layout, variant, part).map(case => variant.cases[case].name[..])
  others(variant, current).filter_map(case => {
    sampled = samples.of_case(layout, variant, case)
    first_to_fit(site, sampled.map(trees.blank_like) + sampled)
  })
}

// Returns the variant whose case is named by the field at this place.
fn tagged_by(layout: Layout, tree: Tree, place: Place) -> Variant? {
  [.., :field(name)] = place.steps else return none
  object = try place.parent().find(tree)
  written = shapes.resolved(layout, shapes.declared_at(layout, tree, place.parent()), object)
  try shapes.contents_of(layout, written, object).variants.first_where(each => each.tag == name)
}

// These are for the cases that a nudge to the tag alone doesn't reach, as they need other fields.
fn rebuilt_objects<T: Json + Equal + Owned>(
  site: Site<T>,
  written: Written,
  object: Tree,
) -> List<Tree> {
  layout = layout_of<T>
  var rebuilt = List<Tree>()
  for variant in shapes.contents_of(layout, written, object).variants {
    tag = variant.tag else continue
    tag_place = site.place.child(:field(tag))
    for case in others(variant, object.get(tag)?.as_text()) {
      if probes.fits(Site { ..site, place: tag_place }, :text(case.name)) { continue }
      for sample in samples.of_case(layout, variant, case) {
        value = trees.with_fields_of(sample, without_case(layout, written, object, tag))
        if probes.fits(site, value) { rebuilt.push(value) }
      }
    }
  }

  rebuilt
}

// Returns the fields that share the object with the variant that has this tag.
fn without_case(layout: Layout, written: Written, object: Tree, tag: Str) -> Tree {
  :object(fields) = object else panic("a tag is a field")
  var kept = copy object
  _ = kept.remove(tag)
  all = shapes.contents_of(layout, written, object)
  outer = shapes.contents_of(layout, written, kept)
  for name in fields.names {
    is_outer = if all.has(name) { outer.has(name) } else { outer.rest is not none }
    if not is_outer { _ = kept.remove(name) }
  }

  kept
}

fn first_to_fit<T: Json + Equal + Owned>(site: Site<T>, forms: [Tree]) -> Tree? {
  try forms.first_where(form => probes.fits(site, form))
}
