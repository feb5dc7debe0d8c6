part of expectations

// An object is admitted just when each name is, whether or not the object has such a field.
pub proof fn admits_by_fields(wanted: Members, object: Tree) {
  claim Expected.object(wanted).admits(object)
    == (object is :object(_) and every name: Text { wanted.admits_field(name, object) })

  prove every name, field in wanted.named {
    wanted.admits_field(name, object) == field.admits(object.get(name))
  }
}

// The same, in the terms that `accepts` has, where the search is otherwise long and easily lost.
proof fn object_admits_by_fields(expected: Expected, part: Tree?) {
  claim if expected is :object(wanted) and part is some(object) {
    expected.admits(part)
      == (object is :object(_) and every name: Text { wanted.admits_field(name, object) })
  }

  if expected is :object(wanted) and part is some(object) { admits_by_fields(wanted, object) }
}

// Whether `usual` admits just what's acceptable without an `:anything` or a `:when` at this part.
spec fn is_like(usual: Expected, correct: Tree, steps: [Step], rules: [Rule]) -> Bool {
  not usual.admits(none) and every other: Tree {
    usual.admits(other) == is_alike(correct, other, steps, rules)
  }
}

proof fn object_is_like(wanted: Members, correct: Tree, steps: [Step], rules: [Rule]) {
  require correct is :object(_)
  require every name: Text {
    stands_for(wanted.field(name), correct.get(name), steps + [Step.field(name)], rules)
  }

  claim is_like(:object(wanted), correct, steps, rules)

  prove every other: Tree {
    Expected.object(wanted).admits(other) == is_alike(correct, other, steps, rules)
  } by {
    admits_by_fields(wanted, other)
  }
}

proof fn list_is_like(wanted: List<Expected>, correct: Tree, steps: [Step], rules: [Rule]) {
  require correct is :list(items) and items.size == wanted.size and every at in 0..items.size {
    stands_for(wanted[at], items[at], steps + [Step.item(at)], rules)
  }

  claim if acceptable.has_any_order(steps, rules) {
    is_like(:unordered(wanted), correct, steps, rules)
  } else {
    is_like(:list(wanted), correct, steps, rules)
  }
}

pub spec fn Expected.has_judge(self, judge: Judge) -> Bool {
  match self {
    :anything | :absent | :exactly(_) | :near(_) => false
    :list(items) | :unordered(items) => any item in items { item.has_judge(judge) }
    :object(inside) => inside.others.has_judge(judge)
      or any _, field in inside.named { field.has_judge(judge) }
    :judged(judged) => identical(judged.judge, judge) or judged.usual.has_judge(judge)
  }
}

// Whether it has no judges but those of the rules.
pub spec fn Expected.has_judges_of(self, rules: [Rule]) -> Bool {
  every judge: Judge {
    if @has_judge(judge) { is_given(judge, rules) }
  }
}

pub spec fn is_given(judge: Judge, rules: [Rule]) -> Bool {
  any rule in rules { identical(rule.leeway, :when(judge)) }
}
