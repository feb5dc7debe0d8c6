// Puts one value in each sort of position that an output has, to see what damage it gets there.

import format { Flat }
import json { Json }
import strength { Report }
import ./sealed { Sealed }

type Named<T> = nothing | holding(T)
Named<T: Json> is Json

data Inner<T> { flattened: T }
Inner<T: Json> is Json

type Tagged<T> = nothing | holding(Inner<T>)
Tagged<T: Json> is Json { tag = :member("type") }

type Untagged<T> = flag(Bool) | holding(T)
Untagged<T: Json> is Json { tag = :untagged }

pub type Everywhere<T: Key + Owned> {
  plain: T,
  optional: T?,
  list: List<T>,
  set: Set<T>,
  values: Map<Text, T>,
  tuple: (Bool, T),
  named: Named<T>,
  tagged: Tagged<T>,
  flat: Flat<Inner<T>>,
  untagged: Untagged<T>,
  sealed: Sealed<T>,
  sealed_untagged: Sealed<Untagged<T>>,
}

pub Everywhere<T: Json + Key + Owned> is Json

pub fn Everywhere.new<T: Key + Copy + Owned>(value: T) -> Everywhere<T> {
  Everywhere {
    plain: value,
    optional: value,
    list: [value],
    set: Set.of([value]),
    values: Map.of_pairs([(Text("a"), value)]),
    tuple: (true, value),
    named: :holding(value),
    tagged: :holding(Inner { flattened: value }),
    flat: Flat(Inner { flattened: value }),
    untagged: :holding(value),
    sealed: Sealed { held: value },
    sealed_untagged: Sealed { held: :holding(value) },
  }
}

// Returns what's in each position, or none where the damage has left no one value.
pub fn Everywhere.held<T: Key + Copy + Owned>(self) -> List<T?> {
  [
    @plain,
    @optional,
    only(@list),
    only(@set.keys()),
    if @values.keys() == ["a"] { only(@values.values()) } else { none },
    if @tuple.0 { @tuple.1 } else { none },
    if @named is :holding(value) { value } else { none },
    if @tagged is :holding(inner) { inner.flattened } else { none },
    @flat.value.flattened,
    if @untagged is :holding(value) { value } else { none },
    @sealed.held,
    if @sealed_untagged.held is :holding(value) { value } else { none },
  ]
}

fn only<T: Copy + Owned>(all: [T]) -> T? {
  if all is [one] { one } else { none }
}

// Returns, for each position, the other values that the accepted damage put there.
pub fn wrong_values<T: Json + Key + Copy + Owned>(report: Report<Everywhere<T>>) -> List<List<T>> {
  correct = report.output().held()
  answers = report.accepted.map(damage => report.wrong_answer(damage).held())
  List.filled_by(correct.size, at => {
    answers.filter_map(held => if held[at] == correct[at] { none } else { copy held[at] })
  })
}
