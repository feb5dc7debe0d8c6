// Hides a value's type from the package, by writing its JSON by hand.

import format
import json { Json }

pub data Sealed<T> { held: T }

pub Sealed<T: Json> is Json {
  fn put_to(self, edit out: json.Out, depth: format.Levels) { put(@held, edit out, depth) }

  fn get_from<I: format.Reader of json.In>(edit input: I, depth: format.Levels) -> Sealed<T>? {
    Sealed { held: try get<T, I>(edit input, depth) }
  }
}

fn put<T: Json>(value: T, edit out: json.Out, depth: format.Levels) {
  value.put_to(edit out, depth)
}

fn get<T: Json, I: format.Reader of json.In>(edit input: I, depth: format.Levels) -> T? {
  T.get_from(edit input, depth)
}
