// Inside a type that writes its JSON by hand, there's no type to go by.

import json { Json }
import strength
import ../helpers { accepted }
import ./sealed { Sealed }

type Payment = paid | open | late(Int)

data Inside is Json {
  ids: List<Int>,
  names: List<Text>,
  counts: Map<Text, Int>,
  hash: List<u8>,
  limit: Int? = 5,
  note: Text?,
  payment: Payment,
}

fn measured() -> strength.Report<Sealed<Inside>> {
  source = `{"ids":[1],"names":[],"counts":{},"hash":"AQ==","limit":null,"payment":"open"}`
  strength.measure(json.decode<Sealed<Inside>>(source), _ => {})
}

test "the sample is 1, and a part that it doesn't fit is listed" {
  report = measured()
  expect report.accepted.filter(damage => damage.kind() == :fill).map(damage => "{damage}")
    == ["add 2 to $.ids", `add "x": 1 to $.counts`, "add 2 to $.hash", "fill $.limit with 1"]
  expect report.unfilled.map(place => "{place}") == ["$.names"]
  expect not report.parts.any(part => "{part.place}" == "$.note")
}

test "a variant's other cases are still found from what its reader says" {
  expect accepted(measured()).filter(damage => damage.starts_with("nudge $.payment"))
    == [`nudge $.payment to "paid"`, `nudge $.payment to {"late":0}`]
}
