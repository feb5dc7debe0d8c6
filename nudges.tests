import ./helpers { tree }

fn near(source: Str) -> Text {
  near_misses(tree(source)).map(value => value.json()).join(" ")
}

test near {
  "true"                => "false"
  "7"                   => "8 6 -7 70"
  "0"                   => "1 -1 0 0"
  "-0.01"               => "0.00 -0.02 0.01 -0.10"
  "12.50"               => "12.51 12.49 -12.50 125.00"
  "1234567.891"         => "1234567.901 1234567.881 -1234567.891 12345678.910"
  "0.3000000004"        => "0.3000010004 0.2999990004 -0.3000000004 3.0000000040"
  "1e+300"              => "2e300 0e300 -1e300 10e300"
  "1.2345678E-30"       => "12345778e-37 12345578e-37 -12345678e-37 123456780e-37"
  "9223372036854775807" => "9223372036854775808 9223372036854775806 -9223372036854775807 92233720368547758070"
  "1e999999999"         => ""
  `""`                  => `" "`
  `"Ann"`               => `"Ann " "An" "ann" "Ano"`
  `"12:09Z"`            => `"12:09Z " "12:09" "12:09z" "12:08Z"`
  `"café"`              => `"café " "caf" "Café" "cagé"`
  `"日本"`              => `"日本 " "日" "日札"`
}

test "a text's near misses all differ from it" (text: Text) {
  expect not near_texts(text).has(text)
}

test "a float is nudged to other floats on both sides" (value: F64) {
  :number(number) = json.from_float(value) else return
  nudged = near_numbers(number, none).filter_map(each => each.source.to_float())
  expect value == F64.max_value() or nudged.any(each => each > value)
  expect value == -F64.max_value() or nudged.any(each => each < value)
}

fn near_with(source: Str, tolerance: Str) -> Text {
  amount = Number.of(tolerance).map(number => Exact.read(number)) else panic("it's a number")
  near_misses(tree(source), amount).map(value => value.json()).join(" ")
}

test near_with {
  "100", "3"    => "101 99 104 96 106 94 -100 1000"
  "100", "2.5"  => "101 99 103 97 105.0 95.0 -100 1000"
  "2.5", "0.01" => "2.6 2.4 2.52 2.48 -2.5 25.0"
}
