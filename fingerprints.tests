test "different answers have different fingerprints" (
  output: List<Bool>,
  a: List<Bool>,
  b: List<Bool>,
) {
  correct = json.encode(output)
  expect (of(a, correct) == of(b, correct)) == (a == b)
}
