test "different answers have different fingerprints" (
  output: List<Bool>,
  a: List<Bool>,
  b: List<Bool>,
) {
  subject = Subject.of(output, []) else panic("a list of Bools reads back")
  expect (subject.fingerprint(a) == subject.fingerprint(b)) == (a == b)
}
