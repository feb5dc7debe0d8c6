// Stands in for a panic on a line that no input leads to. Each caller has to prove that.
internal fn unreachable() -> never {
  proved require false

  panic("this is proved not to happen")
}
