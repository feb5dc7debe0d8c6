// Decides which damage gives a wrong answer, and has the words that claims use for what became of
// it.

part of subjects

pub type Screening<T: Owned> = impossible | unchanged | allowed | wrong(T)

// A test is only scored on the answers that this calls wrong.
pub fn Subject.screen(self, damage: Damage) -> Screening<T> {
  // Nothing that equals the correct output, or is acceptable, is called wrong, and all else is.
  claim (result is :wrong(_)) == @is_wrong(damage)
  claim if result is :wrong(answer) { answer != @output and not @allows(answer) }
  claim if result is :wrong(answer) { identical(@damaged(damage), some(answer)) }

  damaged = @damaged(damage) else return :impossible

  // The trees can't decide this, since reading fills in defaults, and a Set has no order.
  if damaged == @output { return :unchanged }
  tree = tree_of(damaged) else return :impossible
  if @expected.accepts(tree) { :allowed } else { :wrong(damaged) }
}

// Whether the user has declared this answer acceptable, in the words of ./acceptable.
pub spec fn Subject.allows(self, answer: T) -> Bool {
  tree_of(answer) is some(tree) and acceptable.is_acceptable(@tree, tree, [], @implied + @rules)
}

// Whether the damage gives an answer that's neither the correct output nor acceptable.
pub spec fn Subject.is_wrong(self, damage: Damage) -> Bool {
  @damaged(damage) is some(answer)
    and answer != @output
    and tree_of(answer) is some(tree)
    and not @expected.admits(tree)
}

// Returns the JSON of the answer that some damage gives.
pub spec fn Subject.json_after(self, damage: Damage) -> [u8] {
  if @damaged(damage) is some(answer) and text_of(answer) is some(text) { text.bytes } else { [] }
}

// Whether the damage gives a wrong answer, of which `passes` says `verdict`.
pub spec fn Subject.gets_verdict(
  self,
  damage: Damage,
  passes: fn(T) -> Bool,
  verdict: Bool,
) -> Bool {
  @is_wrong(damage) and @damaged(damage) is some(answer) and passes(answer) == verdict
}

// Whether the answer with this JSON is either listed, or was rejected by `passes`.
pub spec fn Subject.is_settled(
  self,
  answer: [u8],
  listed: [Damage],
  passes: fn(T) -> Bool,
) -> Bool {
  any damage: Damage {
    @is_wrong(damage)
      and @json_after(damage) == answer
      and (listed.has(damage) or @gets_verdict(damage, passes, false))
  }
}

// Whether that's true of each wrong answer that this damage gives.
pub spec fn Subject.are_settled(
  self,
  proposed: [Damage],
  listed: [Damage],
  passes: fn(T) -> Bool,
) -> Bool {
  every damage in proposed {
    if @is_wrong(damage) { @is_settled(@json_after(damage), listed, passes) }
  }
}
