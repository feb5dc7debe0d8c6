// This file is only here for its proofs, which need a particular type of output and particular
// assertions. These are the ones in the README's first example.

import ./scoring
import ./strength { Allowance, Report }

pub fn measure_order(outputs: [List<Int>], allowed: [Allowance]) -> List<Report<List<Int>>> {
  // If an assertion rejects a correct output, that's the failure, and nothing is scored.
  claim if not outputs.all(output => output.is_sorted()) {
    fails strength.Refusal.rejects_original(_) and scoring.score never called
  }

  strength.measure_all(
    outputs,
    allowed,
    (_, numbers) => strength.check("in order", numbers.is_sorted()),
  )
}
