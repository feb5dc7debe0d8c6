// This file is only here for its proofs, which need a particular type of output and particular
// assertions. These are the ones in the README's first example.

import ./scoring
import ./strength { Allowance, Report }

pub fn measure_order(outputs: [List<Int>], allowed: [Allowance]) -> List<Report<List<Int>>> {
  // If an assertion rejects a correct output, that's the failure, and nothing is scored.
  claim if not outputs.all(output => output.is_sorted()) {
    fails strength.Refusal.rejects_original(_) and scoring.score never called
  }

  strength.measure_all(
    outputs,
    allowed,
    (_, numbers) => strength.check("in order", numbers.is_sorted()),
  )
}

// The other claims are about the package's insides. These say the same of what a user is given.
pub fn measure_one(output: List<Int>, allowed: [Allowance]) -> Report<List<Int>> {
  claim if succeeds {
    every damage in result.accepted { result.wrong_answer(damage) != output }
  }

  claim if succeeds {
    every suggestion in result.suggestions { suggestion.holds(output) }
  }

  claim if succeeds {
    every suggestion in result.suggestions {
      every damage in suggestion.catches { not suggestion.holds(result.wrong_answer(damage)) }
    }
  }

  strength.measure(output, allowed, numbers => strength.check("in order", numbers.is_sorted()))
}
