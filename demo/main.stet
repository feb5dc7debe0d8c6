// Measures a plausible test of an invoice, and then the same test with the suggestions added.

import json { Json }
import strength { check }

type Payment = paid | open | late
data Line { item: Text, cents: Int }
data Invoice is Json { id: Text, payment: Payment, lines: List<Line>, total_cents: Int }

fn check_invoice(invoice: Invoice) {
  check("is open", invoice.payment == :open)
  check("adds up", invoice.total_cents == invoice.lines.sum(line => line.cents))
  check("names its items", invoice.lines.all(line => not line.item.is_empty()))
}

fn main() {
  invoice = Invoice {
    id: "inv-2041",
    payment: :open,
    lines: [Line { item: "Tea", cents: 450 }, Line { item: "Sample", cents: 0 }],
    total_cents: 450,
  }

  allowed: List<strength.Allowance> = [:anything("$.id"), :any_order("$.lines")]
  report = strength.measure(invoice, allowed, check_invoice)
  Console.print("{report}")

  improved = strength.measure(invoice, allowed, answer => {
    check_invoice(answer)
    for suggestion in report.suggestions { check("{suggestion}", suggestion.holds(answer)) }
  })

  Console.print("\nWith those assertions added:\n{improved}")
}
