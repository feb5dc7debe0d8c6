// Writes a report for a person to read.

part of reports

// A wrong answer is shown beside its damage if its JSON is at most this many bytes.
const short_answer = 40

// A nudge to a long text quotes all of it, so an example is cut off after this many bytes.
const longest_example = 120

pub Report<T: Json + Equal + Owned> is Shown {
  fn text(self) -> Text { @summary() }
}

// Lists at most `max_rows` parts or suggestions in each section, and counts the rest.
pub fn Report.summary(self, max_rows: Size = 20) -> Text {
  unguarded = @unguarded()
  width = unguarded.first_items(max_rows).map(part => "{part.place}".char_count()).max() else 0
  sections = [
    @headline(),
    section("Unguarded parts", unguarded, max_rows, part => part_row(part, width)),
    section("Suggested assertions", @suggestions, max_rows, each => @suggestion_rows(each)),
    section("Parts that couldn't be filled", @unfilled, max_rows, place => "{place}"),
    section("Values that couldn't be damaged", @untested_values(), max_rows, place => "{place}"),
    section("Allowances that name no part", @unused_patterns(), max_rows, pattern => pattern),
  ]

  sections.filter(text => not text.is_empty()).join("\n\n")
}

fn Report.headline(self) -> Text {
  wrong = @caught() + @accepted.size
  noun = if wrong == 1 { "wrong answer" } else { "wrong answers" }
  scored = if wrong == 0 {
    "No damage gave a wrong answer."
  } else {
    "Caught {@caught()} of {wrong} {noun} ({@caught() * 100 / wrong}%)."
  }

  unchanged = @parts.sum(part => part.tally.unchanged)
  allowed = @parts.sum(part => part.tally.allowed)
  impossible = @parts.sum(part => part.tally.impossible)
  "{scored}\nNot counted: {unchanged} unchanged, {allowed} allowed, {impossible} impossible for the type."
}

fn section<Row>(title: Str, rows: [Row], max_rows: Size, write: fn(Row) -> Text) -> Text {
  if rows.is_empty() { return "" }
  var text = "{title}:"
  for row in rows.first_items(max_rows) { text.add("\n  {write(row)}") }
  if rows.size > max_rows { text.add("\n  and {rows.size - max_rows} more") }
  text
}

fn part_row(part: Part, width: Int) -> Text {
  wrong = part.tally.accepted + part.tally.caught
  "{"{part.place}".pad_end(width)}  accepts {part.tally.accepted} of {wrong}"
}

// Gives one example of each kind of damage that the suggestion catches.
fn Report.suggestion_rows(self, suggestion: Suggestion) -> Text {
  var text = "{suggestion}"
  for kind in Kind.all {
    alike = suggestion.catches.filter(damage => damage.kind() == kind)
    example = alike.first() else continue
    text.add("\n    catches: {clipped("{example}")}")
    if conversions.tree_of(@wrong_answer(example))?.json() is some(answer)
        and answer.size <= short_answer {
      text.add(", giving {answer}")
    }

    if alike.size > 1 { text.add(" (and {alike.size - 1} more)") }
  }

  text
}

fn clipped(text: Str) -> Text {
  if text.size <= longest_example { text } else { "{text.first_bytes(longest_example)}…" }
}

// An untested record is usual, and says nothing of its fields, so only innermost parts are listed.
fn Report.untested_values(self) -> List<Place> {
  var found = List<Place>()
  for at, part in @parts {
    has_parts = @parts.get(at + 1) is some(next) and next.place.steps.size > part.place.steps.size
    is_listed = @unfilled.has(part.place)
    if part.status() == :untested and not has_parts and not is_listed { found.push(part.place) }
  }

  found
}
