// The table that says what a conversion cost, and the lines that say which limits it was over.
import printf
import unicode { Align }
import ./limit { Limit }
import ./precision { Precision }
import ./tally { Category, Tally }

// `magnitude` is the largest finite one among the original elements, or 0 if no limit needs it.
pub data Row { name: Text, from: Precision, to: Precision, tally: Tally, magnitude: F32 = 0.0 }

pub fn Row.is_over(self, limit: Limit) -> Bool { limit.is_exceeded_by(@tally, @magnitude) }

pub fn Row.meets(self, limits: [Limit]) -> Bool { not limits.any(limit => @is_over(limit)) }

// `trials` has each tensor's row in each type that was tried, if there are limits.
pub data Costs { rows: List<Row>, trials: List<List<Row>> }

// A copy's report. If nothing fits, there's no copy, and only the costs are reported.
pub data Report { costs: Costs, input_size: Int, copy_size: Int }

// A name of more bytes than this juts out of its column, so that every line isn't padded to it.
const max_aligned_name = 200

fn Row.juts_out(self) -> Bool { @name.size > max_aligned_name }

// The table leaves out some invisible marks, which a name that juts out of it has as U+FFFD.
fn Row.shown_name(self) -> Text {
  if @juts_out() { return printf.replace_control_chars(@name) }
  unicode.format_table([[@name]], []).trim_suffix("\n")
}

// Returns the whole report, which has the sizes only if there are limits.
pub fn Report.format(self, limits: [Limit]) -> Text {
  var output = format_costs(@costs, limits)
  if not limits.is_empty() {
    output.add("size: {@input_size} bytes before, {@copy_size} after\n")
  }

  output
}

// Returns the table, and then a line for each limit that a tried type was over.
pub fn format_costs(costs: Costs, limits: [Limit]) -> Text {
  var output = format_table(costs.rows)
  for tried in costs.trials {
    for row in tried {
      for limit in limits {
        if row.is_over(limit) {
          output.add("{row.shown_name()}: {row.to.name} is over {limit}\n")
        }
      }
    }
  }

  output
}

// Returns a line for each tensor, between the headings and a line of totals.
pub fn format_table(rows: [Row]) -> Text {
  headings: List<Text> = ["tensor", "from", "to", "elements"]
  var lines: List<List<Text>> = [
    headings + Category.all.map(category => "{category.name}") + ["largest error"],
  ]
  for row in rows {
    name = if row.juts_out() { "" } else { row.name[..] }
    lines.push(cells(name, row.from.name, row.to.name, row.tally))
  }

  lines.push(cells("total", "-", "-", total_of(rows)))
  aligned = unicode.format_table(lines, List.filled(3, Align.left) + List.filled(7, Align.right))

  var output = ""
  for i, line in aligned.lines() {
    if rows.get(i - 1) is some(row) and row.juts_out() {
      output.add("{row.shown_name()}  {line.trim_start()}\n")
    } else {
      output.add("{line}\n")
    }
  }

  output
}

fn total_of(rows: [Row]) -> Tally {
  claim every category: Category {
    result.count(category) == rows.sum(row => row.tally.count(category))
  }

  // No tensor's error is larger than the total's, and one is that large.
  claim if every row in rows { row.tally.largest_error >= 0.0 } {
    (every row in rows { row.tally.largest_error <= result.largest_error })
      and (result.largest_error == 0.0
        or any row in rows { row.tally.largest_error == result.largest_error })
  }

  var total = Tally {}
  for row in rows { total = total.plus(row.tally) }

  total
}

fn cells(name: Str, from: Str, to: Str, tally: Tally) -> List<Text> {
  labels: List<Text> = [name, from, to, "{tally.total()}"]
  labels + Category.all.map(category => "{tally.count(category)}") + ["{tally.largest_error}"]
}
