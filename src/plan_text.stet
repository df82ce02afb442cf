// Prints a plan.

part of plan

// Prints the stopping table, with a row for each step and a column for each level. A number is the
// steps to wait, "." is a stop, and "?" is a stop for too little evidence.
pub Plan is Shown {
  fn text(self) -> Text {
    levels = @scale.level_count()
    var rows: List<List<Text>> = [["step"] + List.filled_by(levels, level => "L{level}")]
    for step in 0..=@stakes.deadline {
      rows.push(["{step}"] + List.filled_by(levels, level => symbol(@look_up(step, level, :off))))
    }

    unicode.format_table(rows, List.filled(levels + 1, unicode.Align.right))
  }
}

fn symbol(advice: Advice) -> Text {
  if advice.wait() is some(steps) { return "{steps}" }
  if advice == :stop(:too_little_evidence) { "?" } else { "." }
}
