// Turns a row into a stone with its distance, or says why the row's measurement can't be used.
import ./lengths { as_distance, number_text, rough_text }
import ./problems { Mistake }
import ./rules { Measurement, Rules }
import ./scorecard { Stone }
import ./stone_rows { Row }
import ./triangulation { Unresolved }

// The row has a measurement that can be resolved and isn't too far away.
pub spec fn is_measured(row: Row, rules: Rules) -> Bool {
  any measurement: Measurement {
    row.says(measurement) and rules.can_resolve(measurement) and not rules.is_too_far(measurement)
  }
}

// It has the row's own measurement, and the distance that's due for that.
pub spec fn is_stone_of(stone: Stone, row: Row, rules: Rules) -> Bool {
  opaque
  stone.file == row.file
    and stone.line == row.line
    and stone.label == row.stone.written
    and row.says(stone.measurement)
    and rules.charges(stone.measurement, stone.distance)
    and stone.is_fair_beside_miss(rules)
}

pub fn measure(row: Row, rules: Rules) -> Stone {
  claim succeeds == is_measured(row, rules)
  claim if succeeds { is_stone_of(result, row, rules) }

  measurement = row.measurement()
  distance = rules.distance(measurement) catch unresolved {
    fail Mistake { message: "can't triangulate a = {row.a}, b = {row.b}: {explain(unresolved)}" }
  }

  if distance > as_distance(rules.miss) {
    fail Mistake {
      message: "its distance, {rough_text(distance, 6)}, is more than the charge for a miss, "
        + "{number_text(rules.miss)}, so correct the reading or enter 'miss'",
    }
  }

  Stone { file: row.file, line: row.line, label: row.stone.written, measurement, distance }
}

fn explain(unresolved: Unresolved) -> Text {
  match unresolved {
    :no_position => "no position fits both readings"
    :none_covers(nearest) =>
      "neither position covers the pin (the nearer center is {rough_text(nearest)} from it)"
    :both_cover(first, second) =>
      "both positions cover the pin (centers {rough_text(first)} and {rough_text(second)} from it)"
  }
}
