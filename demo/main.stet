// Makes up 2,000 engine test runs with forty readings each, and finds the two faults hidden in
// them.
import random
import subspace

fn reading_names() -> List<Text> {
  named: List<Text> = ["speed", "oil_temp", "vibration", "fuel_flow", "voltage"]
  named + List.filled_by(35, i => "sensor_{i + 1}")
}

fn made_up_run(run: Int, edit rng: random.Rng) -> List<F64?> {
  var readings = List.filled_by(40, _ => 100.0 * rng.float())
  if run < 120 {  // A worn bearing.
    readings[0] = 72.0 + 2.0 * rng.normal()
    readings[1] = 88.0 + 2.0 * rng.normal()
    readings[2] = 35.0 + 2.0 * rng.normal()
  }

  if 90 <= run < 240 {  // A weak pump. Thirty runs have both faults.
    readings[3] = 15.0 + 2.0 * rng.normal()
    readings[4] = 46.0 + 2.0 * rng.normal()
  }

  // One reading in fifty is lost.
  readings.map(reading => if rng.chance(0.02) { none } else { some(reading) })
}

fn main() {
  var rng = random.new(7)
  runs = List.filled_by(2000, run => made_up_run(run, edit rng))

  groups = match subspace.find_groups(reading_names(), runs) {
    :complete(found) => found
    :cut_short(found) => {
      Console.print("The search ran out of steps, so there may be more groups than these.")
      found
    }
  }

  for group in groups {
    Console.print("{group}")
    Console.print("  columns: {group.columns.join(", ")}")
    Console.print("  at least {group.density.floor()} times as dense as independence predicts")
    Console.print("  first members: {group.members.first_items(5)}")
  }

  in_several = runs.count(run => groups.count(group => group.description.fits(run)) > 1)
  Console.print("{in_several} runs are in more than one group.")
}
