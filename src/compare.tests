import ./outcomes { rebuild }
import ./samples { customer, form }

// Compares the given number of customers who follow each script, with one space between columns.
fn lines_for(groups: [(Int, Str)]) -> List<Text> {
  customers = groups.flat_map(((count, script)) => List.filled(count, customer(script)))
  compare(form(), rebuild(form(), customers)).lines().map(each => each.words().list().join(" "))
}

test "counts have commas, and what rounds to zero has no sign" {
  idle = [(2000, "assign old"), (1000, "assign new")]
  expect lines_for(idle + [(1, "assign old, send")])
    .has("assigned 2,001 1 0.0% 1,000 0 0.0% 0.0 -0.2 to +0.2")
  expect lines_for([(2000, "assign old, send"), (2000, "assign new, send"), (3, "assign old")])
    .has("assigned 2,003 2,000 99.9% 2,000 2,000 100.0% +0.1 -0.1 to +0.4")
  expect signed(0) == "0.0" and signed(-1) == "-0.1" and signed(1000) == "+100.0"
}
