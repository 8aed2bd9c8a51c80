import ./outcomes { rebuild }
import ./samples { customer, form }

// Compares the given number of customers who follow each script, with one space between columns.
fn lines_for(groups: [(Int, Str)]) -> List<Text> {
  customers = groups.flat_map(((count, script)) => List.filled(count, customer(script)))
  comparison_report(form(), rebuild(form(), customers), none)
    .lines()
    .map(each => each.words().list().join(" "))
}

test "counts have commas, and what rounds to zero has no sign" {
  idle = [(2000, "assign old"), (1000, "assign new")]
  expect lines_for(idle + [(1, "assign old, send")])
    .has("assigned 2,001 1 0.0% 1,000 0 0.0% 0.0 -0.2 to +0.2")
  expect lines_for([(2000, "assign old, send"), (2000, "assign new, send"), (3, "assign old")])
    .has("assigned 2,003 2,000 99.9% 2,000 2,000 100.0% +0.1 -0.1 to +0.4")
  expect signed(0) == "0.0" and signed(-1) == "-0.1" and signed(1000) == "+100.0"
}

test "each mixed customer is counted by their first crossover, in README.md's order" {
  lines = lines_for([
    (1, "download phone new, view phone, assign old, view tablet"),
    (2, "assign old, download phone new, view phone, view tablet"),
    (3, "download phone old, assign new, view phone"),
    (1200, "assign new, view phone, download phone, view phone"),
    (4, "assign old, view phone, assign new, download phone, view phone"),
    (5, "assign new, assign old, view phone"),
    (6, "download phone new, view phone, view tablet"),
    (7, "assign old, view phone"),
    (8, "assign old, assign new, view tablet, download phone, view phone"),
    (9, "assign old, assign new, view phone, download phone, view phone"),
  ])
  expect lines.last_items(9) == [
    "Why customers were mixed",
    "First crossover old new",
    "new_assignment 4 5",
    "caught_up 9 0",
    "other_device 8 0",
    "no_setting 0 1,200",
    "old_setting 0 3",
    "wrong_download 2 0",
    "not_assigned 1 0",
  ]
}

fn uneven_lines(groups: [(Int, Str)]) -> List<Text> {
  lines_for(groups).filter(each => each.starts_with("Uneven"))
}

test "each comparison is judged uneven by itself, whichever design has the larger share" {
  clean_trial = "assign new, download phone, view phone"
  expect uneven_lines([(20, "assign old, download phone new, view phone"), (20, clean_trial)])
    == ["Uneven: 0.0% of old are clean, but 100.0% of new, so that comparison may mislead."]
  expect uneven_lines([(20, "assign old"), (20, "assign new, view phone")])
    == ["Uneven: 0.0% of old are exposed, but 100.0% of new, so that comparison may mislead."]
}

test "groups are uneven from 3.29 standard errors apart" {
  // 0 of 7 and 6 of 8 are 3.293 apart, while 0 of 4 and 21 of 28 are 3.28998.
  expect uneven_lines([(7, "assign old"), (6, "assign new, view phone"), (2, "assign new")]).size
    == 1
  expect uneven_lines([(4, "assign old"), (21, "assign new, view phone"), (7, "assign new")]).size
    == 0
}

test "groups aren't uneven unless both designs have someone assigned" {
  expect uneven_lines([(50, each("assign old", "assign old, view phone", "assign new"))]) == []
}
