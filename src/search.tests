import ./puzzles { Females, Males }
import ./ranking { Match }

test "the search finds the plan that trying them all does" (
  seed: u64,
  females: Females,
  males: Males,
) {
  choices = puzzles.random_choices(seed, females, males)
  expect best_picks(choices) == puzzles.best_plan(choices)
}

test "it does so when five females compete for three males" {
  for seed in 0..500 {
    choices = puzzles.random_choices(u64(seed), 5, 3)
    expect best_picks(choices) == puzzles.best_plan(choices)
  }
}

fn related(sire: Size, inbreeding: Int) -> Match {
  Match { sire, inbreeding, evidence: :full, verdict: :related }
}

// Each female but the last would rather have the next male, and the last can have only him.
test "one more female gets a sire, though it costs more inbreeding than an Int can hold" {
  worst = (1 << 56) - 1
  allowed =
    List.filled_by(200, at => [related(at + 1, 0), related(at, worst)][..].map(each => each))
  choices = Choices {
    allowed: allowed + [[related(200, 0)]],
    limits: List.filled(201, 1),
    booked: List.filled(201, none),
  }

  expect best_picks(choices) == List.filled(200, Size(1)) + [0]
}

test "the best plan's prices let no other plan pass the check" (seed: u64) {
  choices = puzzles.random_choices(seed, 4, 3)
  (best, prices) = propose(choices)
  roomy = Choices { ..choices, limits: List.filled(3, 4) }
  expect puzzles.all_plans(roomy).filter(picks => choices.is_shown_best(picks, prices)) == [best]
}

// These are too large to try every plan, so it's the check that judges them.
test "the search's plan passes the check for a larger herd, with room to spare or not" (seed: u64) {
  choices = puzzles.random_choices(seed, 40, 8, max_limit: 12)
  (picks, prices) = propose(choices)
  expect choices.is_shown_best(picks, prices)
}

test "a booking is kept, though it's her worse match and another female then goes without" {
  allowed: List<List<Match>> = [[related(0, 0)], [related(1, 0), related(0, 9)]]
  expect best_picks(Choices { allowed, limits: [1, 1], booked: [none, none] }) == [0, 0]
  expect best_picks(Choices { allowed, limits: [1, 1], booked: [none, 1] }) == [1, 1]
}

test "the search plans around bookings as trying every plan does" (
  seed: u64,
  females: Females,
  males: Males,
) {
  choices = puzzles.with_bookings(puzzles.random_choices(seed, females, males), seed)
  expect best_picks(choices) == puzzles.best_plan(choices)
}

test "no plan that breaks a booking passes the check" (seed: u64) {
  unbooked = puzzles.random_choices(seed, 4, 3)
  choices = puzzles.with_bookings(unbooked, seed)
  (best, prices) = propose(choices)
  expect puzzles.all_plans(unbooked).filter(picks => choices.is_shown_best(picks, prices)) == [best]
}

test "the search's plan passes the check for a larger herd with bookings" (seed: u64) {
  choices = puzzles.with_bookings(puzzles.random_choices(seed, 40, 8, max_limit: 12), seed)
  (picks, prices) = propose(choices)
  expect choices.is_shown_best(picks, prices)
}
