import ./puzzles { Females, Males }
import ./ranking { Match }

// A test that calls this runs both ways: with some females booked, and with none.
fn with_or_without_bookings(choices: Choices, seed: u64) -> Choices {
  is_booked = each(true, false)
  if is_booked { puzzles.with_bookings(choices, seed) } else { choices }
}

test "the search finds the plan that trying them all does, with bookings or without" (
  seed: u64,
  females: Females,
  males: Males,
) {
  choices = with_or_without_bookings(puzzles.random_choices(seed, females, males), seed)
  expect best_picks(choices) == puzzles.best_plan(choices)
}

test "the search finds the best plan when five females compete for three males" {
  for seed in 0..500 {
    choices = puzzles.random_choices(u64(seed), 5, 3)
    expect best_picks(choices) == puzzles.best_plan(choices)
  }
}

fn related(sire: Size, inbreeding: Int) -> Match {
  Match { sire, inbreeding, evidence: :full, verdict: :related }
}

// Each female but the last would rather have the next male, and the last can have only him.
test "one more female gets a sire, though it costs more inbreeding than an Int can hold" {
  worst = (1 << 56) - 1
  allowed =
    List.filled_by(200, at => [related(at + 1, 0), related(at, worst)][..].map(each => each))
  choices = Choices {
    allowed: allowed + [[related(200, 0)]],
    limits: List.filled(201, 1),
    booked: List.filled(201, none),
  }

  expect best_picks(choices) == List.filled(200, Size(1)) + [0]
}

test "no other plan passes at the best plan's prices, with bookings or without" (seed: u64) {
  unbooked = puzzles.random_choices(seed, 4, 3)

  // These include the plans that break a limit or a booking.
  plans = puzzles.all_plans(Choices { ..unbooked, limits: List.filled(3, 4) })
  choices = with_or_without_bookings(unbooked, seed)
  (best, prices) = propose(choices)
  expect plans.filter(picks => choices.is_shown_best(picks, prices)) == [best]
}

// These are too large to try every plan, so it's the check that judges them. Some have room to
// spare, and some don't. A test this heavy has its runs cut short, so each way has its own test.
fn larger_herd(seed: u64) -> Choices { puzzles.random_choices(seed, 40, 8, max_limit: 12) }

fn passes_check(choices: Choices) -> Bool {
  (picks, prices) = propose(choices)
  choices.is_shown_best(picks, prices)
}

test "the search's plan passes the check for a larger herd" (seed: u64) {
  expect passes_check(larger_herd(seed))
}

test "the search's plan passes the check for a larger herd with bookings" (seed: u64) {
  expect passes_check(puzzles.with_bookings(larger_herd(seed), seed))
}

test "a booking is kept, though it's her worse match and another female then goes without" {
  allowed: List<List<Match>> = [[related(0, 0)], [related(1, 0), related(0, 9)]]
  expect best_picks(Choices { allowed, limits: [1, 1], booked: [none, none] }) == [0, 0]
  expect best_picks(Choices { allowed, limits: [1, 1], booked: [none, 1] }) == [1, 1]
}
