// Small made-up choices, and the best plan for them, found by trying every plan.
import random
import ./aims { Choices }
import ./ranking { Match }

pub type Females = Int where 0 <= it <= 6
pub type Males = Int where 0 <= it <= 4

// Figures are drawn from a few that often tie, singly or in total, or differ by the least amount.
// A female's matches are in any order, so that the last aim can't lean on the others.
pub fn random_choices(seed: u64, females: Size, males: Size, max_limit: Size = 2) -> Choices {
  var rng = random.new(seed)
  figures = [0, 0, 1, 1 << 54, 1 << 55, (1 << 56) - 1][..1 + rng.below(6)]
  thin_in_four = rng.below(4)
  allowed = List.filled_by(females, _ => {
    var matches = List<Match>()
    for sire in 0..males {
      if rng.below(4) == 0 { continue }
      matches.push(Match {
        sire,
        inbreeding: figures[rng.below(figures.size)],
        evidence: if rng.below(4) < thin_in_four { :thin } else { :full },
        verdict: :related,
      })
    }

    rng.shuffle(edit matches)
    matches
  })

  Choices {
    allowed,
    limits: List.filled_by(males, _ => rng.below(max_limit + 1)),
    booked: List.filled(females, none),
  }
}

// Books about a third of the females, each to any of her males who still has room.
pub fn with_bookings(choices: Choices, seed: u64) -> Choices {
  var rng = random.new(~seed), room = choices.limits, booked = List<Size?>()
  for matches in choices.allowed {
    pick = rng.below(3 * matches.size + 1)
    if matches.get(pick) is some(judged) and room[judged.sire] > 0 {
      room[judged.sire] -= 1
      booked.push(pick)
    } else {
      booked.push(none)
    }
  }

  Choices { ..choices, booked }
}

fn matches_in(choices: Choices, picks: [Size]) -> List<Match> {
  List.filled_by(picks.size, at => choices.allowed[at].get(picks[at])).filter_map(each => each)
}

// Every plan that keeps the limits and the bookings, with the first female's best picks first, then
// the second's.
pub fn all_plans(choices: Choices) -> List<List<Size>> {
  var plans: List<List<Size>> = [[]]
  for female, matches in choices.allowed {
    plans = plans
      .flat_map(picks => List.filled_by(matches.size + 1, pick => picks + [Size(pick)]))
      .filter(picks => choices.booked[female] is none or choices.booked[female] == picks[female])
      .filter(picks => {
        used = matches_in(choices, picks)
        used.all(each => used.count(other => other.sire == each.sire) <= choices.limits[each.sire])
      })
  }

  plans
}

// The sort is stable, which settles the last aim.
pub fn best_plan(choices: Choices) -> List<Size> {
  all_plans(choices)
    .sorted_by(picks => {
      used = matches_in(choices, picks)
      (-used.size, used.count(each => each.evidence is :thin), used.sum(each => each.inbreeding))
    })[0]
}
