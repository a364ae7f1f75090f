// Plans a season: which females are in it, which males each may have, and who gets whom.
part proofs/season

import ./aims { Choices }
import ./allowed { allowed_for, are_all_allowed, is_allowed, may_cover }
import ./kinship { Matrix }
import ./pedigree { Pedigree }
import ./ranking { Match }
import ./search

pub type PerMale = Int where 1 <= it <= 999

pub data Booking { dam: Size, sire: Size }

// Why the bookings can't be kept.
pub type Clash =
  | two_males(dam: Size, sire: Size, other: Size)
  | not_allowed(dam: Size, judged: Match)
  | overbooked(sire: Size, females: Int, limit: Size)

// The choices and the picks are in the same order as `dams`.
pub data Plan { dams: List<Size>, choices: Choices, picks: List<Size> }

pub fn Plan.match_for(self, female: Int) -> Match? { @choices.picked(female, @picks[female]) }

pub fn Plan.is_booked(self, female: Int) -> Bool { @choices.booked[female] is not none }

// She's in the plan, and has this male.
pub spec fn Plan.gives(self, dam: Int, sire: Int) -> Bool {
  @dams.has(dam) and every female, each in @dams {
    if each == dam { @choices.given(@picks, female)?.sire == sire }
  }
}

// Finds each female and her male. Sorting them keeps their order from deciding which fault is
// shown.
pub fn find_bookings(herd: Pedigree, asked: [(Text, Text)]) -> List<Booking> {
  claim if succeeds {
    every booking in result { booking.dam < herd.animals.size }
  }

  claim if succeeds {
    every pair in asked {
      any booking in result {
        booking.dam == herd.find(pair.0, :female) and booking.sire == herd.find(pair.1, :male)
      }
    }
  }

  claim if succeeds {
    every booking in result {
      any pair in asked {
        booking.dam == herd.find(pair.0, :female) and booking.sire == herd.find(pair.1, :male)
      }
    }
  }

  asked.sorted().map(((female, male)) => {
    Booking { dam: herd.find(female, :female), sire: herd.find(male, :male) }
  })
}

// The females who were asked for, or with none, all who are available, and any who are booked.
pub fn females(herd: Pedigree, asked: [Text], bookings: [Booking]) -> List<Size> {
  claim if succeeds { herd.is_in_order_of_id(result) }
  claim if succeeds {
    every at, animal in herd.animals {
      result.count_of(at)
        == if any booking in bookings { booking.dam == at } {
          1
        } else if asked.is_empty() {
          Int(animal.record.sex is :female and animal.record.is_available)
        } else {
          Int(any female in asked { herd.find(female, :female) == at })
        }
    }
  }

  named = asked.map(female => herd.find(female, :female))
  herd.by_id(at => {
    if bookings.any(booking => booking.dam == at) { return true }
    record = herd.animals[at].record
    if asked.is_empty() { record.sex is :female and record.is_available } else { named.has(at) }
  })
}

spec fn is_booked_to(bookings: [Booking], dam: Int, sire: Int) -> Bool {
  any booking in bookings { booking.dam == dam and booking.sire == sire }
}

// All of her bookings, if she has any, are to the same male, and he's allowed.
spec fn has_one_allowed_male(herd: Pedigree, bookings: [Booking], dam: Int) -> Bool {
  every booking in bookings {
    if booking.dam == dam {
      may_cover(herd, booking.sire, dam) and every other in bookings {
        if other.dam == dam { other.sire == booking.sire }
      }
    }
  }
}

// No booked female has a second male or one who isn't allowed, and no male is booked beyond his
// limit.
spec fn can_be_kept(herd: Pedigree, dams: [Size], bookings: [Booking], per_male: Int) -> Bool {
  every dam in dams { has_one_allowed_male(herd, bookings, dam) }
    and every male, animal in herd.animals {
      booked_for(dams, bookings, male) <= (animal.record.max_females else per_male)
    }
}

spec fn booked_for(dams: [Size], bookings: [Booking], male: Int) -> Int {
  range_list(0, dams.size).count(female => is_booked_to(bookings, dams[female], male))
}

// A female has a pick only if she's booked, and it's of the male in each of her bookings.
spec fn is_booked_pick(pick: Int?, dam: Int, allowed: [Match], bookings: [Booking]) -> Bool {
  at = pick else return every booking in bookings { booking.dam != dam }
  0 <= at < allowed.size
    and is_booked_to(bookings, dam, allowed[at].sire)
    and every booking in bookings {
      if booking.dam == dam { booking.sire == allowed[at].sire }
    }
}

// The place of her booked male among her allowed matches, or none if she isn't booked.
fn booked_pick(
  herd: Pedigree,
  matrix: Matrix,
  dam: Size,
  allowed: [Match],
  bookings: [Booking],
) -> Size? {
  proved require matrix.is_for(herd), are_all_allowed(allowed, herd, dam)
  claim succeeds == has_one_allowed_male(herd, bookings, dam)
  claim if succeeds { is_booked_pick(result, dam, allowed, bookings) }

  sire = try bookings.first_where(booking => booking.dam == dam)?.sire
  if bookings.first_where(booking => booking.dam == dam and booking.sire != sire) is some(other) {
    fail Clash.two_males(dam, sire, other.sire)
  }

  pick = allowed.find_where(judged => judged.sire == sire)
    else fail Clash.not_allowed(dam, ranking.judge(herd, matrix, sire, dam))
  pick
}

// The plan in which only the booked females have a sire.
fn only_booked(choices: Choices) -> List<Size> {
  List.filled_by(choices.allowed.size, female => {
    choices.booked[female] else choices.allowed[female].size
  })
}

// Fails if these picks take a booked male over his limit.
fn check_room(choices: Choices, picks: [Size], bookings: [Booking]) {
  proved require picks.size == choices.allowed.size
  claim succeeds == every booking in bookings {
    booking.sire < choices.limits.size
      and choices.females_of(picks, booking.sire) <= choices.limits[booking.sire]
  }

  for booking in bookings {
    share = choices.share(picks, booking.sire)
    limit = choices.limits[booking.sire]
    if share > limit { fail Clash.overbooked(booking.sire, share, limit) }
  }
}

pub fn plan(
  herd: Pedigree,
  matrix: Matrix,
  dams: [Size],
  bookings: [Booking],
  per_male: PerMale,
) -> Plan {
  proved require matrix.is_for(herd)
  proved require every booking in bookings { dams.has(booking.dam) }
  claim succeeds == can_be_kept(herd, dams, bookings, per_male)
  claim if succeeds { result.dams == dams and result.choices.is_best(result.picks) }
  claim if succeeds {
    result.choices.allowed.size == dams.size and every female, matches in result.choices.allowed {
      are_all_allowed(matches, herd, dams[female])
        and matches == ranking.rank(herd, matrix, dams[female]).filter(is_allowed)
    }
  }

  claim if succeeds {
    result.choices.limits.size == herd.animals.size and every male, animal in herd.animals {
      result.choices.limits[male] == (animal.record.max_females else per_male)
    }
  }

  // A female is held to a male only if she's booked, and then he's the one whom she gets.
  claim if succeeds {
    every female, dam in dams {
      result.is_booked(female) == any booking in bookings { booking.dam == dam }
    }
  }

  claim if succeeds {
    every booking in bookings { result.gives(booking.dam, booking.sire) }
  }

  // The harm: a male is overworked, or a female is sent to one who's gone, unknown or close kin.
  claim if succeeds {
    every male, animal in herd.animals {
      result.choices.females_of(result.picks, male) <= (animal.record.max_females else per_male)
    }
  }

  claim if succeeds {
    every female, dam in dams {
      if result.match_for(female) is some(judged) {
        may_cover(herd, judged.sire, dam) and ranking.is_right(judged, herd, dam)
      }
    }
  }

  allowed = dams.map(dam => allowed_for(herd, matrix, dam))
  booked = List.filled_by(dams.size, female => {
    booked_pick(herd, matrix, dams[female], allowed[female], bookings)
  })

  choices = Choices {
    allowed,
    limits: herd.animals.map(animal => {
      if animal.record.max_females is some(own) { Size(own) } else { per_male }
    }),
    booked,
  }

  settled = only_booked(choices)
  proof counts_bookings(choices, settled, dams, bookings)
  check_room(choices, settled, bookings)
  Plan { dams, picks: search.best_picks(choices), choices }
}
