// Matings that are settled already: finding the animals, and checking that a plan can keep them.
import ./allowed { are_all_allowed, may_cover }
import ./kinship { Matrix }
import ./pedigree { Pedigree }
import ./ranking { Match }

pub data Booking { dam: Size, sire: Size }

// Why the bookings can't be kept.
pub type Clash =
  | two_males(dam: Size, sire: Size, other: Size)
  | not_allowed(dam: Size, judged: Match)
  | overbooked(sire: Size, females: Int, limit: Size)

// Finds each female and her male. Sorting them keeps their order from deciding which fault is
// shown.
pub fn find_bookings(herd: Pedigree, asked: [(Text, Text)]) -> List<Booking> {
  claim if succeeds {
    every booking in result { booking.dam < herd.animals.size }
  }

  claim if succeeds {
    every pair in asked {
      any booking in result {
        booking.dam == herd.find(pair.0, :female) and booking.sire == herd.find(pair.1, :male)
      }
    }
  }

  claim if succeeds {
    every booking in result {
      any pair in asked {
        booking.dam == herd.find(pair.0, :female) and booking.sire == herd.find(pair.1, :male)
      }
    }
  }

  asked.sorted().map(((female, male)) => {
    Booking { dam: herd.find(female, :female), sire: herd.find(male, :male) }
  })
}

spec fn is_booked_to(bookings: [Booking], dam: Int, sire: Int) -> Bool {
  any booking in bookings { booking.dam == dam and booking.sire == sire }
}

// All of her bookings, if she has any, are to the same male, and he's allowed.
spec fn has_one_allowed_male(herd: Pedigree, bookings: [Booking], dam: Int) -> Bool {
  every booking in bookings {
    if booking.dam == dam {
      may_cover(herd, booking.sire, dam) and every other in bookings {
        if other.dam == dam { other.sire == booking.sire }
      }
    }
  }
}

// No booked female has a second male or one who isn't allowed, and no male is booked beyond his
// limit.
pub spec fn can_be_kept(herd: Pedigree, dams: [Size], bookings: [Booking], per_male: Int) -> Bool {
  every dam in dams { has_one_allowed_male(herd, bookings, dam) }
    and every sire, animal in herd.animals {
      booked_for(dams, bookings, sire) <= (animal.record.max_females else per_male)
    }
}

spec fn booked_for(dams: [Size], bookings: [Booking], sire: Int) -> Int {
  range_list(0, dams.size).count(female => is_booked_to(bookings, dams[female], sire))
}

// A female has a pick only if she's booked, and it's of the male in each of her bookings.
spec fn is_booked_pick(pick: Int?, dam: Int, allowed: [Match], bookings: [Booking]) -> Bool {
  at = pick else return every booking in bookings { booking.dam != dam }
  0 <= at < allowed.size
    and is_booked_to(bookings, dam, allowed[at].sire)
    and every booking in bookings {
      if booking.dam == dam { booking.sire == allowed[at].sire }
    }
}

// Each female's pick, if she's booked. This fails unless every booking can be kept, and a fault in
// one female's bookings is shown ahead of a male who has too many.
pub fn booked_picks(
  herd: Pedigree,
  matrix: Matrix,
  dams: [Size],
  allowed: [List<Match>],
  limits: [Size],
  bookings: [Booking],
) -> List<Size?> {
  proved require matrix.is_for(herd), allowed.size == dams.size
  proved require every female, dam in dams { are_all_allowed(allowed[female], herd, dam) }
  claim if succeeds {
    result.size == dams.size and every female, dam in dams {
      is_booked_pick(result[female], dam, allowed[female], bookings)
    }
  }

  picks = List.filled_by(dams.size, female => {
    booked_pick(herd, matrix, dams[female], allowed[female], bookings)
  })

  check_room(dams, limits, bookings)
  picks
}

// The male in her first booking.
fn booked_sire(bookings: [Booking], dam: Size) -> Size? {
  bookings.first_where(booking => booking.dam == dam)?.sire
}

// The place of her booked male among her allowed matches, or none if she isn't booked.
fn booked_pick(
  herd: Pedigree,
  matrix: Matrix,
  dam: Size,
  allowed: [Match],
  bookings: [Booking],
) -> Size? {
  proved require matrix.is_for(herd), are_all_allowed(allowed, herd, dam)
  claim succeeds == has_one_allowed_male(herd, bookings, dam)
  claim if succeeds { is_booked_pick(result, dam, allowed, bookings) }

  sire = try booked_sire(bookings, dam)
  if bookings.first_where(booking => booking.dam == dam and booking.sire != sire) is some(other) {
    fail Clash.two_males(dam, sire, other.sire)
  }

  pick = allowed.find_where(judged => judged.sire == sire)
    else fail Clash.not_allowed(dam, ranking.judge(herd, matrix, sire, dam))
  pick
}

// Fails if a male is booked beyond his limit. It counts his females and not his bookings, since the
// same pair may be given twice.
fn check_room(dams: [Size], limits: [Size], bookings: [Booking]) {
  proved require every booking in bookings {
    if dams.has(booking.dam) { booked_sire(bookings, booking.dam) == booking.sire }
  }

  claim succeeds == every booking in bookings {
    booking.sire < limits.size and booked_for(dams, bookings, booking.sire) <= limits[booking.sire]
  }

  sires = dams.map(dam => booked_sire(bookings, dam))
  for booking in bookings {
    females = sires.count(sire => sire == booking.sire)
    limit = limits[booking.sire]
    if females > limit { fail Clash.overbooked(booking.sire, females, limit) }
  }
}
