// Plans a season: which females are in it, which males each may have, and who gets whom.
import ./aims { Choices }
import ./allowed { allowed_for, are_all_allowed, is_allowed, may_cover }
import ./bookings { Booking, booked_picks, can_be_kept }
import ./kinship { Matrix }
import ./pedigree { Animal, Pedigree }
import ./ranking { Match }
import ./search

pub type PerMale = Int where 1 <= it <= 999

// The choices and the picks are in the same order as `dams`.
pub data Plan { dams: List<Size>, choices: Choices, picks: List<Size> }

pub fn Plan.match_for(self, female: Int) -> Match? { @choices.picked(female, @picks[female]) }

pub fn Plan.is_booked(self, female: Int) -> Bool { @choices.booked[female] is not none }

// She's in the plan, and has this male.
pub spec fn Plan.gives(self, dam: Int, sire: Int) -> Bool {
  @dams.has(dam) and every female, each in @dams {
    if each == dam { @choices.given(@picks, female)?.sire == sire }
  }
}

// The females who were asked for, or with none, all who are available, and any who are booked.
pub fn females(herd: Pedigree, asked: [Text], bookings: [Booking]) -> List<Size> {
  claim if succeeds { herd.is_in_order_of_id(result) }
  claim if succeeds {
    every at, animal in herd.animals {
      result.count_of(at)
        == if any booking in bookings { booking.dam == at } {
          1
        } else if asked.is_empty() {
          Int(animal.record.sex is :female and animal.record.is_available)
        } else {
          Int(any female in asked { herd.find(female, :female) == at })
        }
    }
  }

  named = asked.map(female => herd.find(female, :female))
  herd.by_id(at => {
    if bookings.any(booking => booking.dam == at) { return true }
    record = herd.animals[at].record
    if asked.is_empty() { record.sex is :female and record.is_available } else { named.has(at) }
  })
}

// The available males, in order of id. A plan can't use one who has an unknown parent.
pub data Males { usable: List<Size> = [], unusable: List<Size> = [] }

pub fn males(herd: Pedigree) -> Males {
  var found = Males {}
  for sire in herd.by_id(at => ranking.is_candidate(herd.animals[at])) {
    if herd.animals[sire].has_unknown_parent() {
      found.unusable.push(sire)
    } else {
      found.usable.push(sire)
    }
  }

  found
}

fn limit_for(animal: Animal, per_male: PerMale) -> Size {
  if animal.record.max_females is some(own) { Size(own) } else { per_male }
}

pub fn plan(
  herd: Pedigree,
  matrix: Matrix,
  dams: [Size],
  bookings: [Booking],
  per_male: PerMale,
) -> Plan {
  proved require matrix.is_for(herd)
  proved require every booking in bookings { dams.has(booking.dam) }
  claim succeeds == can_be_kept(herd, dams, bookings, per_male)
  claim if succeeds { result.dams == dams and result.choices.is_best(result.picks) }
  claim if succeeds {
    result.choices.allowed.size == dams.size and every female, matches in result.choices.allowed {
      are_all_allowed(matches, herd, dams[female])
        and matches == ranking.rank(herd, matrix, dams[female]).filter(is_allowed)
    }
  }

  claim if succeeds {
    result.choices.limits.size == herd.animals.size and every sire, animal in herd.animals {
      result.choices.limits[sire] == (animal.record.max_females else per_male)
    }
  }

  // A female is held to a male only if she's booked, and then he's the one whom she gets.
  claim if succeeds {
    every female, dam in dams {
      result.is_booked(female) == any booking in bookings { booking.dam == dam }
    }
  }

  claim if succeeds {
    every booking in bookings { result.gives(booking.dam, booking.sire) }
  }

  // The harm: a male is overworked, or a female is sent to one who's gone, unknown or close kin.
  claim if succeeds {
    every sire, animal in herd.animals {
      result.choices.females_of(result.picks, sire) <= (animal.record.max_females else per_male)
    }
  }

  claim if succeeds {
    every female, dam in dams {
      if result.match_for(female) is some(judged) {
        may_cover(herd, judged.sire, dam) and ranking.is_right(judged, herd, dam)
      }
    }
  }

  allowed = dams.map(dam => allowed_for(herd, matrix, dam))
  limits = herd.animals.map(animal => limit_for(animal, per_male))
  booked = booked_picks(herd, matrix, dams, allowed, limits, bookings)
  choices = Choices { allowed, limits, booked }
  Plan { dams, picks: search.best_picks(choices), choices }
}
