// What makes one way of sharing out the males better than another.
//
// Here and wherever a plan is made or shown, three kinds of number name things:
// - A `sire` or a `dam` is an animal's position in the pedigree.
// - A `female` is her place among the plan's females, so her position is `dams[female]`.
// - A `pick` is a place among her allowed matches, or else it's `going_without`.
part proofs/aims

import ./ranking { Match }

// `allowed` has each female's matches, in the order of her ranking, and `limits` has the most
// females that each animal of the pedigree may have. A plan is a list of picks, one for each
// female. `booked` has each female's pick, if that's settled already.
pub data Choices { allowed: List<List<Match>>, limits: List<Size>, booked: List<Size?> }
  where booked.size == allowed.size and every matches in allowed {
    every judged in matches { judged.sire < limits.size }
  }

// The match that a plan gives a female.
pub spec fn Choices.given(self, picks: [Size], female: Int) -> Match? {
  if not (0 <= female < min(picks.size, @allowed.size)) { return none }
  @allowed[female].get(picks[female])
}

spec fn Choices.females(self) -> [Int] { range_list(0, @allowed.size) }

pub spec fn Choices.females_of(self, picks: [Size], sire: Int) -> Int {
  @females().count(female => @given(picks, female) is some(judged) and judged.sire == sire)
}

spec fn Choices.keeps_booking(self, female: Int, pick: Int) -> Bool {
  if @booked.get(female) is some(some(settled)) { pick == settled } else { true }
}

spec fn Choices.is_within_limits(self, picks: [Size]) -> Bool {
  every sire, limit in @limits { @females_of(picks, sire) <= limit }
}

// The plans that the aims choose among.
spec fn Choices.is_possible(self, picks: [Size]) -> Bool {
  picks.size == @allowed.size
    and every female, pick in picks { pick <= @allowed[female].size }
    and every female, pick in picks { @keeps_booking(female, pick) }
    and @is_within_limits(picks)
}

spec fn Choices.with_sire(self, picks: [Size]) -> Int {
  @females().count(female => @given(picks, female) is not none)
}

spec fn Choices.thin_matches(self, picks: [Size]) -> Int {
  @females().count(female => @given(picks, female) is some(judged) and judged.evidence is :thin)
}

spec fn Choices.inbreeding(self, picks: [Size]) -> Int {
  @females().sum(female => @given(picks, female)?.inbreeding else 0)
}

// The breeder's four aims, each only breaking ties in those before it.
spec fn Choices.is_better(self, a: [Size], b: [Size]) -> Bool {
  if @with_sire(a) != @with_sire(b) { return @with_sire(a) > @with_sire(b) }
  if @thin_matches(a) != @thin_matches(b) { return @thin_matches(a) < @thin_matches(b) }
  if @inbreeding(a) != @inbreeding(b) { return @inbreeding(a) < @inbreeding(b) }
  any female in 0..min(a.size, b.size) {
    a[female] < b[female] and every earlier in 0..female { a[earlier] == b[earlier] }
  }
}

pub spec fn Choices.is_best(self, picks: [Size]) -> Bool {
  @is_possible(picks) and every other: List<Size> {
    if @is_possible(other) { not @is_better(other, picks) }
  }
}

// The pick that leaves her without a sire. It follows her last match, as she'd rather have any
// male.
pub fn Choices.going_without(self, female: Int) -> Size { @allowed[female].size }

pub fn Choices.picked(self, female: Int, pick: Int) -> Match? { @allowed[female].get(pick) }

// The breeder's first three aims are about the whole plan. Her fourth is one aim for each female.
type Aim = most_with_sire | fewest_thin | least_inbreeding | own_ranking(female: Int)

const herd_aims = 3

pub fn Choices.aim_count(self) -> Int { herd_aims + @allowed.size }

// The search and the prices number the aims, from the one that matters most.
table numbered_aim(aim: Size) -> Aim {
  0    => :most_with_sire
  1    => :fewest_thin
  2    => :least_inbreeding
  else => :own_ranking(aim - herd_aims)
}

// What one pick costs by one aim. The best plan has the lowest total by the first aim that differs.
pub fn Choices.cost(self, aim: Size, female: Int, pick: Int) -> Int {
  match numbered_aim(aim) {
    :most_with_sire => Int(@picked(female, pick) is none)
    :fewest_thin => Int(@picked(female, pick) is some(judged) and judged.evidence is :thin)
    :least_inbreeding => @picked(female, pick)?.inbreeding else 0
    :own_ranking(chooser) => if female == chooser { pick } else { 0 }
  }
}

// A pick's cost by one aim, with the price that the aim puts on its male.
pub fn Choices.priced(self, aim: Size, prices: [i128], female: Int, pick: Int) -> i128 {
  claim result == @exact_price(aim, prices, female, pick)

  price = if @picked(female, pick) is some(judged) { prices[judged.sire] } else { 0 }
  price + @cost(aim, female, pick)
}

// How many females a male has.
pub fn Choices.share(self, picks: [Size], sire: Int) -> Int {
  claim if picks.size == @allowed.size { result == @females_of(picks, sire) }

  var count = 0
  for female, pick in picks {
    invariant count == range_list(0, female)
      .count(each => @given(picks, each) is some(judged) and judged.sire == sire)

    if @picked(female, pick) is some(judged) and judged.sire == sire { count += 1 }
  }

  count
}

// `prices` has a price for each aim and male. They show that no plan is better, if the plan keeps
// to the limits, each female has her booked pick or else her cheapest at those prices, and only
// full males have a price.
pub fn Choices.is_shown_best(self, picks: [Size], prices: [List<i128>]) -> Bool {
  claim if result { @is_best(picks) }

  if picks.size != @allowed.size or prices.size != @aim_count() { return false }
  for sire, limit in @limits {
    invariant every earlier in 0..sire {
      @females_of(picks, earlier) <= @limits[earlier] and @is_priced_fairly(picks, prices, earlier)
    }

    share = @share(picks, sire)
    if share > limit { return false }
    if prices.find_where(row => row[sire] != 0) is some(aim) {
      if prices[aim][sire] < 0 or share < limit { return false }
    }
  }

  for female, own in picks {
    invariant every earlier in 0..female {
      picks[earlier] <= @allowed[earlier].size
        and @keeps_booking(earlier, picks[earlier])
        and every pick in 0..=@allowed[earlier].size {
          if @keeps_booking(earlier, pick) { @is_no_cheaper(prices, earlier, pick, picks[earlier]) }
        }
    }

    if own > @going_without(female) { return false }
    if @booked[female] is some(settled) {
      if own != settled { return false }
      continue
    }

    for pick in 0..@going_without(female) + 1 {
      invariant every earlier in 0..pick { @is_no_cheaper(prices, female, earlier, own) }

      if @is_cheaper(prices, female, pick, own) { return false }
    }
  }

  prove every other: List<Size> {
    if @is_possible(other) { not @is_better(other, picks) }
  } by {
    none_is_better(self, picks, prices, other)
  }

  true
}

fn Choices.is_cheaper(self, prices: [List<i128>], female: Int, pick: Int, own: Int) -> Bool {
  claim result or @is_no_cheaper(prices, female, pick, own)

  for aim, row in prices {
    extra = @priced(aim, row, female, pick) - @priced(aim, row, female, own)
    if extra != 0 { return extra < 0 }
  }

  false
}
