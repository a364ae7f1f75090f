// What makes one way of sharing out the males better than another.
import ./ranking { Match }

// `allowed` has each female's matches, in the order of her ranking, and `limits` has the most
// females that each animal of the pedigree may have. A plan is a list of picks, one for each
// female. A pick is a place among her matches, or the place after the last if she goes without.
pub data Choices { allowed: List<List<Match>>, limits: List<Size> }

pub fn Choices.picked(self, female: Int, pick: Int) -> Match? { @allowed[female].get(pick) }

// Three aims are about the whole plan, and then each female's place in her ranking is one more.
const herd_aims = 3

pub fn Choices.aim_count(self) -> Int { herd_aims + @allowed.size }

// What one pick costs by one aim. The best plan has the lowest total by the first aim that differs.
pub fn Choices.cost(self, aim: Int, female: Int, pick: Int) -> Int {
  if aim >= herd_aims {
    return if aim - herd_aims == female { pick } else { 0 }
  }

  judged = @picked(female, pick) else return Int(aim == 0)
  match aim {
    0 => 0
    1 => Int(judged.evidence is :thin)
    else => judged.inbreeding
  }
}

// A pick's cost by one aim, with the price that the aim puts on its male.
pub fn Choices.priced(self, aim: Int, prices: [i128], female: Int, pick: Int) -> i128 {
  price = if @picked(female, pick) is some(judged) { prices[judged.sire] } else { 0 }
  price + @cost(aim, female, pick)
}

// How many females a male has.
pub fn Choices.share(self, picks: [Size], male: Int) -> Int {
  var count = 0
  for female, pick in picks {
    if @picked(female, pick) is some(judged) and judged.sire == male { count += 1 }
  }

  count
}

// `prices` has a price for each aim and male. They show that no plan is better, if the plan keeps
// to the limits, each female has her cheapest pick at those prices, and only full males have a
// price.
pub fn Choices.is_shown_best(self, picks: [Size], prices: [List<i128>]) -> Bool {
  if picks.size != @allowed.size or prices.size != @aim_count() { return false }
  for male, limit in @limits {
    share = @share(picks, male)
    if share > limit { return false }
    if prices.find_where(row => row[male] != 0) is some(aim) {
      if prices[aim][male] < 0 or share < limit { return false }
    }
  }

  for female, own in picks {
    if own > @allowed[female].size { return false }
    for pick in 0..=@allowed[female].size {
      if @is_cheaper(prices, female, pick, own) { return false }
    }
  }

  true
}

fn Choices.is_cheaper(self, prices: [List<i128>], female: Int, pick: Int, own: Int) -> Bool {
  for aim, row in prices {
    extra = @priced(aim, row, female, pick) - @priced(aim, row, female, own)
    if extra != 0 { return extra < 0 }
  }

  false
}
