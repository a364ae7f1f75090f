// Why prices show that a plan is best. Take another plan that ties with it on the earlier aims. By
// the next aim, each female pays at least as much there, prices included, and the males take in no
// more, since those with a price were full. So the picks themselves cost at least as much.
part of aims

spec fn price_of(prices: [i128], sire: Int) -> Int {
  if 0 <= sire < prices.size { prices[sire] } else { 0 }
}

spec fn Choices.match_at(self, female: Int, pick: Int) -> Match? {
  if 0 <= female < @allowed.size { @allowed[female].get(pick) } else { none }
}

// This checks `cost`, so it numbers the aims for itself.
spec fn Choices.exact_cost(self, aim: Int, female: Int, pick: Int) -> Int {
  found = @match_at(female, pick)
  match aim {
    0 => Int(found is none)
    1 => Int(found is some(judged) and judged.evidence is :thin)
    2 => found?.inbreeding else 0
    else => if aim - 3 == female { pick } else { 0 }
  }
}

spec fn Choices.fee(self, prices: [i128], female: Int, pick: Int) -> Int {
  if @match_at(female, pick) is some(judged) { price_of(prices, judged.sire) } else { 0 }
}

spec fn Choices.exact_price(self, aim: Int, prices: [i128], female: Int, pick: Int) -> Int {
  @exact_cost(aim, female, pick) + @fee(prices, female, pick)
}

spec fn row_of(prices: [List<i128>], aim: Int) -> [i128] {
  if 0 <= aim < prices.size { prices[aim] } else { [] }
}

spec fn pick_of(picks: [Size], female: Int) -> Int {
  if 0 <= female < picks.size { picks[female] } else { 0 }
}

spec fn Choices.extra(
  self,
  prices: [List<i128>],
  aim: Int,
  female: Int,
  pick: Int,
  own: Int,
) -> Int {
  row = row_of(prices, aim)
  @exact_price(aim, row, female, pick) - @exact_price(aim, row, female, own)
}

spec fn Choices.is_no_cheaper(
  self,
  prices: [List<i128>],
  female: Int,
  pick: Int,
  own: Int,
) -> Bool {
  every aim in 0..prices.size {
    @extra(prices, aim, female, pick, own) >= 0
      or any earlier in 0..aim { @extra(prices, earlier, female, pick, own) != 0 }
  }
}

// A male's first price that isn't 0 is above 0, and then he's full.
spec fn Choices.is_priced_fairly(self, picks: [Size], prices: [List<i128>], sire: Int) -> Bool {
  0 <= sire < @limits.size and every aim in 0..prices.size {
    price = price_of(row_of(prices, aim), sire)
    price == 0
      or (price > 0 and @females_of(picks, sire) == @limits[sire])
      or any earlier in 0..aim { price_of(row_of(prices, earlier), sire) != 0 }
  }
}

spec fn Choices.are_prices_for(self, picks: [Size], prices: [List<i128>]) -> Bool {
  @is_possible(picks)
    and prices.size == 3 + @allowed.size
    and every sire in 0..@limits.size { @is_priced_fairly(picks, prices, sire) }
    and every female, own in picks {
      every pick in 0..=@allowed[female].size {
        if @keeps_booking(female, pick) { @is_no_cheaper(prices, female, pick, own) }
      }
    }
}

spec fn Choices.total(self, picks: [Size], aim: Int) -> Int {
  @females().sum(female => @exact_cost(aim, female, pick_of(picks, female)))
}

spec fn Choices.fees(self, picks: [Size], prices: [i128]) -> Int {
  @females().sum(female => @fee(prices, female, pick_of(picks, female)))
}

spec fn Choices.income(self, picks: [Size], prices: [i128], sire: Int) -> Int {
  price_of(prices, sire) * @females_of(picks, sire)
}

spec fn Choices.paid_to(self, picks: [Size], prices: [i128], female: Int, sire: Int) -> Int {
  if @given(picks, female) is some(judged) and judged.sire == sire {
    price_of(prices, sire)
  } else {
    0
  }
}

// What the females pay is what the males take in.
proof fn fees_are_income(choices: Choices, picks: [Size], prices: [i128]) {
  require picks.size == choices.allowed.size
  claim choices.fees(picks, prices)
    == range_list(0, choices.limits.size).sum(sire => choices.income(picks, prices, sire))

  sires = range_list(0, choices.limits.size)
  prove every female in choices.females() {
    choices.fee(prices, female, pick_of(picks, female))
      == sires.sum(sire => choices.paid_to(picks, prices, female, sire))
  } by {
    pays_one_sire(choices, picks, prices, female, choices.limits.size)
  }

  prove every sire in sires {
    choices.income(picks, prices, sire)
      == choices.females().sum(female => choices.paid_to(picks, prices, female, sire))
  } by {
    is_paid_by_each(choices, picks, prices, sire, choices.allowed.size)
  }

  sum_by_rows_or_columns(
    choices.females(),
    sires,
    (female, sire) => choices.paid_to(picks, prices, female, sire),
    female => choices.fee(prices, female, pick_of(picks, female)),
    sire => choices.income(picks, prices, sire),
  )
}

proof fn pays_one_sire(choices: Choices, picks: [Size], prices: [i128], female: Int, count: Int) {
  require count >= 0
  claim range_list(0, count).sum(sire => choices.paid_to(picks, prices, female, sire))
    == if choices.given(picks, female) is some(judged) and judged.sire < count {
      price_of(prices, judged.sire)
    } else {
      0
    }

  if count > 0 { pays_one_sire(choices, picks, prices, female, count - 1) }
}

proof fn is_paid_by_each(choices: Choices, picks: [Size], prices: [i128], sire: Int, count: Int) {
  require count >= 0
  claim range_list(0, count).sum(female => choices.paid_to(picks, prices, female, sire))
    == price_of(prices, sire) * range_list(0, count)
      .count(female => choices.given(picks, female) is some(judged) and judged.sire == sire)

  if count > 0 { is_paid_by_each(choices, picks, prices, sire, count - 1) }
}

// If no term is lower, the sum isn't, and it's only the same if every term is.
proof fn compare_sums(count: Int, low: fn(Int) -> Int, high: fn(Int) -> Int) {
  require count >= 0, every at in 0..count { low(at) <= high(at) }
  claim range_list(0, count).sum(low) <= range_list(0, count).sum(high)
  claim if range_list(0, count).sum(low) == range_list(0, count).sum(high) {
    every at in 0..count { low(at) == high(at) }
  }

  if count > 0 { compare_sums(count - 1, low, high) }
}

// By this aim each female pays the same in both plans, and a male with a price has as many females.
spec fn Choices.are_tied(
  self,
  picks: [Size],
  prices: [List<i128>],
  other: [Size],
  aim: Int,
) -> Bool {
  every female in 0..@allowed.size {
    @extra(prices, aim, female, pick_of(other, female), pick_of(picks, female)) == 0
  }
    and every sire in 0..@limits.size {
      price_of(row_of(prices, aim), sire) == 0
        or @females_of(other, sire) == @females_of(picks, sire)
    }
}

proof fn next_aim(choices: Choices, picks: [Size], prices: [List<i128>], other: [Size], aim: Int) {
  require choices.are_prices_for(picks, prices), choices.is_possible(other)
  require 0 <= aim < prices.size
  require every earlier in 0..aim { choices.are_tied(picks, prices, other, earlier) }
  claim choices.total(picks, aim) <= choices.total(other, aim)
  claim if choices.total(picks, aim) == choices.total(other, aim) {
    choices.are_tied(picks, prices, other, aim)
  }

  row = row_of(prices, aim)
  prove every female in 0..choices.allowed.size {
    choices.extra(prices, aim, female, pick_of(other, female), pick_of(picks, female)) >= 0
  }

  prove every sire in 0..choices.limits.size {
    choices.income(other, row, sire) <= choices.income(picks, row, sire)
  } by {
    prove choices.is_priced_fairly(picks, prices, sire)
  }

  compare_sums(
    choices.allowed.size,
    female => choices.exact_price(aim, row, female, pick_of(picks, female)),
    female => choices.exact_price(aim, row, female, pick_of(other, female)),
  )
  compare_sums(
    choices.limits.size,
    sire => choices.income(other, row, sire),
    sire => choices.income(picks, row, sire),
  )
  fees_are_income(choices, picks, row)
  fees_are_income(choices, other, row)
  prices_add_up(choices, picks, row, aim)
  prices_add_up(choices, other, row, aim)
}

proof fn prices_add_up(choices: Choices, picks: [Size], prices: [i128], aim: Int) {
  claim choices.females()
      .sum(female => choices.exact_price(aim, prices, female, pick_of(picks, female)))
    == choices.total(picks, aim) + choices.fees(picks, prices)
}

proof fn first_difference(
  choices: Choices,
  picks: [Size],
  prices: [List<i128>],
  other: [Size],
  aim: Int,
) {
  require choices.are_prices_for(picks, prices), choices.is_possible(other)
  require 0 <= aim < prices.size
  require every earlier in 0..aim {
    choices.total(picks, earlier) == choices.total(other, earlier)
  }

  claim choices.total(picks, aim) <= choices.total(other, aim)
  claim every earlier in 0..aim { choices.are_tied(picks, prices, other, earlier) }

  if aim > 0 {
    first_difference(choices, picks, prices, other, aim - 1)
    next_aim(choices, picks, prices, other, aim - 1)
  }

  next_aim(choices, picks, prices, other, aim)
}

proof fn totals_are_the_aims(choices: Choices, picks: [Size]) {
  require picks.size == choices.allowed.size
  claim choices.total(picks, 0) == picks.size - choices.with_sire(picks)
  claim choices.total(picks, 1) == choices.thin_matches(picks)
  claim choices.total(picks, 2) == choices.inbreeding(picks)
  claim every aim in 3..3 + picks.size { choices.total(picks, aim) == picks[aim - 3] } by {
    own_aim(choices, picks, aim, picks.size)
  }
}

proof fn own_aim(choices: Choices, picks: [Size], aim: Int, count: Int) {
  require aim >= 3, count >= 0
  claim range_list(0, count).sum(female => choices.exact_cost(aim, female, pick_of(picks, female)))
    == if aim - 3 < count { pick_of(picks, aim - 3) } else { 0 }

  if count > 0 { own_aim(choices, picks, aim, count - 1) }
}

proof fn none_is_better(choices: Choices, picks: [Size], prices: [List<i128>], other: [Size]) {
  require choices.are_prices_for(picks, prices), choices.is_possible(other)
  claim not choices.is_better(other, picks)

  totals_are_the_aims(choices, picks)
  totals_are_the_aims(choices, other)
  first_difference(choices, picks, prices, other, 0)
  if choices.with_sire(picks) != choices.with_sire(other) { return }
  first_difference(choices, picks, prices, other, 1)
  if choices.thin_matches(picks) != choices.thin_matches(other) { return }
  first_difference(choices, picks, prices, other, 2)
  if choices.inbreeding(picks) != choices.inbreeding(other) { return }
  prove every female in 0..picks.size {
    if every earlier in 0..female { other[earlier] == picks[earlier] } {
      picks[female] <= other[female]
    }
  } by {
    first_difference(choices, picks, prices, other, female + 3)
  }
}
