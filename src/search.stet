// Finds the best plan, an aim at a time, by the shortest-path method for a minimum-cost flow.
//
// For each aim, every female first takes her cheapest pick. A male who then has too many passes
// some on, along the cheapest chain of moves, and his price rises to make those moves break even.
// Picks that end up dearer than a female's own, prices included, are closed to the later aims, and
// a male with a price has to stay full. That leaves just the plans that tie on the aims so far.
//
// std's min_cost_flow won't do, since its costs have 32 bits and a coefficient has 60.
import ./aims { Choices }

// Going without counts as one more male, who always has room. Each of a male's places is taken by a
// female or by a vacancy, which can move like a female, at no cost.
type Search {
  picks: List<Size>,
  open_picks: List<List<Size>>,
  sires: List<Size>,       // those whom any female may pick
  open_sires: List<Size>,  // those who may have a vacancy
  vacancies: List<Int>,
  surplus: List<Int>,  // a male's females and vacancies, less his limit
}

// A female changes her pick, or if there's none, a vacancy leaves the male.
data Move { from: Size, change: (Size, Size)? }

// The male who stands for going without. His position follows the last animal's.
fn nobody(choices: Choices) -> Size { choices.limits.size }

fn sire_for(choices: Choices, female: Size, pick: Size) -> Size {
  choices.picked(female, pick)?.sire else nobody(choices)
}

pub fn best_picks(choices: Choices) -> List<Size> {
  claim choices.is_best(result)

  (picks, prices) = propose(choices)
  if not choices.is_shown_best(picks, prices) { panic("the search ends with the best plan") }
  picks
}

// Returns the picks, and the prices for each aim.
fn propose(choices: Choices) -> (List<Size>, List<List<i128>>) {
  var search = Search.new(choices), all_prices = List<List<i128>>()
  for aim in 0..choices.aim_count() {
    prices = search.optimize(choices, aim)
    search.keep_ties(choices, aim, prices)
    all_prices.push(prices)
  }

  (search.picks, all_prices)
}

// Every female starts by going without. A booked one has only one pick open, so the first aim moves
// her there, and nothing moves her again. No male may have more bookings than his limit.
fn Search.new(choices: Choices) -> Search {
  var sires = Set.of([nobody(choices)])
  for matches in choices.allowed { sires.extend(matches.map(judged => judged.sire)) }

  // Every real male starts empty. `nobody` starts with all the females and has one place more, so
  // he's never full. That fits his price of 0, since only a full male may have any other.
  spare_place = 1
  Search {
    picks: List.filled_by(choices.allowed.size, female => choices.going_without(female)),
    open_picks: List.filled_by(choices.allowed.size, female => {
      if choices.booked[female] is some(settled) { return [settled] }
      List.filled_by(choices.going_without(female) + 1, pick => Size(pick))
    }),
    sires: sires.keys(),
    open_sires: sires.keys(),
    vacancies: choices.limits.map(limit => Int(limit)) + [spare_place],
    surplus: List.filled(nobody(choices) + 1, 0),
  }
}

// Returns each male's price.
fn Search.optimize(edit self, choices: Choices, aim: Size) -> List<i128> {
  var prices = List.filled(@surplus.size, i128(0))
  for female in 0..@picks.size {
    own = @picks[female]

    // On a tie she stays put, which saves time. One female's ranking costs the others nothing, and
    // they'd otherwise all crowd back to their first open picks, only to be moved again.
    pick = @open_picks[female].min_by(each => (choices.cost(aim, female, each), each != own))
      else panic("her own pick is open")
    from = sire_for(choices, female, own)
    @make(Move { from, change: (female, pick) }, sire_for(choices, female, pick))
  }

  while @surplus.find_where(surplus => surplus > 0) is some(sire) {
    @relieve(choices, aim, edit prices, sire)

    // Only differences matter, and going without has to stay free.
    base = prices[nobody(choices)]
    for each in @sires { prices[each] -= base }
  }

  prices
}

fn Search.make(edit self, move: Move, to: Size) {
  @surplus[move.from] -= 1
  @surplus[to] += 1
  if move.change is some((female, pick)) {
    @picks[female] = pick
  } else {
    @vacancies[move.from] -= 1
    @vacancies[to] += 1
  }
}

// Calls `visit` with each move away from a male, where it leads, and what it adds to the cost.
fn Search.each_move(
  self,
  choices: Choices,
  aim: Size,
  prices: [i128],
  from: Size,
  visit: fn(Move, Size, i128),
) {
  if @vacancies[from] > 0 {
    for to in @open_sires {
      visit(Move { from, change: none }, to, prices[to] - prices[from])
    }
  }

  for female, own in @picks {
    if sire_for(choices, female, own) != from { continue }
    paid = choices.priced(aim, prices, female, own)
    for pick in @open_picks[female] {
      extra = choices.priced(aim, prices, female, pick) - paid
      visit(Move { from, change: (female, pick) }, sire_for(choices, female, pick), extra)
    }
  }
}

// Makes the cheapest chain of moves from a male with a surplus to one who's short. The prices keep
// any move from costing less than nothing, so Dijkstra's algorithm finds it.
fn Search.relieve(edit self, choices: Choices, aim: Size, edit prices: List<i128>, start: Size) {
  var distances = List.filled(prices.size, i128.max_value())
  var arrivals = List<Move?>.filled(prices.size, none)
  var waiting = List<Size>(), passed = List<Size>(), sire = start
  distances[start] = 0
  while @surplus[sire] >= 0 {
    @each_move(choices, aim, prices, sire, (move, to, extra) => {
      if distances[sire] + extra < distances[to] {
        if arrivals[to] is none { waiting.push(to) }
        distances[to] = distances[sire] + extra
        arrivals[to] = move
      }
    })

    passed.push(sire)

    // Of males who are equally near, one who's short comes first, as he ends the chain at once. The
    // final plan is the same either way.
    nearest = waiting.find_min_by(each => (distances[each], @surplus[each]))
      else panic("a chain leads back to the last aim's plan")
    sire = waiting.swap_remove(nearest)
  }

  for each in passed { prices[each] += distances[sire] - distances[each] }
  while arrivals[sire] is some(move) {
    @make(move, sire)
    sire = move.from
  }
}

fn Search.keep_ties(edit self, choices: Choices, aim: Size, prices: [i128]) {
  for female, own in @picks {
    paid = choices.priced(aim, prices, female, own)
    @open_picks[female].retain(pick => choices.priced(aim, prices, female, pick) == paid)
  }

  @open_sires.retain(sire => prices[sire] == 0)
}
