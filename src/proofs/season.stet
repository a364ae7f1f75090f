// Why checking the booked females' picks is checking the bookings.
part of season

// If only the booked females have a sire, a male's share is the number who are booked to him.
proof fn counts_bookings(choices: Choices, picks: [Size], dams: [Size], bookings: [Booking]) {
  require dams.size == choices.allowed.size, picks.size == dams.size
  require every female, dam in dams {
    is_booked_pick(choices.booked[female], dam, choices.allowed[female], bookings)
      and picks[female] == (choices.booked[female] else choices.allowed[female].size)
  }

  claim every male in 0..choices.limits.size {
    choices.females_of(picks, male) == booked_for(dams, bookings, male)
  } by {
    count_same(
      range_list(0, dams.size),
      female => choices.given(picks, female) is some(judged) and judged.sire == male,
      female => is_booked_to(bookings, dams[female], male),
    )
  }
}
