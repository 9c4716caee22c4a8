const limit = Limit { max_nights: 5, nights_away: 2 }

fn stay(check_in: Night, check_out: Night) -> Stay { Stay { check_in, check_out } }

// Returns the nights that go over if a camper who has `held` books `wanted` too.
fn nights_over(held: List<Stay>, wanted: Stay) -> List<Night> {
  limit.overrun(held, held + [wanted])?.nights_over else []
}

test "a stay may be as long as the cap" {
  expect nights_over([], stay(0, 5)) == []
  expect nights_over([], stay(0, 7)) == [5, 6]
}

test "short pieces add up, in whatever order they were booked" {
  expect nights_over([stay(3, 5), stay(0, 1), stay(1, 3)], stay(5, 6)) == [5]
}

test "the count starts over only after enough nights away" {
  expect nights_over([stay(0, 5)], stay(6, 8)) == [6, 7]
  expect nights_over([stay(0, 5)], stay(7, 12)) == []
}

test "the nights of a short break aren't counted" {
  expect nights_over([stay(0, 3)], stay(4, 6)) == []
}

test "a stay that fills a gap is judged on the whole run" {
  held = [stay(0, 3), stay(6, 9)]
  expect limit.overrun(held, held + [stay(4, 5)])
    == Overrun { run: [0, 1, 2, 4, 6, 7, 8], nights_over: [7, 8] }
}

test "a night on two sites counts once" { expect nights_over([stay(0, 5)], stay(0, 5)) == [] }

test "a run from before the limit was tightened may shrink, but can't gain a night" {
  held: List<Stay> = [stay(0, 9)]
  expect limit.overrun(held, [stay(0, 8)]) is none
  expect limit.overrun(held, [stay(1, 10)]) is not none
  expect nights_over(held, stay(11, 12)) == []
}

test "the limit holds at the end of the calendar" {
  expect nights_over([], stay(2_932_890, 2_932_896)) == [2_932_895]
}

// A ranger's way to check: go through the calendar with a tally, and rub it out after enough nights
// away. Bit n of each number says whether the camper has night n.
fn tally(rule: Limit, before: Int, after: Int) -> List<Night> {
  var count = 0, away = 0, has_new_night = false, over = List<Night>()
  for night in 0..20 {
    if has_bit(after, night) {
      count += 1
      away = 0
      if not has_bit(before, night) { has_new_night = true }
      if count > rule.max_nights { over.push(night) }
    } else {
      away += 1
      if away < rule.nights_away { continue }
      if has_new_night and not over.is_empty() { return over }
      count = 0
      has_new_night = false
      over.clear()
    }
  }

  []
}

fn has_bit(bits: Int, night: Night) -> Bool { (bits / 2.pow(night)) % 2 == 1 }

fn single_nights(bits: Int) -> List<Stay> {
  var stays = List<Stay>()
  for night in reverse 0..7 {
    if has_bit(bits, night) { stays.push(stay(night, night + 1)) }
  }

  stays
}

test "every change within a week is judged as a tally would judge it" {
  rule = Limit { max_nights: each(1..=4), nights_away: each(1..=3) }
  for before in 0..128 {
    for after in 0..128 {
      found = rule.overrun(single_nights(before), single_nights(after))
      expect (found?.nights_over else []) == tally(rule, before, after)
    }
  }
}
