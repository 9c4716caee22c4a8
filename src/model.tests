// Runs generated actions on the real server and on a plain model, and compares every answer.
// model/ has the model, the step for each action, and the checks that follow a step.
import random
import server/scenarios { kill, start }
import ./model/plain { Campground, Closed, far_offset, Model, OneOfTwo, Spot, Told, Zone }
import ./model/steps { Both }
import ./scenes { with_server }

type Day = Int where 1 <= it <= 12
type Few = Int where 1 <= it <= 4

// A wish that `is_far` is for days around the last that can be booked.
data Wish { site: OneOfTwo, day: Day, size: Few, is_far: Bool }

fn Wish.spot(self) -> Spot {
  Spot { site: @site, first: if @is_far { far_offset + @day } else { @day }, size: @size }
}

type Action =
  | book(OneOfTwo, Wish)
  | change(u8, Wish)
  | cancel(u8)
  | close(Wish, is_both_sites: Bool, displaces: Bool)
  | close_campground(Campground, Wish, displaces: Bool)
  | set_campground(OneOfTwo, Campground, is_shouted: Bool)
  | mistype_campground(OneOfTwo)
  | lift(u8)
  | ranger_move(u8)
  | ranger_cancel(u8)
  | set_limit(max_nights: Few, nights_away: Few)
  | set_open(OneOfTwo, Bool)
  | set_zone(Zone)
  | wait_half_a_day
  | crash

type Actions = List<Action> where it.size <= 24

// Returns the model as it ends up.
fn compare(actions: [Action]) -> Model {
  var last_model = Model {}
  with_server(() => {
    var both = Both.set_up()
    for step, action in actions {
      act(edit both, action)
      both.model.look_at_clock()
      both.server.check_after_step(both.model, step)
    }

    both.server.check_at_end(both.model)
    last_model = both.model
  })

  last_model
}

fn act(edit both: Both, action: Action) {
  match action {
    :book(camper, wish) => both.book(camper, wish.spot())
    :change(which, wish) => both.change(which, wish.spot())
    :cancel(which) => both.cancel(which)
    :close(wish, is_both_sites, displaces) => {
      sites: List<OneOfTwo> = if is_both_sites { [wish.site, 1 - wish.site] } else { [wish.site] }
      both.close(Closed { sites, nights: wish.spot().nights() }, displaces)
    }
    :close_campground(campground, wish, displaces) =>
      both.close(Closed { campground, nights: wish.spot().nights() }, displaces)
    :set_campground(site, campground, is_shouted) =>
      both.set_campground(site, campground, is_shouted)
    :mistype_campground(site) => both.mistype_campground(site)
    :lift(which) => both.lift(which)
    :ranger_move(which) => both.ranger_move(which)
    :ranger_cancel(which) => both.ranger_cancel(which)
    :set_limit(max_nights, nights_away) => both.set_limit(max_nights, nights_away)
    :set_open(site, is_open) => both.set_open(site, is_open)
    :set_zone(zone) => both.set_zone(zone)
    :wait_half_a_day => both.wait_half_a_day()
    :crash => {
      kill()
      start([])
    }
  }
}

test "the server agrees with a plain list of bookings" (actions: Actions) with scenarios {
  _ = compare(actions)
}

// Generated lists are short, and seldom fill the calendar enough for bookings to get in each
// other's way.
test "they still agree when the campgrounds are busy" with scenarios {
  set_time_limit(120s)
  seed = each(0..8)
  var rng = random.new(seed)
  _ = compare(List.filled_by(144, _ => busy_action(edit rng, is_far: seed >= 6)))
}

test "they still agree when rangers step in" with scenarios {
  set_time_limit(120s)
  var sent = List<Told>()
  for seed in 0..8 {
    var rng = random.new(seed)
    sent.extend(
      compare(List.filled_by(144, step => ranger_action(edit rng, step, is_far: seed == 7))).notices
    )
  }

  // The runs have to reach the rare cases.
  for kind in ["moved", "closed"] {
    expect sent.any(told => told.kind == kind and told.new_booking is not none)
  }

  expect sent.any(told => told.nights.is_empty())
  expect sent.any(told => not told.nights.is_empty() and not told.begun.is_empty())
}

test "they still agree when campgrounds are closed, and sites move between them" with scenarios {
  set_time_limit(120s)
  ends = List.filled_by(6, seed => {
    var rng = random.new(seed)
    actions = List.filled_by(144, step => campground_action(edit rng, step))

    // Both sites' campgrounds are mistyped each time that the clock has moved.
    compare(actions.flat_map(action => match action {
      :wait_half_a_day => [action, :mistype_campground(0), :mistype_campground(1)]
      else => [action]
    }))
  })

  expect ends.any(model => model.campground_changes_refused > 0)
  expect ends.any(model => model.campground_changes_over_begun_nights > 0)
}

fn campground_action(edit rng: random.Rng, step: Int) -> Action {
  campground = Campground.all[rng.below(2)]
  wish = Wish { site: 0, day: 1 + step / 16 + rng.below(3), size: 1 + rng.below(2), is_far: false }
  match rng.below(12) {
    0 => :close_campground(campground, wish, displaces: rng.below(3) > 0)
    1..=2 => :set_campground(rng.below(2), campground, is_shouted: rng.below(2) == 0)
    else => ranger_action(edit rng, step, is_far: false)
  }
}

// A day passes in about 16 steps, and the wishes keep near it so that rangers meet stays under way.
fn ranger_action(edit rng: random.Rng, step: Int, is_far: Bool) -> Action {
  if step % 8 == 7 { return :wait_half_a_day }
  wish = Wish {
    site: rng.below(2),
    day: 1 + step / 16 + rng.below(3),
    size: 1 + rng.below(4),
    is_far,
  }

  brief = Wish { ..wish, size: 1 + rng.below(2) }
  match rng.below(24) {
    0..=2 => :close(brief, is_both_sites: rng.below(3) == 0, displaces: rng.below(4) > 0)
    3..=7 => :lift(u8(rng.below(256)))
    8..=11 => :ranger_move(u8(rng.below(256)))
    12 => :ranger_cancel(u8(rng.below(256)))
    13..=14 => :set_limit(max_nights: 4, nights_away: 1)
    15..=16 => busy_action(edit rng, is_far)
    else => :book(rng.below(2), wish)
  }
}

fn busy_action(edit rng: random.Rng, is_far: Bool) -> Action {
  wish = Wish { site: rng.below(2), day: 1 + rng.below(12), size: 1 + rng.below(4), is_far }
  match rng.below(48) {
    0 => :crash
    1..=2 => :wait_half_a_day
    3..=5 => :set_limit(max_nights: 1 + rng.below(4), nights_away: 1 + rng.below(4))
    6..=10 => :cancel(u8(rng.below(256)))
    11..=24 => :change(u8(rng.below(256)), wish)
    25..=27 => :set_open(rng.below(2), rng.below(3) > 0)
    28..=32 => :set_zone(Zone.all[rng.below(4)])
    else => :book(rng.below(2), wish)
  }
}
