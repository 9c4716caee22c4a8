// The stored data. Each table's rows and lookups are in a part under state/, and the rules that
// every change has to pass are under rules/.
part state/sites, state/bookings, state/closures, state/notices
part state/calendar, state/terms, state/rule_terms

import unicode
import server/private_rows { Private, Reader }
import server/saved_state { Tx }
import server/store
import ./nights { Night, Span, Stay }
import ./rules/booking_rules
import ./rules/closure_rules
import ./rules/policy_rules
import ./rules/site_rules
import ./site_names
import ./stay_limit { Limit }
import ./today { Today, ZoneName, is_noon_somewhere, last_begun_anywhere }

pub type Name = Text
  where it.size <= 200 and not unicode.trim(it).is_empty(), "must be 1 to 200 bytes, and not blank"

pub type State {
  pub limit: Limit = Limit { max_nights: 14, nights_away: 7 },
  pub time_zone: ZoneName = "UTC",
  // The last night that had begun when the time zone was last set.
  pub begun_before_zone: Int? = none,
  pub sites: store.Table<Text, Site, store.InMemory, SiteIndexes> = store.Table(),
  pub bookings: store.Table<BookingKey, Private<Booking>, store.InMemory, BookingIndexes> =
    store.Table(),
  pub closures: store.Table<Text, Closure, store.InMemory, ClosureIndexes> = store.Table(),
  pub notices: store.Table<NoticeKey, Private<Notice>, store.InMemory, NoticeIndexes> =
    store.Table(),
}

pub State is store.Tables

pub fn opened<T: Copy>(stored: Private<T>, camper: Reader) -> T {
  stored.read(camper) else panic("a row belongs to the camper in its key")
}

pub const database = saved_state.Database<State>.new()

pub State is saved_state.Stored {
  keeps_members = true

  // This runs after every change, whichever route made it. If a rule is broken, nothing is saved.
  // Each rule is checked as the server runs, in one of two ways:
  // - `keeps_rule`, with a `proved require`, also proves that very check of every route.
  // - `guard_rule` only checks. Most of these rules are proved too, but in the plainer terms of
  //   state/rule_terms.stet. A comment on each names its term, or says that it's only checked.
  fn rules(before: State, after: State, edit tx: Tx) {
    // A new field won't compile until it's listed here, as a reminder to give it rules.
    State {
      limit: _,
      time_zone: _,
      begun_before_zone: _,
      sites: _,
      bookings: _,
      closures: _,
      notices: _,
    } = after

    today = before.today(tx.now)

    // These are proved of every route. As the server runs, the first is checked by the index
    // `night_and_site`, and each of the others by the rules that name it. They have to be in this
    // function, or the helpers' `proved require` lines wouldn't be passed on to the routes.
    if not tx.skips_proof {
      proved require if before.has_no_double_booking() { after.has_no_double_booking() }
      proved require after.keeps_limit_since(before)
      proved require after.keeps_begun_nights_since(before, today)
      proved require after.keeps_window_since(before, today)
      proved require after.keeps_closures_since(before, today)
      proved require every camper: Text {
        if camper != tx.user_id { after.adds_no_night_since(before, camper) }
      }

      proved require every camper: Text {
        if camper != tx.user_id and before.has_no_double_booking() {
          after.tells_of_losses_since(before, camper)
        }
      }
    }

    policy_rules.guard(before, after, today, edit tx)
    site_rules.guard(before, after, today, edit tx)
    closure_rules.guard(before, after, today, edit tx)
    booking_rules.guard(before, after, today, edit tx)
  }
}
