// The stored data, and the rules that every change to it has to pass. Each table's rows and lookups
// are in a part of their own.
part state/sites, state/bookings, state/closures, state/notices
part state/calendar, state/terms, state/rule_terms

import unicode
import server/private_rows { Private, Reader }
import server/saved_state { Tx }
import server/store
import ./booking_rules
import ./nights { Night, Span, Stay }
import ./roles { ranger_role }
import ./site_names
import ./stay_limit { Limit }
import ./today { Today, ZoneName, is_noon_somewhere, last_begun_anywhere }

pub type Name = Text
  where it.size <= 200 and not unicode.trim(it).is_empty(), "must be 1 to 200 bytes, and not blank"

pub type State {
  pub limit: Limit = Limit { max_nights: 14, nights_away: 7 },
  pub time_zone: ZoneName = "UTC",
  // The last night that had begun when the time zone was last set.
  pub begun_before_zone: Int? = none,
  pub sites: store.Table<Text, Site, store.InMemory, SiteIndexes> = store.Table(),
  // A booking's key is its camper and its id.
  pub bookings: store.Table<(Text, Text), Private<Booking>, store.InMemory, BookingIndexes> =
    store.Table(),
  pub closures: store.Table<Text, Closure, store.InMemory, ClosureIndexes> = store.Table(),
  // A notice's key is its camper and how many they'd had before, since the clock can't order them.
  pub notices: store.Table<(Text, Int), Private<Notice>, store.InMemory, NoticeIndexes> =
    store.Table(),
}

pub State is store.Tables

pub fn opened<T: Copy>(stored: Private<T>, camper: Reader) -> T {
  stored.read(camper) else panic("a row belongs to the camper in its key")
}

pub const database = saved_state.Database<State>.new()

pub State is saved_state.Stored {
  keeps_members = true

  // This runs after every change, whichever route made it. If a rule is broken, nothing is saved.
  fn rules(before: State, after: State, edit tx: Tx) {
    today = before.today(tx.now)

    // These are proved of every route. As the server runs, the first is checked by the index
    // `night_and_site`, and the others by the rules below and in booking_rules.stet.
    if not tx.skips_proof {
      proved require if before.has_no_double_booking() { after.has_no_double_booking() }
      proved require after.keeps_limit_since(before)
      proved require after.keeps_begun_nights_since(before, today)
      proved require after.keeps_window_since(before, today)
      proved require after.keeps_closures_since(before, today)
      proved require every camper: Text {
        if camper != tx.user_id { after.adds_no_night_since(before, camper) }
      }

      proved require every camper: Text {
        if camper != tx.user_id and before.has_no_double_booking() {
          after.tells_of_losses_since(before, camper)
        }
      }
    }

    // A new field won't compile until it's listed here.
    State { limit, time_zone, begun_before_zone, sites, bookings, closures, notices } = after

    is_ranger = tx.role >= ranger_role
    kept_limit = tx.keeps_rule("only rangers change the limit", is_ranger or limit == before.limit)
    proved require kept_limit

    same_zone = time_zone == before.time_zone and begun_before_zone == before.begun_before_zone
    kept_time_zone = tx.keeps_rule("only rangers change the time zone", is_ranger or same_zone)
    proved require kept_time_zone

    stays_begun = same_zone or after.today(tx.now).last_begun >= today.last_begun
    kept_stays_begun = tx.keeps_rule("a night that has begun stays begun", stays_begun)
    proved require kept_stays_begun

    sites_by_ranger = sites.all_changes(before.sites, (_, _, _) => is_ranger)
    kept_sites_by_ranger = tx.keeps_rule("only rangers change sites", sites_by_ranger)
    proved require kept_sites_by_ranger

    // A site that was listed twice could be booked twice.
    no_new_twins = sites.all_changes(before.sites, (id, old_site, new_site) => {
      site = new_site else return true
      site.keeps_names_of(old_site) or not after.has_twin(id, site)
    })

    kept_no_new_twins = tx.keeps_rule("no site is given another's name", no_new_twins)
    proved require kept_no_new_twins

    booked_sites_stay =
      sites.all_changes(before.sites, (id, _, _) => sites.has(id) or not after.has_bookings(id))
    tx.guard_rule("a site that has bookings isn't removed", booked_sites_stay)

    closures_by_ranger = closures.all_changes(before.closures, (_, _, _) => is_ranger)
    kept_closures_by_ranger = tx.keeps_rule("only rangers change closures", closures_by_ranger)
    proved require kept_closures_by_ranger

    closed_sites_stay =
      sites.all_changes(before.sites, (id, _, _) => sites.has(id) or not after.has_closures(id))
    tx.guard_rule("a site that's in a closure isn't removed", closed_sites_stay)

    closed_sites_exist = closures.all_changes(before.closures, (_, _, new_closure) => {
      closure = new_closure else return true
      closure.sites.all(site => sites.has(site))
    })

    tx.guard_rule("a closure is for sites that exist", closed_sites_exist)

    closed_nights_free = closures.all_changes(before.closures, (_, _, new_closure) => {
      closure = new_closure else return true
      nights = closure.nights.nights().filter(night => not today.has_begun(night))
      after.sites_of(closure).all(site => not nights.any(night => after.is_taken(site, night)))
    })

    tx.guard_rule("a new closure leaves only begun nights booked", closed_nights_free)

    joins_unbooked = sites.all_changes(before.sites, (id, _, new_site) => {
      site = new_site else return true
      nights = before.closed_by_joining(id, site.campground, today)
      not nights.any(night => after.is_taken(id, night))
    })

    tx.guard_rule("a site's new campground closes no booked night to come", joins_unbooked)

    only_own = bookings.all_changes(
      before.bookings,
      ((camper, _), _, _) => is_ranger or camper == tx.user_id,
    )
    kept_only_own = tx.keeps_rule("campers change only their own bookings", only_own)
    proved require kept_only_own

    notices_by_ranger = notices.all_changes(before.notices, (_, _, _) => is_ranger)
    kept_notices_by_ranger = tx.keeps_rule("only rangers send notices", notices_by_ranger)
    proved require kept_notices_by_ranger

    notices_stay = notices.all_old_rows(before.notices, _ => false)
    kept_notices_stay = tx.keeps_rule("notices are kept for good", notices_stay)
    proved require kept_notices_stay

    owners_match = bookings.all_changes(before.bookings, (key, _, row) => is_owned_by(row, key.0))
      and notices.all_changes(before.notices, (key, _, row) => is_owned_by(row, key.0))
    kept_owners_match = tx.keeps_rule("a row belongs to the camper in its key", owners_match)
    proved require kept_owners_match

    // The remaining rules open the changed rows as the camper in their key.
    if owners_match { booking_rules.guard(before, after, today, edit tx) }
  }
}

fn is_owned_by<T>(row: Private<T>?, camper: Str) -> Bool {
  if row is some(stored) { stored.owner == camper } else { true }
}
