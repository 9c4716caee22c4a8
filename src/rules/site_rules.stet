// The part of `State.rules` that looks at the sites that a change edits.
import server/saved_state { Tx }
import ../roles { ranger_role }
import ../state { State }
import ../today { Today }

pub fn guard(before: State, after: State, today: Today, edit tx: Tx) {
  is_ranger = tx.role >= ranger_role
  sites_by_ranger = after.sites.all_changes(before.sites, (_, _, _) => is_ranger)
  kept_sites_by_ranger = tx.keeps_rule("only rangers change sites", sites_by_ranger)
  proved require kept_sites_by_ranger

  // A site that was listed twice could be booked twice.
  no_new_twins = after.sites.all_changes(before.sites, (id, old_site, new_site) => {
    site = new_site else return true
    site.keeps_names_of(old_site) or not after.has_twin(id, site)
  })

  kept_no_new_twins = tx.keeps_rule("no site is given another's name", no_new_twins)
  proved require kept_no_new_twins

  // These two are only checked.
  booked_sites_stay = after.sites.all_changes(
    before.sites,
    (id, _, _) => after.sites.has(id) or not after.has_bookings(id),
  )
  tx.guard_rule("a site that has bookings isn't removed", booked_sites_stay)

  listed_sites_stay = after.sites.all_changes(
    before.sites,
    (id, _, _) => after.sites.has(id) or not after.has_closures(id),
  )
  tx.guard_rule("a site that's in a closure isn't removed", listed_sites_stay)

  // Proved as `keeps_closures_since`.
  nights_are_clear = after.sites.all_changes(before.sites, (id, _, new_site) => {
    site = new_site else return true
    nights = before.nights_to_clear(id, site.campground, today)
    not nights.any(night => after.is_taken(id, night))
  })

  tx.guard_rule("a site's new campground closes no booked night to come", nights_are_clear)
}
