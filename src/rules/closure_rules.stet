// The part of `State.rules` that looks at the closures that a change edits.
import server/saved_state { Tx }
import ../roles { ranger_role }
import ../state { State }
import ../today { Today }

pub fn guard(before: State, after: State, today: Today, edit tx: Tx) {
  is_ranger = tx.role >= ranger_role
  closures_by_ranger = after.closures.all_changes(before.closures, (_, _, _) => is_ranger)
  kept_closures_by_ranger = tx.keeps_rule("only rangers change closures", closures_by_ranger)
  proved require kept_closures_by_ranger

  // This is only checked.
  listed_sites_exist = after.closures.all_changes(before.closures, (_, _, new_closure) => {
    closure = new_closure else return true
    closure.sites.all(site => after.sites.has(site))
  })

  tx.guard_rule("a closure is for sites that exist", listed_sites_exist)

  // Proved as `keeps_closures_since`.
  closed_nights_free = after.closures.all_changes(before.closures, (_, _, new_closure) => {
    closure = new_closure else return true
    nights = closure.nights.nights().filter(night => not today.has_begun(night))
    after.sites_of(closure).all(site => not nights.any(night => after.is_taken(site, night)))
  })

  tx.guard_rule("a new closure leaves only begun nights booked", closed_nights_free)
}
