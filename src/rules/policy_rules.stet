// The part of `State.rules` that's about the limit and the time zone.
import server/saved_state { Tx }
import ../roles { ranger_role }
import ../state { State }
import ../today { Today }

pub fn guard(before: State, after: State, today: Today, edit tx: Tx) {
  is_ranger = tx.role >= ranger_role
  kept_limit =
    tx.keeps_rule("only rangers change the limit", is_ranger or after.limit == before.limit)
  proved require kept_limit

  same_zone =
    after.time_zone == before.time_zone and after.begun_before_zone == before.begun_before_zone
  kept_time_zone = tx.keeps_rule("only rangers change the time zone", is_ranger or same_zone)
  proved require kept_time_zone

  stays_begun = same_zone or after.today(tx.now).last_begun >= today.last_begun
  kept_stays_begun = tx.keeps_rule("a night that has begun stays begun", stays_begun)
  proved require kept_stays_begun
}
