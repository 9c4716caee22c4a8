// The stored data, and the rules that every change to it has to pass.
import unicode
import server/private_rows { Private, Reader }
import server/saved_state { Tx }
import server/store
import ./booking_rules
import ./nights { Night, Span, Stay }
import ./roles { ranger_role }
import ./site_names
import ./stay_limit { Limit }
import ./today { Today, ZoneName, is_noon_somewhere, last_begun_anywhere }

pub type Name = Text
  where it.size <= 200 and not unicode.trim(it).is_empty(), "must be 1 to 200 bytes, and not blank"

// A site that's closed keeps its bookings, but takes no new nights.
pub data Site { campground: Name, name: Name, is_open: Bool = true }

fn Site.name_key(self) -> (Text, Text) { (site_names.key(@campground), site_names.key(@name)) }

pub fn Site.keeps_names_of(self, earlier: Site?) -> Bool {
  earlier?.campground == @campground and earlier?.name == @name
}

pub data SiteIndexes { name: store.Index<(Text, Text)> }

pub SiteIndexes is store.Indexes<Text, Site> {
  // Old data may have twins, so the key isn't unique. `State.rules` refuses new ones.
  fn add_keys(edit self, _id: Text, site: Site) { @name.add(site.name_key()) }
}

// `guest` is only a label. A booking belongs to the account that made it, and counts against that.
pub data Booking { site: Text, stay: Stay, guest: Name? = none }

pub data BookingIndexes {
  id: store.Index<Text>,
  site: store.Index<Text>,
  night_and_site: store.Index<(Night, Text)>,
}

pub BookingIndexes is store.Indexes<(Text, Text), Private<Booking>> {
  // The store refuses any change that would give one night on one site to two bookings.
  fn add_keys(edit self, key: (Text, Text), stored: Private<Booking>) {
    claim every night: Night, site: Text {
      @night_and_site.has((night, site))
        == ((old @night_and_site).has((night, site)) or promises(stored, site, night))
    }

    booking = stored.read_for_index(@site)
    @id.add_unique(key.1)
    @site.add(booking.site)
    nights = booking.stay.nights()
    for done, night in nights {
      invariant every each_night: Night, site: Text {
        @night_and_site.has((each_night, site))
          == ((old @night_and_site).has((each_night, site))
            or (site == booking.site and nights[..done].has(each_night)))
      }

      @night_and_site.add_unique((night, booking.site))
    }
  }
}

// Nights on which some sites can't be booked: those that it lists, or else whichever are in its
// campground at the time. Closures may overlap.
pub data Closure { sites: List<Text>, campground: Name? = none, nights: Span, reason: Name }
  where campground is none or sites.is_empty()

fn Closure.campground_key(self) -> Text? { site_names.key(try @campground) }

pub data ClosureIndexes {
  site: store.Index<Text>,
  campground: store.Index<Text>,
  first_night: store.Index<Night>,
}

pub ClosureIndexes is store.Indexes<Text, Closure> {
  fn add_keys(edit self, _id: Text, closure: Closure) {
    claim every site: Text {
      @site.has(site) == ((old @site).has(site) or closure.sites.has(site))
    }

    claim every key: Text {
      @campground.has(key)
        == ((old @campground).has(key)
          or (closure.campground is some(name) and site_names.has_key(name, key)))
    }

    @first_night.add(closure.nights.first)
    if closure.campground_key() is some(key) { @campground.add(key) }
    for done, site in closure.sites {
      invariant every each_site: Text {
        @site.has(each_site) == ((old @site).has(each_site) or closure.sites[..done].has(each_site))
      }

      @site.add(site)
    }
  }
}

// `begun` has the closed nights that the booking kept.
pub type NoticeKind = moved(new_site: Text) | canceled | closed(begun: Stay?)

pub fn NoticeKind.new_site(self) -> Text? {
  if self is :moved(site) { site } else { none }
}

// What a ranger did to a booking, which had this id and site. `nights` are those that were taken
// off the site, and `ranger` is an account's id.
pub data Notice {
  id: Text,
  kind: NoticeKind,
  booking: Text,
  site: Text,
  nights: Stay?,
  // The later part's id, if the booking was split.
  new_booking: Text?,
  reason: Name,
  ranger: Text,
  // How many notices anyone had been given before this one, which no camper may learn.
  position: Int,
}

pub data NoticeIndexes { position: store.Index<Int> }

pub NoticeIndexes is store.Indexes<(Text, Int), Private<Notice>> {
  fn add_keys(edit self, _key: (Text, Int), stored: Private<Notice>) {
    position = stored.read_for_index(@position).position
    @position.add(position)
  }
}

pub type State {
  pub limit: Limit = Limit { max_nights: 14, nights_away: 7 },
  pub time_zone: ZoneName = "UTC",
  // The last night that had begun when the time zone was last set.
  pub begun_before_zone: Int? = none,
  pub sites: store.Table<Text, Site, store.InMemory, SiteIndexes> = store.Table(),
  // A booking's key is its camper and its id.
  pub bookings: store.Table<(Text, Text), Private<Booking>, store.InMemory, BookingIndexes> =
    store.Table(),
  pub closures: store.Table<Text, Closure, store.InMemory, ClosureIndexes> = store.Table(),
  // A notice's key is its camper and how many they'd had before, since the clock can't order them.
  pub notices: store.Table<(Text, Int), Private<Notice>, store.InMemory, NoticeIndexes> =
    store.Table(),
}

pub State is store.Tables

pub fn State.today(self, now: Moment) -> Today {
  // Whatever was saved, and whatever the clock said then, a night to come can be given back.
  claim is_noon_somewhere(result.last_begun, now)

  local = Today.at(now, @time_zone)
  begun_earlier = @begun_before_zone else return local

  // A night that hasn't begun in any zone was saved by a clock that was fast.
  if begun_earlier > last_begun_anywhere(now) { return local }
  Today { ..local, last_begun: max(local.last_begun, begun_earlier) }
}

// It may still be morning in the new zone, so this saves which nights have begun in the old one.
pub fn State.set_time_zone(edit self, name: ZoneName, now: Moment) {
  claim if Today.at(now, name) returns local {
    @today(now).last_begun == max((old self).today(now).last_begun, local.last_begun)
  }

  @begun_before_zone = @today(now).last_begun
  @time_zone = name
}

pub fn State.is_taken(self, site: Str, night: Night) -> Bool {
  claim result == any key: (Text, Text) { @is_promised(key, site, night) }

  @bookings.count_by(it => it.night_and_site, (night, site)) > 0
}

// Whether one of this camper's bookings has the site on that night.
pub fn State.is_taken_by(self, camper: Str, site: Str, night: Night) -> Bool {
  @bookings.all_with_key(it => it.night_and_site, (night, site)).keys().any(key => key.0 == camper)
}

// Whether a site with another id has the same campground and name as this one.
pub fn State.has_twin(self, id: Str, site: Site) -> Bool {
  claim result == any other: Text {
    other != id and @sites.row(other) is some(found) and found.name_key() == site.name_key()
  }

  @sites.all_with_key(it => it.name, site.name_key()).keys().any(other => other != id)
}

pub fn State.has_bookings(self, site: Str) -> Bool { @bookings.count_by(it => it.site, site) > 0 }

// Whether a closure lists this site. One of its campground doesn't count.
pub fn State.has_closures(self, site: Str) -> Bool { @closures.count_by(it => it.site, site) > 0 }

// Returns the ids of the sites that a closure covers now.
pub fn State.sites_of(self, closure: Closure) -> List<Text> {
  claim every site: Text { result.has(site) == closure.covers(self, site) }

  key = closure.campground_key() else return closure.sites
  ids = @sites.all_by(it => it.name).under(key).keys()
  prove closure.campground is some(name) and site_names.has_key(name, key)
  prove every id: Text {
    if ids.has(id) { @sites.row(id) is some(site) and site.name_key() returns _ }
  }

  prove every id: Text {
    if ids.has(id) {
      @sites.row(id) is some(site) and site_names.has_key(site.campground, key)
    }
  }

  ids
}

// Returns the nights of each closure that covers this site.
pub fn State.closed_spans(self, site: Str) -> List<Span> {
  claim every night: Night {
    result.any(span => span.covers(night)) == @is_closed(site, night)
  }

  ids = @closures.all_with_key(it => it.site, site).keys()
  prove every id: Text { ids.has(id) == (@closures.row(id)?.sites.has(site) == true) }
  listed = @spans_of(ids)
  listed + @campground_spans(@sites.get(site)?.campground else return listed)
}

// Returns the nights of each closure of this whole campground.
pub fn State.campground_spans(self, campground: Str) -> List<Span> {
  claim every night: Night {
    result.any(span => span.covers(night)) == @is_campground_closed(campground, night)
  }

  ids = @closures.all_with_key(it => it.campground, site_names.key(campground)).keys()
  prove every id: Text {
    ids.has(id) == (@closures.row(id)?.is_of(campground) == true)
  }

  @spans_of(ids)
}

fn State.spans_of(self, closure_ids: [Text]) -> List<Span> {
  closure_ids.map(
    id => @closures.read(id, closure => closure.nights) else panic("an index has just found it")
  )
}

// Returns the nights that would become closed on a site if it were put in this campground, except
// for those that have begun.
pub fn State.closed_by_joining(self, site: Str, campground: Str, today: Today) -> List<Night> {
  claim every night: Night {
    result.has(night)
      == (night > today.last_begun
        and @is_campground_closed(campground, night)
        and not @is_closed(site, night))
  }

  if @sites.get(site)?.campground == campground { return [] }
  closed = @closed_spans(site)
  @campground_spans(campground)
    .flat_map(span => span.nights())
    .filter(night => not today.has_begun(night) and not closed.any(span => span.has(night)))
}

pub fn State.closed_among(self, site: Str, nights: [Night]) -> List<Night> {
  claim every night: Night {
    result.has(night) == (nights.has(night) and @is_closed(site, night))
  }

  claim if nights.strictly_sorted((a, b) => a < b) { result.strictly_sorted((a, b) => a < b) }

  spans = @closed_spans(site)
  nights.filter(night => spans.any(span => span.has(night)))
}

// Returns the dates of all of one camper's bookings by id, past and future, at every campground.
pub fn State.stays(self, camper: Reader) -> Map<Text, Stay> {
  claim every id: Text { result.get(id) == @booking_at((camper.owner, id))?.stay }

  var stays = Map<Text, Stay>()
  rows = @bookings.all().under(camper.owner).to_list()
  for done, ((_, id), stored) in rows {
    invariant every each_id, stay in stays { @booking_at((camper.owner, each_id))?.stay == stay }
    invariant every i in 0..done { stays.has(rows[i].0.1) }

    stays[id] = opened(stored, camper).stay
  }

  stays
}

pub fn opened<T: Copy>(stored: Private<T>, camper: Reader) -> T {
  stored.read(camper) else panic("a row belongs to the camper in its key")
}

// The terms that claims about bookings use. No code can call them, so they may open any row.
pub spec fn contents<T: Copy>(stored: Private<T>) -> T? {
  stored.read(private_rows.read_as(stored.owner))
}

spec fn promises(stored: Private<Booking>, site: Str, night: Int) -> Bool {
  contents(stored) is some(booking) and booking.site == site and booking.stay.covers(night)
}

pub spec fn State.booking_at(self, key: (Text, Text)) -> Booking? {
  contents(try @bookings.row(key))
}

pub spec fn State.is_promised(self, key: (Text, Text), site: Str, night: Int) -> Bool {
  @bookings.row(key) is some(stored) and promises(stored, site, night)
}

pub spec fn Closure.is_of(self, campground: Str) -> Bool {
  @campground is some(name) and any key: Text {
    site_names.has_key(name, key) and site_names.has_key(campground, key)
  }
}

pub spec fn Closure.covers(self, state: State, site: Text) -> Bool {
  @sites.has(site) or (state.sites.row(site) is some(found) and @is_of(found.campground))
}

pub spec fn Closure.closes(self, state: State, site: Str, night: Int) -> Bool {
  @nights.covers(night) and @covers(state, site)
}

pub spec fn State.is_campground_closed(self, campground: Str, night: Int) -> Bool {
  any id: Text {
    @closures.row(id) is some(closure)
      and closure.is_of(campground)
      and closure.nights.covers(night)
  }
}

pub spec fn State.is_closed(self, site: Str, night: Int) -> Bool {
  any id: Text {
    @closures.row(id) is some(closure) and closure.closes(self, site, night)
  }
}

pub spec fn State.has_no_double_booking(self) -> Bool {
  every one: (Text, Text), other: (Text, Text), site: Text, night: Night {
    if @is_promised(one, site, night) and @is_promised(other, site, night) { one == other }
  }
}

pub spec fn State.is_camping(self, camper: Str, night: Int) -> Bool {
  any id: Text {
    @booking_at((camper, id)) is some(booking) and booking.stay.covers(night)
  }
}

// Whether the camper has all of these nights, with no break that would start their count over.
pub spec fn State.is_streak(self, camper: Str, nights: [Night]) -> Bool {
  (every night in nights { @is_camping(camper, night) })
    and every i in 1..nights.size { 0 <= nights[i] - nights[i - 1] - 1 < @limit.nights_away }
}

// Whether each streak that's longer than the cap is made of nights that its camper already had.
pub spec fn State.keeps_limit_since(self, before: State) -> Bool {
  every camper: Text, nights: List<Night> {
    if @is_streak(camper, nights) and nights.size > @limit.max_nights {
      every night in nights { before.is_camping(camper, night) }
    }
  }
}

pub spec fn State.keeps_begun_nights_since(self, before: State, today: Today) -> Bool {
  every camper: Text, night: Night {
    if night <= today.last_begun and before.is_camping(camper, night) { @is_camping(camper, night) }
  }
}

pub spec fn State.has_site(self, camper: Str, site: Str, night: Int) -> Bool {
  any id: Text { @is_promised((camper, id), site, night) }
}

// Whether each camper already had, on the same site, any night of theirs that's over 730 days
// ahead.
pub spec fn State.keeps_window_since(self, before: State, today: Today) -> Bool {
  every key: (Text, Text), site: Text, night: Night {
    if night > today.tonight + 730 and @is_promised(key, site, night) {
      before.has_site(key.0, site, night)
    }
  }
}

// Whether each closed night in a booking was already its camper's. It also has to have begun,
// unless the closure is an old one and the night was closed already.
pub spec fn State.keeps_closures_since(self, before: State, today: Today) -> Bool {
  every key: (Text, Text), site: Text, night: Night, id: Text {
    if @is_promised(key, site, night)
        and @closures.row(id) is some(it)
        and it.closes(self, site, night) {
      before.has_site(key.0, site, night)
        and (night <= today.last_begun
          or (identical(before.closures.row(id), @closures.row(id))
            and before.is_closed(site, night)))
    }
  }
}

pub spec fn State.adds_no_night_since(self, before: State, camper: Str) -> Bool {
  every night: Night {
    if @is_camping(camper, night) { before.is_camping(camper, night) }
  }
}

pub spec fn Notice.lists(self, night: Int) -> Bool { @nights is some(stay) and stay.covers(night) }

pub spec fn State.notice_at(self, key: (Text, Int)) -> Notice? { contents(try @notices.row(key)) }

// Whether the camper has a new notice which says that this night was taken off this site.
pub spec fn State.is_told_since(self, before: State, camper: Str, site: Str, night: Int) -> Bool {
  any number: Int {
    before.notices.row((camper, number)) is none
      and @notice_at((camper, number)) is some(notice)
      and notice.site == site
      and notice.lists(night)
  }
}

// Whether the camper's new notices list just the nights for which they've lost a site.
pub spec fn State.tells_of_losses_since(self, before: State, camper: Str) -> Bool {
  every site: Text, night: Night {
    @is_told_since(before, camper, site, night)
      == (before.has_site(camper, site, night) and not @has_site(camper, site, night))
  }
}

pub proof fn a_new_store_has_no_double_booking(state: State) {
  claim if state.bookings.size() == 0 { state.has_no_double_booking() }
}

pub const database = saved_state.Database<State>.new()

pub State is saved_state.Stored {
  keeps_members = true

  // This runs after every change, whichever route made it. If a rule is broken, nothing is saved.
  fn rules(before: State, after: State, edit tx: Tx) {
    today = before.today(tx.now)

    // These are proved of every route. As the server runs, the first is checked by the index
    // `night_and_site`, and the others by the rules below and in booking_rules.stet.
    if not tx.skips_proof {
      proved require if before.has_no_double_booking() { after.has_no_double_booking() }
      proved require after.keeps_limit_since(before)
      proved require after.keeps_begun_nights_since(before, today)
      proved require after.keeps_window_since(before, today)
      proved require after.keeps_closures_since(before, today)
      proved require every camper: Text {
        if camper != tx.user_id { after.adds_no_night_since(before, camper) }
      }

      proved require every camper: Text {
        if camper != tx.user_id and before.has_no_double_booking() {
          after.tells_of_losses_since(before, camper)
        }
      }
    }

    // A new field won't compile until it's listed here.
    State { limit, time_zone, begun_before_zone, sites, bookings, closures, notices } = after

    is_ranger = tx.role >= ranger_role
    kept_limit = tx.keeps_rule("only rangers change the limit", is_ranger or limit == before.limit)
    proved require kept_limit

    same_zone = time_zone == before.time_zone and begun_before_zone == before.begun_before_zone
    kept_time_zone = tx.keeps_rule("only rangers change the time zone", is_ranger or same_zone)
    proved require kept_time_zone

    stays_begun = same_zone or after.today(tx.now).last_begun >= today.last_begun
    kept_stays_begun = tx.keeps_rule("a night that has begun stays begun", stays_begun)
    proved require kept_stays_begun

    sites_by_ranger = sites.all_changes(before.sites, (_, _, _) => is_ranger)
    kept_sites_by_ranger = tx.keeps_rule("only rangers change sites", sites_by_ranger)
    proved require kept_sites_by_ranger

    // A site that was listed twice could be booked twice.
    no_new_twins = sites.all_changes(before.sites, (id, old_site, new_site) => {
      site = new_site else return true
      site.keeps_names_of(old_site) or not after.has_twin(id, site)
    })

    kept_no_new_twins = tx.keeps_rule("no site is given another's name", no_new_twins)
    proved require kept_no_new_twins

    booked_sites_stay =
      sites.all_changes(before.sites, (id, _, _) => sites.has(id) or not after.has_bookings(id))
    tx.guard_rule("a site that has bookings isn't removed", booked_sites_stay)

    closures_by_ranger = closures.all_changes(before.closures, (_, _, _) => is_ranger)
    kept_closures_by_ranger = tx.keeps_rule("only rangers change closures", closures_by_ranger)
    proved require kept_closures_by_ranger

    closed_sites_stay =
      sites.all_changes(before.sites, (id, _, _) => sites.has(id) or not after.has_closures(id))
    tx.guard_rule("a site that's in a closure isn't removed", closed_sites_stay)

    closed_sites_exist = closures.all_changes(before.closures, (_, _, new_closure) => {
      closure = new_closure else return true
      closure.sites.all(site => sites.has(site))
    })

    tx.guard_rule("a closure is for sites that exist", closed_sites_exist)

    closed_nights_free = closures.all_changes(before.closures, (_, _, new_closure) => {
      closure = new_closure else return true
      nights = closure.nights.nights().filter(night => not today.has_begun(night))
      after.sites_of(closure).all(site => not nights.any(night => after.is_taken(site, night)))
    })

    tx.guard_rule("a new closure leaves only begun nights booked", closed_nights_free)

    joins_unbooked = sites.all_changes(before.sites, (id, _, new_site) => {
      site = new_site else return true
      nights = before.closed_by_joining(id, site.campground, today)
      not nights.any(night => after.is_taken(id, night))
    })

    tx.guard_rule("a site's new campground closes no booked night to come", joins_unbooked)

    only_own = bookings.all_changes(
      before.bookings,
      ((camper, _), _, _) => is_ranger or camper == tx.user_id,
    )
    kept_only_own = tx.keeps_rule("campers change only their own bookings", only_own)
    proved require kept_only_own

    notices_by_ranger = notices.all_changes(before.notices, (_, _, _) => is_ranger)
    kept_notices_by_ranger = tx.keeps_rule("only rangers send notices", notices_by_ranger)
    proved require kept_notices_by_ranger

    notices_stay = notices.all_old_rows(before.notices, _ => false)
    kept_notices_stay = tx.keeps_rule("notices are kept for good", notices_stay)
    proved require kept_notices_stay

    owners_match = bookings.all_changes(before.bookings, (key, _, row) => is_owned_by(row, key.0))
      and notices.all_changes(before.notices, (key, _, row) => is_owned_by(row, key.0))
    kept_owners_match = tx.keeps_rule("a row belongs to the camper in its key", owners_match)
    proved require kept_owners_match

    // The remaining rules open the changed rows as the camper in their key.
    if owners_match { booking_rules.guard(before, after, today, edit tx) }
  }
}

fn is_owned_by<T>(row: Private<T>?, camper: Str) -> Bool {
  if row is some(stored) { stored.owner == camper } else { true }
}
