// Stored closures, and which sites and nights they cover.
part of state

// Nights on which some sites can't be booked: those that it lists, or else whichever are in its
// campground at the time. Closures may overlap.
pub data Closure { sites: List<Text>, campground: Name? = none, nights: Span, reason: Name }
  where campground is none or sites.is_empty()

fn Closure.campground_key(self) -> Text? { site_names.key(try @campground) }

pub data ClosureIndexes {
  site: store.Index<Text>,
  campground: store.Index<Text>,
  first_night: store.Index<Night>,
}

pub ClosureIndexes is store.Indexes<Text, Closure> {
  fn add_keys(edit self, _id: Text, closure: Closure) {
    claim every site: Text {
      @site.has(site) == ((old @site).has(site) or closure.sites.has(site))
    }

    claim every key: Text {
      @campground.has(key)
        == ((old @campground).has(key)
          or (closure.campground is some(name) and site_names.has_key(name, key)))
    }

    @first_night.add(closure.nights.first)
    if closure.campground_key() is some(key) { @campground.add(key) }
    for done, site in closure.sites {
      invariant every each_site: Text {
        @site.has(each_site) == ((old @site).has(each_site) or closure.sites[..done].has(each_site))
      }

      @site.add(site)
    }
  }
}

// Whether a closure lists this site. One of its campground doesn't count.
pub fn State.has_closures(self, site: Str) -> Bool { @closures.count_by(it => it.site, site) > 0 }

// Returns the ids of the sites that a closure covers now.
pub fn State.sites_of(self, closure: Closure) -> List<Text> {
  claim every site: Text { result.has(site) == closure.covers(self, site) }

  key = closure.campground_key() else return closure.sites
  ids = @sites.all_by(it => it.name).under(key).keys()
  prove closure.campground is some(name) and site_names.has_key(name, key)
  prove every id: Text {
    if ids.has(id) { @sites.row(id) is some(site) and site.name_key() returns _ }
  }

  prove every id: Text {
    if ids.has(id) {
      @sites.row(id) is some(site) and site_names.has_key(site.campground, key)
    }
  }

  ids
}

// Returns the nights of each closure that covers this site.
pub fn State.closed_spans(self, site: Str) -> List<Span> {
  claim every night: Night {
    result.any(span => span.covers(night)) == @is_night_closed(site, night)
  }

  ids = @closures.all_with_key(it => it.site, site).keys()
  prove every id: Text { ids.has(id) == (@closures.row(id)?.sites.has(site) == true) }
  listed = @spans_of(ids)
  listed + @campground_spans(@sites.get(site)?.campground else return listed)
}

// Returns the nights of each closure of this whole campground.
pub fn State.campground_spans(self, campground: Str) -> List<Span> {
  claim every night: Night {
    result.any(span => span.covers(night)) == @is_campground_closed(campground, night)
  }

  ids = @closures.all_with_key(it => it.campground, site_names.key(campground)).keys()
  prove every id: Text {
    ids.has(id) == (@closures.row(id)?.is_of(campground) == true)
  }

  @spans_of(ids)
}

fn State.spans_of(self, closure_ids: [Text]) -> List<Span> {
  closure_ids.map(
    id => @closures.read(id, closure => closure.nights) else panic("an index has just found it")
  )
}

// Returns the nights that have to be free before a site can be put in this campground. They're the
// ones that would become closed, except for those that have begun.
pub fn State.nights_to_clear(self, site: Str, campground: Str, today: Today) -> List<Night> {
  claim every night: Night {
    result.has(night)
      == (night > today.last_begun
        and @is_campground_closed(campground, night)
        and not @is_night_closed(site, night))
  }

  if @sites.get(site)?.campground == campground { return [] }
  closed = @closed_spans(site)
  @campground_spans(campground)
    .flat_map(span => span.nights())
    .filter(night => not today.has_begun(night) and not closed.any(span => span.has(night)))
}

pub fn State.closed_nights_among(self, site: Str, nights: [Night]) -> List<Night> {
  claim every night: Night {
    result.has(night) == (nights.has(night) and @is_night_closed(site, night))
  }

  claim if nights.strictly_sorted((a, b) => a < b) { result.strictly_sorted((a, b) => a < b) }

  spans = @closed_spans(site)
  nights.filter(night => spans.any(span => span.has(night)))
}
