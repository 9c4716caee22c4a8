// Stored sites, and how they're found by name.
part of state

// A site whose `is_open` is false is "out of service". It keeps its bookings, but takes no new
// nights. In this code, "closed" is only said of nights that a closure covers.
pub data Site { campground: Name, name: Name, is_open: Bool = true }

// A site's campground and its name, in the form in which they're compared.
pub type SiteNameKey = BookingKey

fn Site.name_key(self) -> SiteNameKey { (site_names.key(@campground), site_names.key(@name)) }

pub fn Site.keeps_names_of(self, earlier: Site?) -> Bool {
  earlier?.campground == @campground and earlier?.name == @name
}

pub data SiteIndexes { name: store.Index<SiteNameKey> }

pub SiteIndexes is store.Indexes<Text, Site> {
  // Old data may have twins, so the key isn't unique. `State.rules` refuses new ones.
  fn add_keys(edit self, _id: Text, site: Site) { @name.add(site.name_key()) }
}

// Whether a site with another id has the same campground and name as this one.
pub fn State.has_twin(self, id: Str, site: Site) -> Bool {
  claim result == any other: Text {
    other != id and @sites.row(other) is some(found) and found.name_key() == site.name_key()
  }

  @sites.all_with_key(it => it.name, site.name_key()).keys().any(other => other != id)
}
