// The stored data, and the rules that every change to it has to pass.
import unicode
import server/saved_state { Tx }
import server/store

// A camper's role is 0.
pub const ranger_role = 1

pub type Name = Text
  where it.size <= 200 and not unicode.trim(it).is_empty(), "must be 1 to 200 bytes, and not blank"

// A site that's closed keeps its bookings, but takes no new nights.
pub data Site { campground: Name, name: Name, is_open: Bool = true }

pub data SiteIndexes { name: store.Index<(Text, Text)> }

pub SiteIndexes is store.Indexes<Text, Site> {
  // A site that was listed twice could be booked twice.
  fn add_keys(edit self, _id: Text, site: Site) {
    @name.add_unique((unicode.name_key(site.campground), unicode.name_key(site.name)))
  }
}

pub type State { pub sites: store.Table<Text, Site, store.InMemory, SiteIndexes> = store.Table() }
pub State is store.Tables

pub const database = saved_state.Database<State>.new()

pub State is saved_state.Stored {
  keeps_members = true

  // This runs after every change, whichever route made it. If a rule is broken, nothing is saved.
  fn rules(before: State, after: State, edit tx: Tx) {
    // A new field won't compile until it's listed here.
    State { sites } = after

    is_ranger = tx.role >= ranger_role
    tx.guard_rule(
      "only rangers change sites",
      sites.all_changes(before.sites, (_, _, _) => is_ranger),
    )
  }
}
