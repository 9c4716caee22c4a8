// Starts the server on data that the earlier program could save, and that no request can make now.
import json
import time { Date }
import server/members
import server/private_rows { Private }
import server/rules
import server/saved_state { Tx }
import server/scenarios { TestClient, day, move_clock, start }
import server/store
import ./main
import ./nights { Night, Stay }
import ./scenes {
  add_site, closure_form, first_ranger, head_ranger_settings, is_outranked, is_refused, log_in,
  post_site, ranger_move, refuses_dates, rename_site,
}
import ./state { Booking, Site }

with scenarios

// The server's tables, without its rules.
type EarlierState {
  sites: store.Table<Text, Site> = store.Table(),
  bookings: store.Table<(Text, Text), Private<Booking>> = store.Table(),
}

EarlierState is store.Tables

EarlierState is saved_state.Stored {
  keeps_members = true
  fn rules(_before: EarlierState, _after: EarlierState, edit _tx: Tx) {}
}

const earlier_database = saved_state.Database<EarlierState>.new()

// The booking has the same id as its site.
fn EarlierState.book(edit self, camper: Str, site: Str, check_in: Str, check_out: Str) {
  stay = Stay { check_in: night(check_in), check_out: night(check_out) }
  @bookings.put((camper, site), Private(camper, Booking { site, stay }))
}

fn night(date: Str) -> Night { Date.parse(date)?.day_number() else panic("that's a date") }

fn save_old_data() {
  with saved_state.Store = earlier_database.open() {
    password = members.hash_password("ann password", earlier_database)
    earlier_database.change(rules.no_caller(), (state, tx) => {
      state.sites.put("first", Site { campground: "Pine", name: "1" })
      state.sites.put("twin", Site { campground: "Pine", name: "1\u{200b}" })
      state.sites.put("blank", Site { campground: "\u{feff}", name: "\u{200b}" })

      ann = members.add_account(edit tx, "ann", password, earlier_database)
      state.book(ann.id, "first", "2035-07-01", "2035-07-11")
      state.book(ann.id, "twin", "2027-03-05", "2027-03-07")
      state.book(ann.id, "blank", "2027-03-05", "2027-03-07")
    })
  }
}

// The earlier program gave every head ranger the same role.
fn save_old_head_ranger() {
  with saved_state.Store = earlier_database.open() {
    members.add_admin_from_env("RANGER_NAME", "RANGER_PASSWORD", earlier_database, role: 2)
  }
}

fn either_program() -> u8 {
  build = Env.get("BUILD")
  if build == "current" { return main.main() }
  (if build == "earlier" { save_old_data() } else { save_old_head_ranger() }) catch e {
    Log.line("{e}")
    return 1
  }

  0
}

// The scene is given Ann, whose bookings they all are.
fn with_old_data(scene: fn(TestClient)) {
  scenarios.run(either_program, autostart: false, settings: head_ranger_settings("rae"), () => {
    start(["BUILD=earlier"])
    start(["BUILD=current"])
    scene(log_in("ann"))
  })
}

test "sites with twin or blank names load, and keep their bookings" {
  with_old_data(ann => {
    (sites, bookings) = (ann.get("/sites"), ann.get("/bookings"))
    expect sites.int_at("sites.size") == 3 and bookings.int_at("bookings.size") == 3
    for i, (id, name) in [("blank", "\u{200b}"), ("first", "1"), ("twin", "1\u{200b}")] {
      expect sites.text_at("sites.{i}.id") == id and sites.text_at("sites.{i}.name") == name
      expect bookings.text_at("bookings.{i}.site") == id
    }
  })
}

test "a site with a twin or blank name can go out of service, come back or get a free name" {
  id = each("first", "twin", "blank")
  with_old_data(ann => {
    ranger = first_ranger()
    expect ranger.patch("/sites/{id}", `{"is_open":false}`).json_at("is_open") == "false"
    expect ranger.patch("/sites/{id}", `{"is_open":true}`).json_at("is_open") == "true"
    expect rename_site(ranger, id, "1b").status() == 200
    expect ranger.patch("/sites/{id}", `{"campground":"Lake"}`).status() == 200
    expect ann.get("/bookings/{id}").text_at("site") == id
  })
}

test "old twin and blank names don't let a ranger make more" {
  with_old_data(_ => {
    ranger = first_ranger()
    expect is_refused(post_site(ranger, "Pine", "1\u{200b}"), "site_exists")
    expect is_refused(rename_site(ranger, "twin", "1"), "site_exists")
    expect post_site(ranger, "\u{feff}", "2").status() == 400
    expect rename_site(ranger, "blank", "\u{ad}").status() == 400

    expect rename_site(ranger, "twin", "1b").status() == 200
    expect is_refused(rename_site(ranger, "twin", "1\u{200b}"), "site_exists")
  })
}

test "a page of sites can end between twins" {
  with_old_data(ann => {
    next = ann.get("/sites?limit=2").text_at("next")
    expect ann.get("/sites?from={next}").text_at("sites.0.id") == "twin"
  })
}

test "a booking that's too far ahead can be renamed, shortened or canceled, but gains no night" {
  with_old_data(ann => {
    path = "/bookings/first"
    expect ann.patch(path, `{"guest":"Al"}`).status() == 200
    expect ann.patch(path, `{"check_out":"2035-07-04"}`).status() == 200

    lengthened = ann.patch(path, `{"check_out":"2035-07-05"}`)
    expect refuses_dates(lengthened, "too_far_ahead", ["2035-07-04"])

    lake = add_site(first_ranger(), "Lake", "1")
    moved = ann.patch(path, json.object().put("site", lake).finish())
    expect refuses_dates(moved, "too_far_ahead", ["2035-07-01", "2035-07-02", "2035-07-03"])
    expect ann.delete(path).status() == 204
  })
}

test "a booking that's too far ahead counts toward the limit" {
  with_old_data(_ => {
    move_clock(day * (night("2035-06-30") - night("2029-02-28")))
    form = `{"site":"first","check_in":"2035-06-26","check_out":"2035-07-01"}`
    expect refuses_dates(log_in("ann").post("/bookings", form), "over_limit", ["2035-07-10"])
  })
}

test "a ranger can't move a booking that's too far ahead" {
  with_old_data(_ => {
    refused = ranger_move(first_ranger(), "first", "nowhere")
    expect is_refused(refused, "too_far_ahead") and refused.int_at("nights.size") == 10
  })
}

test "a closure splits a booking that's too far ahead" {
  with_old_data(ann => {
    form = closure_form(:sites(["first"]), "2035-07-04", "2035-07-06", displaces: true)
    expect first_ranger().post("/closures", form).status() == 201
    later = ann.get("/bookings/{ann.get("/notices").text_at("notices.0.new_booking")}")
    expect later.text_at("check_in") == "2035-07-07" and later.text_at("check_out") == "2035-07-11"
    expect ann.get("/bookings/first").text_at("check_out") == "2035-07-04"
  })
}

test "a new head ranger outranks those already saved, who don't outrank each other" {
  scenarios.run(either_program, autostart: false, () => {
    for name in ["rae", "sam"] {
      start(["BUILD=earlier head ranger"] + head_ranger_settings(name))
    }

    start(["BUILD=current"] + head_ranger_settings("tia"))
    (rae, sam, tia) = (log_in("rae"), log_in("sam"), log_in("tia"))
    expect is_outranked(rae.delete("/rangers/sam")) and is_outranked(sam.delete("/rangers/rae"))
    expect is_outranked(sam.put("/rangers/tia", ""))

    expect tia.delete("/rangers/rae").status() == 204
    expect tia.put("/rangers/sam", "").status() == 204
    expect post_site(sam, "Pine", "1").status() == 201
    expect sam.put("/rangers/rae", "").status() == 403
  })
}
