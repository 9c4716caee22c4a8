// The routes for a camper's own bookings.
import codec
import json { Json }
import time { Date }
import server/http { Created, Reply, Request, Response, SignedIn }
import server/verbs { Verbs }
import ./access
import ./desk
import ./inputs { PageSize, requested_stay }
import ./refusals
import ./state { Booking, database, Name }

pub fn add_routes(edit router: http.Router<Text>) {
  router.read("GET /bookings", list)
  router.read("GET /bookings/:id", show)
  router.write("POST /bookings", create)
  router.write("PATCH /bookings/:id", change)
  router.write("DELETE /bookings/:id", cancel)
}

data BookingForm is Json { site: Text, check_in: Date, check_out: Date, guest: Name? }

fn BookingForm.of(booking: Booking) -> BookingForm {
  BookingForm {
    site: booking.site,
    check_in: booking.stay.arrival(),
    check_out: booking.stay.departure(),
    guest: booking.guest,
  }
}

fn BookingForm.booking(self) -> Booking {
  Booking { site: @site, stay: requested_stay(@check_in, @check_out), guest: @guest }
}

pub data BookingView is Json { id: Text, site: Text, check_in: Date, check_out: Date, guest: Text? }

pub fn view(id: Str, booking: Booking) -> BookingView {
  BookingView {
    id,
    site: booking.site,
    check_in: booking.stay.arrival(),
    check_out: booking.stay.departure(),
    guest: booking.guest,
  }
}

data ListQuery is http.Query { from: Text = "", limit: PageSize = 50 }
data BookingList is Json { bookings: List<BookingView>, next: Text? }

fn list(caller: SignedIn<Text>, request: Request, query: ListQuery) -> BookingList {
  database.read(request, state => {
    camper = access.camper_for(caller)
    rows = state.bookings.all().under(camper.id())
    page =
      rows.page(query.from, query.limit, ((_, id), stored) => view(id, try camper.read(stored)))
    BookingList { bookings: page.items, next: page.next }
  })
}

fn show(caller: SignedIn<Text>, request: Request, id: Str) -> BookingView {
  database.read(request, state => view(id, access.camper_for(caller).booking(state, id)))
}

// Ids sort by when they were made, as those of `tx.new_id()` do. But those have a counter, from
// which a camper could work out how many bookings others had made.
fn new_id(now: Moment) -> Text { "{(now.ms() * 1000).hex(14)}{codec.hex(Random.bytes(9))}" }

// The desk decides and saves in one change, so two requests can't both be given the same night.
fn create(caller: SignedIn<Text>, request: Request, form: BookingForm) -> Response {
  wanted = form.booking()
  database.write(request, caller, (state, tx) => {
    id = new_id(tx.now)
    match desk.save(edit state, access.writer_for(tx), id, wanted, state.today(tx.now)) {
      some(refusal) => refusals.respond(refusal)
      none => Created(view(id, wanted)).respond()
    }
  })
}

fn change(
  caller: SignedIn<Text>,
  request: Request,
  id: Str,
  patch: http.Patch<BookingForm>,
) -> Response {
  database.write(request, caller, (state, tx) => {
    camper = access.writer_for(tx)
    wanted = patch.applied_to(BookingForm.of(camper.booking(state, id))).booking()
    match desk.save(edit state, camper, id, wanted, state.today(tx.now)) {
      some(refusal) => refusals.respond(refusal)
      none => http.json_of(200, view(id, wanted))
    }
  })
}

fn cancel(caller: SignedIn<Text>, request: Request, id: Str) -> Response {
  database.write(request, caller, (state, tx) => {
    match desk.cancel(edit state, access.writer_for(tx), id, state.today(tx.now)) {
      some(refusal) => refusals.respond(refusal)
      none => http.empty(204)
    }
  })
}
