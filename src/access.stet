// Who may see a booking or a notice. Handlers look inside those rows only through these functions.
import error
import server/http
import server/private_rows { Private, Reader }
import server/saved_state { Tx }
import ./nights { Stay }
import ./state { Booking, BookingKey, contents, opened, State }

// The camper who is asking. The field is private, so that handlers can't read a row themselves.
pub check Camper { reader: Reader }

pub fn camper_for(caller: http.SignedIn<Text>) -> Camper {
  claim result.reader.owner == caller.id

  Camper { reader: private_rows.read_as(caller.id) }
}

// The camper whom a change is for, which a handler can't set.
pub fn writer_for(tx: Tx) -> Camper {
  claim result.reader.owner == tx.user_id

  Camper { reader: private_rows.read_as(tx.user_id) }
}

pub fn Camper.id(self) -> Str { @reader.owner }

// The key of one of the camper's bookings.
pub fn Camper.key(self, id: Str) -> BookingKey { (@id(), id) }

// Panics if the row is someone else's, since no camper's request should have reached it.
pub fn Camper.read<T: Copy>(self, stored: Private<T>) -> T {
  claim stored.owner == @reader.owner

  opened(stored, @reader)
}

// Nothing calls this. It proves that `read`, which the list uses, opens each of the camper's own.
pub fn own_booking_opens(camper: Camper, stored: Private<Booking>) -> Booking {
  require stored.owner == camper.id()
  claim never panics
  claim terminates
  claim result == contents(stored)

  camper.read(stored)
}

pub fn Camper.find(self, state: State, id: Str) -> Booking? {
  claim result == state.booking_at(@key(id))

  state.bookings.get(@key(id)).map(stored => opened(stored, @reader))
}

// Someone else's booking gets 404, as if it didn't exist.
pub fn Camper.booking(self, state: State, id: Str) -> Booking { error.found(@find(state, id)) }

pub fn Camper.stays(self, state: State) -> Map<Text, Stay> { state.stays(@reader) }

// Only the server's sign-in can make a `Staff`, so no camper's route can call this.
pub fn read_as_ranger<T: Copy>(_: http.Staff<Text>, stored: Private<T>) -> T {
  stored.read(private_rows.read_as(stored.owner)) else panic("a row opens for its owner")
}
