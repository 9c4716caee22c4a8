// How a booking is shown to its camper, and to rangers.
import format
import json { Json }
import time { Date }
import server/http { Staff }
import server/members
import server/private_rows { Private }
import ./access
import ./accounts { account_name }
import ./state { Booking }

pub data BookingView is Json { id: Text, site: Text, check_in: Date, check_out: Date, guest: Text? }

pub fn view(id: Str, booking: Booking) -> BookingView {
  BookingView {
    id,
    site: booking.site,
    check_in: booking.stay.arrival(),
    check_out: booking.stay.departure(),
    guest: booking.guest,
  }
}

pub data CamperBooking is Json { camper: Text, booking: format.Flat<BookingView> }

pub fn view_for_rangers(
  ranger: Staff<Text>,
  accounts: members.Members,
  id: Str,
  stored: Private<Booking>,
) -> CamperBooking {
  CamperBooking {
    camper: account_name(accounts, stored.owner),
    booking: format.Flat(view(id, access.read_as_ranger(ranger, stored))),
  }
}
