// What a camper is told when the desk refuses them.
import json { Json }
import time { Date }
import server/http { Response }
import ./desk { Refusal }
import ./nights { Night }

// This has the fields of the server's other errors, and the nights that the refusal is about.
data RefusalView is Json { error: Text, message: Text, nights: List<Date>? = none }

pub fn respond(refusal: Refusal) -> Response { http.json(409, json.encode(view(refusal))) }

fn view(refusal: Refusal) -> RefusalView {
  match refusal {
    :no_such_site => RefusalView { error: "no_such_site", message: "there's no such site" }
    :site_closed => RefusalView { error: "site_closed", message: "that site is closed" }
    :site_taken(nights) => RefusalView {
      error: "site_taken",
      message: "that site is already booked on these nights",
      nights: dates(nights),
    }
  }
}

fn dates(nights: [Night]) -> List<Date> { nights.map(night => Date.from_day_number(night)) }
