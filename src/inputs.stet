// Inputs that several routes take.
import error
import time { Date }
import ./nights { Stay }
import ./site_names

// A list is sent in pages. A request passes the last page's `next` as `from`, and may set `limit`.
pub type PageSize = Int where 1 <= it <= 200

pub fn requested_stay(check_in: Date, check_out: Date) -> Stay {
  error.check_field(
    "check_out",
    Stay.between(check_in, check_out),
    "must be 1 to 366 days after check_in",
  )
}

// Refuses a name for a site or a campground that has nothing visible in it.
pub fn refuse_blank(field: Str, name: Str) {
  if site_names.is_blank(name) {
    fail error.with_field(error.bad_request("must not be blank"), field)
  }
}
