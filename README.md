# Campsite Stay Limits

An HTTP service for booking campsites. It holds each camper's account to one limit across all of the
campgrounds: at most `max_nights` in a run, where a run ends only after `nights_away` nights in a
row with no booking. NOTES.md has the finer rules and the open questions.

## Running it

    stet build
    RANGER_NAME=rae RANGER_PASSWORD='a long password' tmp/main

Those two settings create the head ranger. It listens on 127.0.0.1:8080 and saves in data/, unless
you set `HOST`, `PORT` or `DATA`. Set `HOSTS` to the names that it's served under. Have a ranger set
the time zone before anyone books, since it's UTC at first.

    api=127.0.0.1:8080
    field() { sed -E "s/.*\"$1\":\"([^\"]*)\".*/\1/"; }
    rae=$(curl -s $api/login --json '{"name":"rae","password":"a long password"}' | field token)
    ann=$(curl -s $api/join --json '{"name":"ann","password":"another password"}' | field token)
    site=$(curl -s $api/sites --oauth2-bearer $rae --json '{"campground":"Pine","name":"1"}' | field id)
    curl $api/bookings --oauth2-bearer $ann \
      --json '{"site":"'$site'","check_in":"2035-07-01","check_out":"2035-07-11"}'
    curl $api/bookings --oauth2-bearer $ann \
      --json '{"site":"'$site'","check_in":"2035-07-12","check_out":"2035-07-18"}'

The first booking gets 201, and the second gets 409:

    {"error":"over_limit",
     "message":"these nights would go over the limit of 14, and the count starts over only after 7 nights away",
     "nights":["2035-07-16","2035-07-17"],
     "run":{"first_night":"2035-07-01","last_night":"2035-07-17","night_count":16}}

## Routes

Send the token as `Authorization: Bearer TOKEN`. A night is named by the date of its evening, and
`check_out` is the day of leaving. A PATCH takes any of the POST's fields. Lists come in pages: pass
a reply's `next` as `?from=`, and up to 200 as `?limit=`. To retry a write safely, send it with an
`Idempotency-Key` header.

| Who | Route | What |
|-|-|-|
| Anyone | `POST /join`, `POST /login` | `{name, password}`, which returns a `token` |
| Anyone | `GET /healthz` | Whether the server is up |
| Campers | `POST /logout` | Ends the token |
| Campers | `GET /sites`, `GET /sites/:id` | With `?check_in=&check_out=`, lists just the free sites |
| Campers | `GET /limit`, `GET /time-zone` | What rangers have set |
| Campers | `POST /bookings` | `{site, check_in, check_out}`, and optionally `guest`, a name |
| Campers | `GET /bookings`, `GET PATCH DELETE /bookings/:id` | Their own bookings |
| Rangers | `POST /sites`, `PATCH DELETE /sites/:id` | `{campground, name}`, and optionally `is_open` |
| Rangers | `PUT /limit` | `{max_nights, nights_away}`, which start at 14 and 7 |
| Rangers | `PUT /time-zone` | `{name}`, such as `America/Denver` |
| Rangers | `GET /all-bookings` | Every booking with its account's name, or those on one `?night=` |
| Head ranger | `PUT DELETE /rangers/:name` | Makes an account a ranger, or a camper again |

A refused booking, change or cancellation gets 409, with the first `error` that applies of
`already_begun`, `in_the_past`, `over_limit`, `too_many_bookings`, `no_such_site`, `site_closed` and
`site_taken`. The first three and the last list their `nights`.

## What's proved, and what's tested

The proofs trust the server library's sign-in and its store, which makes one change at a time.

**Proved of every route,** and checked again at each change before it's saved:
- No site is promised to two bookings for the same night.
- Nobody gains a night in a run that's over the cap, counting all of their account's bookings.
- Campers change only their own bookings, and only rangers change sites, the limit or the time zone.

**Proved of the code that decides on a booking** (src/desk.stet and src/stay_limit.stet):
- It refuses for the limit only if the request adds a night to a run that would be too long. Given a
  camper's stays, the nights that it names are just those past the cap in that whole run.
- A refusal changes nothing. A booking that's accepted is saved as asked, and no other is touched.
- A night that has begun stays on the count. Working out from the clock which nights have begun is
  only tested.

**Checked by the compiler:** there are only five ways to open a stored booking. Two are proved to do
so only for the caller, one needs a ranger, one is the store's rules, and one is the index of which
sites are taken.

**Checked at each change:** every booking's site exists.

**Only tested:** reading requests and writing replies, the other reasons for a refusal, the lists,
appointing rangers, and that confirmed bookings outlast crashes and disk faults. The tests compare
the whole server with a plain model, send requests at the same time, and try each route as the wrong
caller. test/run.stet runs the built server on the largest account allowed.
