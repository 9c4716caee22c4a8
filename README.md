# Campsite Stay Limits

An HTTP service for booking campsites. It holds each camper's account to one limit across all of the
campgrounds: at most `max_nights` in a run, where a run ends only after `nights_away` nights in a
row with no booking. NOTES.md has the finer rules and the open questions.

## Running it

    stet build
    RANGER_NAME=rae RANGER_PASSWORD='a long password' tmp/main

Those two settings create the head ranger, once. `RANGER_PASSWORD` is ignored after that, so change
it with `POST /password`. The server listens on 127.0.0.1:8080 and saves in data/, unless you set
`HOST`, `PORT` or `DATA`. Set `HOSTS` to the names that it's served under. Behind a proxy, set
`STET_BEHIND_PROXY` to `https` or `http`, or a stranger's wrong guesses will hold up the real
owner's logins. Have a ranger set the time zone before anyone books, since it's UTC at first.

    api=127.0.0.1:8080
    field() { sed -E "s/.*\"$1\":\"([^\"]*)\".*/\1/"; }
    rae=$(curl -s $api/login --json '{"name":"rae","password":"a long password"}' | field token)
    ann=$(curl -s $api/join --json '{"name":"ann","password":"another password"}' | field token)
    site=$(curl -s $api/sites --oauth2-bearer $rae --json '{"campground":"Pine","name":"1"}' | field id)
    year=$(($(date +%Y) + 1))
    curl $api/bookings --oauth2-bearer $ann \
      --json '{"site":"'$site'","check_in":"'$year'-07-01","check_out":"'$year'-07-11"}'
    curl $api/bookings --oauth2-bearer $ann \
      --json '{"site":"'$site'","check_in":"'$year'-07-12","check_out":"'$year'-07-18"}'

The first booking gets 201, and the second gets 409, with next year in place of YEAR:

    {"error":"over_limit",
     "message":"these nights would go over the limit of 14, and the count starts over only after 7 nights away",
     "nights":["YEAR-07-16","YEAR-07-17"],
     "run":{"first_night":"YEAR-07-01","last_night":"YEAR-07-17","night_count":16}}

### Replacing a head ranger
1. Restart the server with a `RANGER_NAME` that no account has, and a new `RANGER_PASSWORD`. That
   creates a head ranger who outranks all earlier ones. A name that has an account gets nothing, even
   if it was a head ranger's, so someone who already camps or works here needs a second name.
2. Log in by that name, and send `DELETE /rangers/rae` to make Rae a camper, or `PUT /rangers/rae` to
   make her an ordinary ranger. Until then she's still a head ranger.
3. Dismiss any of her rangers who should go too, since they keep their rights.

Doing either to yourself or to a later head ranger gets 403 `outranked`. Head rangers who were saved
before they had ranks are equals, so it takes a new one to dismiss any of them.

## Routes

Send the token as `Authorization: Bearer TOKEN`. A night is named by the date of its evening, and
`check_out` is the day of leaving. A PATCH takes any of the POST's fields. Lists come in pages: pass
a reply's `next` as `?from=`, and up to 200 as `?limit=`. To retry a write safely, send it with an
`Idempotency-Key` header.

| Who | Route | What |
|-|-|-|
| Anyone | `POST /join`, `POST /login` | `{name, password}`, which returns a `token` |
| Anyone | `GET /healthz` | Whether the server is up |
| Campers | `POST /logout` | Ends the token |
| Campers | `POST /logout-all` | Ends all of their tokens, including the one sent |
| Campers | `POST /password` | `{password, new_password}`, which ends all their tokens and returns a new `token` |
| Campers | `GET /sites`, `GET /sites/:id` | With `?check_in=&check_out=`, lists just the free sites |
| Campers | `GET /limit`, `GET /time-zone` | What rangers have set |
| Campers | `POST /bookings` | `{site, check_in, check_out}`, and optionally `guest`, a name |
| Campers | `GET /bookings`, `GET PATCH DELETE /bookings/:id` | Their own bookings |
| Campers | `GET /closures` | Every closure, by first night and then id |
| Campers | `GET /notices` | What rangers have done to their bookings, newest first |
| Rangers | `POST /sites`, `PATCH DELETE /sites/:id` | `{campground, name}`, and optionally `is_open` |
| Rangers | `PUT /limit` | `{max_nights, nights_away}`, which start at 14 and 7 |
| Rangers | `PUT /time-zone` | `{name}`, such as `America/Denver` |
| Rangers | `GET /all-bookings` | Every booking with its account's name. `?night=` and `?camper=` narrow it |
| Rangers | `POST /closures` | `{sites, first_night, last_night, reason}`, or `campground` in place of `sites`, and optionally `displace` |
| Rangers | `DELETE /closures/:id` | Lifts a closure, and restores no booking |
| Rangers | `POST /all-bookings/:id/move` | `{site, reason}`, which moves the nights from tonight on |
| Rangers | `POST /all-bookings/:id/cancel` | `{reason}`, which removes the nights that haven't begun |
| Rangers | `GET /all-notices` | Every notice, with the names of its `camper` and `ranger` |
| Head rangers | `PUT DELETE /rangers/:name` | Makes an account an ordinary ranger, or a camper again |

A refused booking, change or cancellation gets 409, with the first `error` that applies of
`already_begun`, `in_the_past`, `too_far_ahead`, `over_limit`, `too_many_bookings`, `no_such_site`,
`site_closed` and `site_taken`. The first four and the last list their `nights`, and so does
`site_closed` unless the site is closed altogether. The last night that anyone can book is 730 days
after today's date at the campgrounds.

A closure has either 1 to 200 distinct `sites` or a `campground`, and is shown with the one that was
sent. It has 1 to 366 nights, both ends included, however far ahead. Closures may overlap. One is
refused with the first that applies of `in_the_past`, `no_such_site` and `has_bookings`, which gives
their `count` and the first 200 `bookings` by check-in and then id. With `"displace": true`, those
bookings lose their closed nights instead, except any that have begun. Removing an unbooked site
that a closure lists gets `site_has_closures`.

A campground's closure covers whichever sites are in it, now or later, however many. Its name is
compared as for `site_exists`, below, and gets `no_such_site` if no site has it. Changing a site's
campground gets `has_bookings`, in the same form, if that would close a booked night that hasn't
begun. It counts and lists just the bookings with such a night. Move or cancel those first, or close
the site itself with `displace`. Begun and past nights stay booked, with no notice.

A move to the booking's own site gets 400, and an ended booking gets `in_the_past`. Otherwise the
moved nights can get `too_far_ahead`, `no_such_site`, `site_closed` or `site_taken`. A ranger's
cancellation gets `already_begun` if every night has. A booking with no nights left is deleted, and
one that's left in two parts becomes two bookings, of which the earlier keeps the id.

Each booking that's moved, canceled or met by a closure gives its camper one notice,
`{id, kind, booking, site, reason, nights}`. `kind` is `moved`, `canceled` or `closed`, `booking`
and `site` are the old ids, and `nights` are those moved or lost. Where they apply, it also has
`new_site`, `new_booking` for the later part, and `begun_nights` for closed nights that the booking
kept. Move and cancel return the notice as `GET /all-notices` shows it. A `reason` is limited as a
`guest` is.

Giving a site another's campground and name gets 409 `site_exists`. Names are compared without their
case, Unicode's default ignorable characters, or control characters that aren't white space. A run
of white space counts as one space, or as none at either end. A name that this leaves blank gets
400. Letters that merely look alike, such as a Latin and a Cyrillic A, still differ. Names are shown
as they were sent.

`POST /password` gets 403 for a wrong `password`, and 400 for a `new_password` that joining would
refuse. Wrong guesses are slowed after five. After ten, the account gets one try every 30 s, and any
other gets 429, even with the right password. If the reply is lost, log in with the new password.

If a token is stolen, send `POST /logout-all`, which wrong guesses never hold up, and log in again.
It takes no body, gets 204, and changes no password. It ignores an `Idempotency-Key`, so a retry gets
401 if the first try worked.

### Large closures
**One closure can displace everything on 200 sites for 366 nights, however long the stays are.** That
goes for a campground's closure too. On a machine with four cores, it took 5 to 8 s for the worst case
of 73,200 bookings, and 1 to 3 s for 200 year-long ones. The worst case needs about 300 MB more than
the stored data. Other writes wait meanwhile.

A campground with more sites may be too much for one change, even with few bookings or for one night.
With year-long stays, 400 sites worked, 800 often failed and 2,400 always did. With one-night stays,
400 failed. A slower machine, or one that's short of memory, may refuse even 200. Each of these
refusals saves nothing and sends no notice:

| Status | Why |
|-|-|
| 413 | It's too much for one change, which can write 64 MiB (`too_large`) |
| 422 | It computed for 20 s (`over_cpu`) |
| 503 | It kept another write waiting for 10 s, or the server is low on memory (`unavailable`) |
| 507 | It needs more memory than it's allowed (`over_memory`), or the memory or disk is full |

Don't just send it again, even after a 503's `Retry-After`. Shorter spans don't help with long stays
either, since each booking that's met is saved again whole. Instead:
1. Close the campground's sites by `sites`, up to 200 at a time, with `displace` and the same nights and
   reason. If one of those is refused too, halve its list. If memory or the disk is full, add more.
2. Close the campground by its name, with `displace`, so that later sites are covered too. That has
   nothing left to take, though a camper who kept a begun night gets a second notice. With over 10,000
   sites, this step may need shorter spans.
3. Lift the closures of step 1, if you don't want them listed.

After any other failure, or no reply, look in `GET /closures` to see whether it was saved.

## What's proved, and what's tested

The proofs trust the server library's sign-in and its store, which makes one change at a time. They
don't rule out a panic, or a request that runs out of time or memory, as a very large closure can.
No request is left half saved.

Many of the rules below depend on two things that are only tested:
- Working out today's date, and which nights have begun, from the clock and the time zone. Nothing
  makes up for a machine whose clock is set back.
- Which names of sites and campgrounds compare the same.

**Proved of every route,** and checked again at each change before it's saved:
- No site is promised to two bookings for the same night.
- Nobody gains a night in a run that's over the cap, counting all of their account's bookings.
- Nobody gains a night more than 730 days ahead, or moves such a night to another site.
- A site isn't added or renamed if another has the same campground and name. Accepting free names and
  refusing blank ones are only tested.
- A night that has begun stays on its camper's count.
- Setting the time zone reopens no begun night at that moment. That the night stays begun in the
  hours after is only tested.
- Nobody gains a night on a site while a closure covers it, and a new closure leaves only begun
  nights booked.
- Adding a site or changing its campground closes no booked night that hasn't begun.
- Nobody adds a night to someone else's count.
- When someone else takes a night or a site from a camper, the same change gives the camper new
  notices that list just those sites and nights. No notice is ever changed or removed.
- Campers change only their own bookings, and only rangers send notices or change sites, closures,
  the limit or the time zone.
- Each booking and notice is saved under its own camper.

**Proved of the desk,** which decides on each camper's booking, change and cancellation
(src/desk.stet, whose right answers are spelled out in src/answers.stet):
- A new booking, or a change to or cancellation of one's own, is accepted unless one of the refusals
  above applies. Then it gets the first that does, with just the nights that it applies to.
- It refuses for the limit only if the request adds a night to a run that would be too long. It then
  gives the whole run that the stay would be in, and just that run's nights past the cap.
- A refusal changes nothing. A booking that's accepted is saved as asked, one that's canceled is
  removed, and nothing else is touched.

**Proved of the rangers' desk** (src/ranger_desk.stet, with src/ranger_answers.stet and
src/takings.stet):
- A closure, move or cancellation is accepted unless one of its 409s applies. Then it gets the first
  that does, with just the nights or bookings that it applies to, and changes nothing.
- A move takes just the nights from tonight on to the new site, and a cancellation removes just
  those that haven't begun. Each sends one notice, with the booking, the site, those nights and the
  reason, and touches no other booking.
- A closure takes from campers just those of its nights, on its sites, that haven't begun. Its
  notices give its reason.

At the rangers' desk, these are only tested: that what's left of a booking keeps its guest and its
id, that a closure sends one notice for each booking that it meets, that notice's `begun_nights`, and
the order of the bookings in `has_bookings`.

The proofs of both desks stop at the decision. Reading a request, finding its booking by id, and
writing the answer as JSON are only tested.

**Proved of which sites a closure covers,** for the rules and both desks above: a campground's
closure covers just the sites that are in that campground at the time. A closure that lists its
sites covers just those, whatever their names.

**Proved of changing a site's campground:** once its names are accepted, the route lets it through
unless the site is booked on a night that hasn't begun, and on which that campground is closed. That
the store's own checks then agree, and which bookings `has_bookings` lists, are only tested.

**Proved of the calendar:** whatever has been saved, no night counts as begun before it's noon on
its date somewhere on Earth, and until then a stay that starts with it can be canceled. That no time
zone is ahead of UTC+14 is checked on every call.

**Proved of what a camper is told** (src/privacy.stet): when they fetch, make, change or cancel one
booking, the reply or refusal depends on others' bookings only by which sites are taken on which
nights. That trusts the handlers to pass on their inputs. The same is only tested of the lists,
their pages, notices and new ids. Nothing checks whether a reply's speed gives anything away.

**Proved of a camper's list:** only that a booking of their own can always be opened, and reads as it
was stored. That the list opens them as the camper who asked, and which bookings are on each page,
are only tested.

**Checked by the compiler:** there are only six ways to open a stored booking or notice. Two are
proved to do so only for the caller, one needs a ranger, one is the store's rules, and two are
indexes: of which sites are taken, and of the order of notices. Any handler can search those, and
see whose account a row is on.

**Checked at each change:** every booking's site exists, and so does each site that a closure lists.

**Checked on every call:** a camper's list of bookings or notices panics if it comes to someone
else's.

**Only tested:** reading requests and writing replies, what the lists and the search for free sites
hold, appointing rangers, which head ranger outranks which, changing a password, ending tokens,
starting on old data with twin sites or far bookings, and that confirmed bookings, changes,
cancellations and closures outlast crashes and disk faults. The tests compare the whole server with
a plain model, send requests at the same time, try each route as the wrong caller, and compare what
a camper is sent when others' bookings and notices differ. test/run.stet runs the built server on an
account with the most bookings allowed, each of the longest stay. The largest closure is too slow
for `stet test`, so try it by hand:

    stet build && stet build slow/largest_closure.stet --dev -o tmp/largest
    top=$PWD && cd "$(mktemp -d)"
    PROGRAM=$top/tmp/main PORT=8090 URL=http://127.0.0.1:8090 $top/tmp/largest

That tries four patterns of stays while a camper writes. Add a number to the last line, such as 250, to
close a campground of that many sites by its name, and then a pattern to try just that one. With
`2400 yearly` it checks that the refusal saves nothing, and then takes steps 1 and 2 for a large
closure.
