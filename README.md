# Campsite Stay Limits

This is an HTTP service for booking campsites at several campgrounds that have one operator. It
holds each camper to one limit across all of them, so that nobody moves in for the summer. Campers
book, change and cancel their own stays. Rangers manage the sites, set the limit, and can move or
cancel anyone's booking.

The limit starts at 14 nights, and the count starts over after 7 nights away. It follows the
camper's account, so it doesn't help to switch sites, use another guest's name or book in pieces.

## Running it

Build the server and start it:

    stet build
    RANGER_NAME=rae RANGER_PASSWORD='a long password' tmp/main

Those two settings create the head ranger, who chooses the other rangers. The server listens on
127.0.0.1:8080 and saves in data/.

Then paste this into another terminal. Rae adds a site, and Ann signs up and books ten nights. She
then asks for six more, after only one night away.

    api=127.0.0.1:8080
    field() { sed -E "s/.*\"$1\":\"([^\"]*)\".*/\1/"; }
    rae=$(curl -s $api/login --json '{"name":"rae","password":"a long password"}' | field token)
    ann=$(curl -s $api/join --json '{"name":"ann","password":"another password"}' | field token)
    site=$(curl -s $api/sites --oauth2-bearer $rae --json '{"campground":"Pine","name":"1"}' | field id)
    year=$(($(date +%Y) + 1))
    curl $api/bookings --oauth2-bearer $ann \
      --json '{"site":"'$site'","check_in":"'$year'-07-01","check_out":"'$year'-07-11"}'
    curl $api/bookings --oauth2-bearer $ann \
      --json '{"site":"'$site'","check_in":"'$year'-07-12","check_out":"'$year'-07-18"}'

Her first request gets 201 and prints the booking. The second gets 409 and prints this, on one line
and with next year in place of YEAR:

    {"error":"over_limit",
     "message":"these nights would go over the limit of 14, and the count starts over only after 7 nights away",
     "nights":["YEAR-07-16","YEAR-07-17"],
     "run":{"first_night":"YEAR-07-01","last_night":"YEAR-07-17","night_count":16}}

Before real campers use it, read [Operating the server](#operating-the-server) and
[Known limits](#known-limits).

## Words used here

- A **night** is named by the date of its evening. A stay's `check_in` is its first night, and its
  `check_out` is the day of leaving.
- A night has **begun** from noon on its date, in the time zone that rangers have set. It can still
  be booked until midnight, but it can no longer be given back.
- A **run** is a camper's nights that count together. It may have at most `max_nights`, and it ends
  only after `nights_away` nights in a row with no booking.
- A **closure** keeps some sites, or a whole campground, from being booked on some nights. Those
  nights are **closed**.
- A site is **out of service** while its `is_open` is false. It keeps its bookings, but takes no new
  nights.
- A **notice** tells a camper what a ranger has done to one of their bookings.

## Routes

Signing up or logging in returns a token, which lasts 30 days. Send it as
`Authorization: Bearer TOKEN`. A PATCH takes any of the POST's fields. To retry a write safely, send
it with an `Idempotency-Key` header.

Lists come in pages of 50. Pass a reply's `next` as `?from=` for the next page, and 1 to 200 as
`?limit=` for another size.

| Who | Route | What |
|-|-|-|
| Anyone | `POST /join`, `POST /login` | `{name, password}`, which returns a `token` |
| Anyone | `GET /healthz` | Whether the server is up |
| Campers | `POST /logout` | Ends the token |
| Campers | `POST /logout-all` | Ends all of their tokens, including the one sent |
| Campers | `POST /password` | `{password, new_password}`, which ends all their tokens and returns a new `token` |
| Campers | `GET /sites`, `GET /sites/:id` | With `?check_in=&check_out=`, lists just the free sites |
| Campers | `GET /limit`, `GET /time-zone` | What rangers have set |
| Campers | `POST /bookings` | `{site, check_in, check_out}`, and optionally `guest`, a name |
| Campers | `GET /bookings`, `GET PATCH DELETE /bookings/:id` | Their own bookings |
| Campers | `GET /closures` | Every closure, by first night and then id |
| Campers | `GET /notices` | What rangers have done to their bookings, newest first |
| Rangers | `POST /sites`, `PATCH DELETE /sites/:id` | `{campground, name}`, and optionally `is_open` |
| Rangers | `PUT /limit` | `{max_nights, nights_away}`, which start at 14 and 7 |
| Rangers | `PUT /time-zone` | `{name}`, such as `America/Denver` |
| Rangers | `GET /all-bookings` | Every booking with its account's name. `?night=` and `?camper=` narrow it |
| Rangers | `POST /closures` | `{sites, first_night, last_night, reason}`, or `campground` in place of `sites`, and optionally `displace` |
| Rangers | `DELETE /closures/:id` | Lifts a closure, and restores no booking |
| Rangers | `POST /all-bookings/:id/move` | `{site, reason}`, which moves the nights from tonight on |
| Rangers | `POST /all-bookings/:id/cancel` | `{reason}`, which removes the nights that haven't begun |
| Rangers | `GET /all-notices` | Every notice, with the names of its `camper` and `ranger` |
| Head rangers | `PUT DELETE /rangers/:name` | Makes an account an ordinary ranger, or a camper again |

### Booking, changing and canceling

A refused booking, change or cancellation gets 409, with the first of these that applies as its
`error`:

| Error | Why | Lists its `nights` |
|-|-|-|
| `already_begun` | It would give back a night that has begun | Yes |
| `in_the_past` | It asks for a night before tonight | Yes |
| `too_far_ahead` | It asks for a night over 730 days after today's date at the campgrounds | Yes |
| `over_limit` | It adds a night to a run that would be too long | Yes |
| `too_many_bookings` | It's new, and the camper has 1,000 bookings that haven't ended | No |
| `no_such_site` | The site doesn't exist | No |
| `site_closed` | The site is out of service | No |
| `site_closed` | A closure covers a night that it asks for | Yes |
| `site_taken` | Another booking has the site on a night that it asks for | Yes |

### Naming sites

Giving a site another's campground and name gets 409 `site_exists`. Names are compared without their
case, Unicode's default ignorable characters, or control characters that aren't white space. A
stretch of white space counts as one space, or as none at either end. A name that this leaves blank
gets 400. Names are shown as they were sent.

### Closing sites and campgrounds

A closure has either 1 to 200 distinct `sites` or a `campground`, and is shown with the one that was
sent. It has 1 to 366 nights, both ends included, however far ahead. Closures may overlap.

A closure is refused with the first that applies of `in_the_past`, `no_such_site` and
`has_bookings`, which gives their `count` and the first 200 `bookings` by check-in and then id. With
`"displace": true`, those bookings lose their closed nights instead, except any that have begun.
Removing an unbooked site that a closure lists gets `site_has_closures`.

A campground's closure covers whichever sites are in it, now or later, however many. Its name is
compared as sites' names are, and gets `no_such_site` if no site has it. For one with over 200
sites, see [Large closures](#large-closures).

Changing a site's campground gets `has_bookings`, in the same form, if that would close a booked
night that hasn't begun. It counts and lists just the bookings with such a night. Move or cancel
those first, or close the site itself with `displace`. Begun and past nights stay booked, with no
notice.

### Moving or canceling a camper's booking

A move to the booking's own site gets 400, and an ended booking gets `in_the_past`. Otherwise the
moved nights can get `too_far_ahead`, `no_such_site`, `site_closed` or `site_taken`. A ranger's
cancellation gets `already_begun` if every night has. A booking with no nights left is deleted, and
one that's left in two parts becomes two bookings, of which the earlier keeps the id.

### Notices

Each booking that's moved, canceled or met by a closure gives its camper one notice,
`{id, kind, booking, site, reason, nights}`. `kind` is `moved`, `canceled` or `closed`, `booking`
and `site` are the old ids, and `nights` are those moved or lost. Where they apply, it also has
`new_site`, `new_booking` for the later part, and `begun_nights` for closed nights that the booking
kept. Move and cancel return the notice as `GET /all-notices` shows it. A `reason` has at most 200
bytes, and can't be blank.

### Passwords and stolen tokens

`POST /password` gets 403 for a wrong `password`, and 400 for a `new_password` that joining would
refuse. Wrong guesses are slowed after five. After ten, the account gets one try every 30 s, and any
other gets 429, even with the right password. If the reply is lost, log in with the new password.

If a token is stolen, send `POST /logout-all`, which wrong guesses never hold up, and log in again.
It takes no body, gets 204, and changes no password. It ignores an `Idempotency-Key`, so a retry gets
401 if the first try worked.

## Operating the server

### Settings

Set `HOST`, `PORT` or `DATA` to change where the server listens or saves, and set `HOSTS` to the
names that it's served under. Behind a proxy, set `STET_BEHIND_PROXY` to `https` or `http`, or a
stranger's wrong guesses will hold up the real owner's logins.

`RANGER_PASSWORD` is ignored once the head ranger exists, so change it with `POST /password`. Have a
ranger set the time zone before anyone books, since it's UTC at first.

### Replacing a head ranger

1. Restart the server with a `RANGER_NAME` that no account has, and a new `RANGER_PASSWORD`. That
   creates a head ranger who outranks all earlier ones. A name that has an account gets nothing, even
   if it was a head ranger's, so someone who already camps or works here needs a second name.
2. Log in by that name, and send `DELETE /rangers/rae` to make Rae a camper, or `PUT /rangers/rae` to
   make her an ordinary ranger. Until then she's still a head ranger.
3. Dismiss any of her rangers who should go too, since they keep their rights.

Doing either to yourself or to a later head ranger gets 403 `outranked`. Head rangers who were saved
before they had ranks are equals, so it takes a new one to dismiss any of them.

### Large closures

**One closure can displace everything on 200 sites for 366 nights, however long the stays are.** That
goes for a campground's closure too. On a machine with four cores, it took 5 to 8 s for the worst case
of 73,200 bookings, and 1 to 3 s for 200 year-long ones. The worst case needs about 300 MB more than
the stored data. Other writes wait meanwhile.

A campground with more sites may be too much for one change, even with few bookings or for one night.
With year-long stays, 400 sites worked, 800 often failed and 2,400 always did. With one-night stays,
400 failed. A slower machine, or one that's short of memory, may refuse even 200. Each of these
refusals saves nothing and sends no notice:

| Status | Why |
|-|-|
| 413 | It's too much for one change, which can write 64 MiB (`too_large`) |
| 422 | It computed for 20 s (`over_cpu`) |
| 503 | It kept another write waiting for 10 s, or the server is low on memory (`unavailable`) |
| 507 | It needs more memory than it's allowed (`over_memory`), or the memory or disk is full |

Don't just send it again, even after a 503's `Retry-After`. Shorter spans don't help with long stays
either, since each booking that's met is saved again whole. Instead:
1. Close the campground's sites by `sites`, up to 200 at a time, with `displace` and the same nights and
   reason. If one of those is refused too, halve its list. If memory or the disk is full, add more.
2. Close the campground by its name, with `displace`, so that later sites are covered too. That has
   nothing left to take, though a camper who kept a begun night gets a second notice. With over 10,000
   sites, this step may need shorter spans.
3. Lift the closures of step 1, if you don't want them listed.

After any other failure, or no reply, look in `GET /closures` to see whether it was saved.

## Known limits

- If the journal in the data folder is cut short after a crash, as by a bad copy, the server can
  start with bookings missing.
- `GET /healthz` can say 200 while nothing can be saved.
- An account keeps 20 tokens, so the least recently used can end before its 30 days are up.
- Anyone may sign up, even for a second account, which has its own count.
- One account can hold every site for the same nights, since a night counts once.
- Turkish capitals and curly apostrophes can make another campground. So "Işık" isn't "IŞIK", and
  "Camper's" isn't "Camper’s". Letters that merely look alike, such as a Latin and a Cyrillic A,
  differ too.
- Accounts' names can look alike, and a `reason` or a `guest` can be invisible.
- Renaming a booked site sends no notice.
- A search for free sites lists every site if both dates are blank, or if both their parameters are
  misspelled.

## What's proved

`stet prove` shows that the statements below hold for every input, apart from the jobs under
[What's only tested](#whats-only-tested). The proofs trust the server library's sign-in and its
store, which makes one change at a time. They don't rule out a panic, or a request that runs out of
time or memory, as a very large closure can. No request is left half saved.

### Every route

These are also checked at each change, before it's saved.
- No site is promised to two bookings for the same night.
- Nobody gains a night in a run that's over the limit, counting all of their account's bookings.
- Nobody gains a night more than 730 days ahead, or moves such a night to another site.
- A site isn't added or renamed if another has the same campground and name.
- A night that has begun stays on its camper's count.
- Setting the time zone reopens no begun night at that moment.
- Nobody gains a night on a site while a closure covers it, and a new closure leaves only begun
  nights booked.
- Adding a site or changing its campground closes no booked night that hasn't begun.
- Nobody adds a night to someone else's count.
- When someone else takes a night or a site from a camper, the same change gives the camper new
  notices that list just those sites and nights. No notice is ever changed or removed.
- Campers change only their own bookings, and only rangers send notices or change sites, closures,
  the limit or the time zone.
- Each booking and notice is saved under its own camper.

### A camper's requests

- A new booking, or a change to or cancellation of one's own, is accepted unless one of the refusals
  above applies. Then it gets the first that does, with just the nights that it applies to.
- It's refused for the limit only if it adds a night to a run that would be too long. The refusal
  gives the whole run that the stay would be in, and just that run's nights past the limit.
- A refusal changes nothing. A booking that's accepted is saved as asked, one that's canceled is
  removed, and nothing else is touched.
- Whatever has been saved, no night counts as begun before it's noon on its date somewhere on Earth,
  and until then a stay that starts with it can be canceled.

### A ranger's requests

- A closure, move or cancellation is accepted unless one of its 409s applies. Then it gets the first
  that does, with just the nights or bookings that it applies to, and changes nothing.
- A move takes just the nights from tonight on to the new site, and a cancellation removes just
  those that haven't begun. Each sends one notice, with the booking, the site, those nights and the
  reason, and touches no other booking.
- A closure takes from campers just those of its nights, on its sites, that haven't begun. Its
  notices give its reason.
- A campground's closure covers just the sites that are in that campground at the time. A closure
  that lists its sites covers just those, whatever their names.
- Once its names are accepted, a change of a site's campground is let through unless the site is
  booked on a night that hasn't begun, and on which that campground is closed.

### What a camper can see

- When a camper fetches, makes, changes or cancels one booking, the reply depends on others'
  bookings only by which sites are taken on which nights. This trusts the routes to pass on their
  inputs.
- A camper's own booking can always be read for their list, and reads as it was stored.
- The compiler checks that just six places in the code can look inside a stored booking or notice.
  Two are proved to do so only for the caller, one needs a ranger, and one checks the rules at each
  change. The other two are indexes, of which sites are taken and of the order of notices. Any
  route's code can search those, and see whose account a row is on.

## What's only checked as the server runs

- A change isn't saved if it would leave a booking or a closure listing a site that doesn't exist.
- A camper's list of bookings or notices panics if it comes to someone else's.
- Working out today's date panics if the time zone is ahead of UTC+14.

## What's only tested

Many of the proved statements depend on these three jobs:
- The server works out today's date, and which nights have begun, from the clock and the time zone.
  A begun night stays begun in the hours after the zone changes. Nothing makes up for a machine
  whose clock is set back.
- It decides which names of sites and campgrounds are the same.
- It reads each request, finds its booking by id, and writes the answer as JSON.

These are only tested too:
- A site's name is accepted if it's free, and refused if it's blank.
- What's left of a booking after a ranger acts keeps its guest and its id.
- A closure sends one notice for each booking that it meets, with the right `begun_nights`.
- `has_bookings` lists its bookings in order. For a change of campground, it lists the right ones.
- A change of campground that's let through also passes the checks before it's saved.
- The lists and the search for free sites have the right items on each page, and a camper's list is
  read as the camper who asked.
- A camper's lists, pages, notices and new ids give nothing more away about others. Nothing checks
  whether a reply's speed does.
- Head rangers appoint and dismiss rangers, and each outranks the earlier ones.
- Changing a password or logging out ends the right tokens.
- The server starts on old data that has two sites of one name, or bookings that are too far ahead.
- Confirmed bookings, changes, cancellations and closures outlast simulated crashes, power cuts and
  failed writes. That doesn't cover files that are damaged afterward.

## Running the tests

    stet prove --thorough
    stet test --thorough --scripts

The tests compare the whole server with a plain model, send requests at the same time, try each
route as the wrong caller, and compare what a camper is sent when others' bookings and notices
differ. test/run.stet runs the built server on an account with the most bookings allowed, each of
the longest stay. AGENTS.md says where things are in the code.

The largest closure is too slow for `stet test`, so try it by hand:

    stet build && stet build slow/largest_closure.stet --dev -o tmp/largest
    top=$PWD && cd "$(mktemp -d)"
    PROGRAM=$top/tmp/main PORT=8090 URL=http://127.0.0.1:8090 $top/tmp/largest

That tries four patterns of stays while a camper writes. Add a number to the last line, such as 250, to
close a campground of that many sites by its name, and then a pattern to try just that one. With
`2400 yearly` it checks that the refusal saves nothing, and then takes steps 1 and 2 for a large
closure.
