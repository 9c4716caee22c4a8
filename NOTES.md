# Notes

## Rules that must always hold
1. No site is promised to two campers for the same night, even when requests arrive together.
2. Nobody gets a night that takes their run over the cap, whatever sites, names or pieces they use. A
   booking within the limit isn't refused for it, and a refusal says just which nights go over.
3. Nobody gains a night more than 730 days after today's date at the campgrounds.
4. A refused request leaves every booking as it was. A confirmed night or its site is never lost,
   except to a ranger, with a notice that says just which nights, and why. Notices are kept for good.
5. Only I add nights to my count, and nobody takes off one that has begun, even a ranger or a change
   of time zone. This trusts the machine's clock: if that's set back, begun nights may reopen.
6. A night can be given back until it's noon on its date somewhere on Earth, whatever zones were set
   before and whatever the clock said then.
7. Only I can change or cancel my bookings, except that a ranger can move one, cancel it or close its
   nights. Only rangers change the sites, the closures and the limit.
8. Only I and the rangers can see my bookings and notices. Other campers learn only which sites are
   taken on which nights. Listing mine never touches anyone else's.
9. No request makes two sites that differ only by case, spacing or invisible characters.
10. No booking has a closed night, unless it had that night, already begun, when its site came under
    the closure. That holds even when requests arrive together.
11. A campground's closure covers all of its sites, however they spell its name, and no others. A
    closure that lists its sites covers just those, whatever they're called later.
12. Once I've changed my password, the old one doesn't get into my account. After that, or logging
    out everywhere, no earlier token does. Wrong guesses never hold up logging out everywhere.
13. A head ranger can never take away a later one's rights, and a dismissed one doesn't get theirs
    back by a restart.

## Other rules that a user would notice

### The limit
- A break that's too short to start the count over doesn't have its own nights counted.
- The nights that go over are those after the cap in date order. When a request fills a gap, they may
  belong to a later booking.
- `max_nights` and `nights_away` are each 1 to 366. When rangers tighten them, existing bookings stand,
  and can be shortened, renamed or moved to another site.

### Dates and time zones
- A begun night can't be given back even if it was booked a moment ago, or the camper has it on
  another site too. They leave early by changing `check_out`.
- A camper can change a stay's site until midnight on its first night. After that, they can shorten it
  and book another.
- A new time zone moves midnight at once, but a night that had begun in the old one stays begun, even
  for a booking that's made afterward. So a zone that's set too far east, even for a moment, can lock
  a night up to 26 hours early.
- A booking that's already saved more than 730 days ahead stands, and counts toward the limit. It can
  be shortened, renamed or canceled.

### Bookings
- One booking has 1 to 366 nights. Its `guest` has at most 200 bytes, and can't be blank.
- A canceled booking is deleted. One that has ended is kept, and its `guest` can still be changed.
- A camper's bookings are listed by the millisecond in which they were made. The later part of a split
  booking counts as made at the split.
- Splitting is never refused, even if it takes a camper past 1,000 bookings or the nights are over 730
  days ahead.
- Rangers book as campers do, under the same limit. A ranger who moves, cancels or displaces their own
  booking as a ranger gets a notice too.
- A ranger's move or cancellation of an unknown booking gets 404 even if its body is bad. A move to the
  booking's own site gets 400 even if it has ended.

### Sites and closures
- A campground is just a name on its sites. That and a site's name each have at most 200 bytes. Sites
  are listed by campground and name, ignoring the same differences as rule 9.
- A site that has any booking, even a past one, can't be removed.
- A site that's already saved with a twin or blank name keeps its bookings, and can go out of service,
  come back or be given a free name. Respelling a twin's name gets `site_exists`. Only a name that
  changes is checked for being blank, so a site can be renamed in a campground whose name is.
- A closure's `sites` or `campground` that's null counts as not sent.
- A closure stays listed after its last night, until it's lifted. For that long, one that lists its
  sites keeps them from being removed. One of a campground doesn't, and stands even with no sites left.
- A site that's given another campground, even by a slip, leaves its old one's closures at once.
- A camper who keeps a closed night that has begun can leave that site, but can't come back to it.
- Campers see a closure's reason, but not which ranger made it or sent a notice.

### Accounts
- Accounts can't be deleted or shut, and there's no reset for a forgotten password.
- Rangers find an account by any spelling that logs in to it. An empty `?camper=` gets 404. A name may
  be an email address, but nothing checks whose address it is.
- A login's `role` is 0 for a camper, 1 for a ranger, and 2 or more for a head ranger, by rank.
- A dismissed head ranger keeps their account, tokens and bookings. They can be made an ordinary ranger
  again, but never a head ranger.
- Changing a password to itself is allowed, and still ends the earlier tokens.
- Wrong guesses still count after logging out everywhere, so a change of password may have to wait 30 s.
