# Notes

## Open questions about the spec
None.

## Rules that must always hold
1. No site is promised to two campers for the same night, even when requests arrive together.
2. Nobody gets a night that takes their run over the cap, whatever sites, names or pieces they use.
3. A booking within the limit isn't refused for it, and a refusal says just which nights go over.
4. A refused request leaves every booking as it was, and a confirmed booking is never lost, except
   as rule 12 allows.
5. A night that has begun stays on the camper's count, even if rangers then change the time zone.
   This trusts the machine's clock: if that's set back, nights that had begun may be open again.
6. Only I can change or cancel my bookings, except that a ranger can move one, cancel it or close its
   nights. Only I and the rangers can see my bookings and notices. Other campers learn only which
   sites are taken on which nights. Listing mine never touches anyone else's.
7. Only rangers change the sites, the closures and the limit.
8. A night can be given back until it's noon on its date somewhere on Earth, whatever zones were set
   before and whatever the clock said then.
9. No request makes two sites that differ only by case, spacing or invisible characters.
10. Nobody gains a night more than 730 days after today's date at the campgrounds.
11. Once I've changed my password, neither the old one nor an earlier token gets into my account.
12. I never lose a night or my site to a ranger without a notice that says just which nights, and why.
    Notices are kept for good.
13. No booking has a closed night, unless it had that night, already begun, when its site came under
    the closure. That holds even when requests arrive together.
14. A ranger never adds a night to my count, or takes off one that has begun.
15. Closing a campground covers all of its sites, however they spell its name, and no site of another
    campground.
16. A closure that lists its sites covers just those sites, whatever they're called later.
17. A head ranger can never take away a later one's rights, and a dismissed one doesn't get theirs
    back by a restart.
18. Once I've logged out everywhere, no earlier token gets into my account. Wrong guesses never hold
    that up.

## Other rules that a user would notice
- A break that's shorter than the nights away doesn't start the count over, but its own nights aren't
  counted.
- A camper may hold several sites on one night, and the night counts once.
- When rangers tighten the limit, existing bookings stand. They can be shortened, renamed or moved to
  another site, but no night can be added to a run that's too long.
- Anyone may sign up, even for a second account, which has its own count. Accounts can't be deleted.
- Rangers find an account by any spelling that logs in to it. A name may be an email address, but
  nothing checks whose address it is.
- The nights that go over are those after the cap in date order. When a request fills a gap, they may
  belong to a later booking, which stays as it was.
- Tonight can be booked until midnight. From noon it can move to another site, but can't be given
  back, even if it was booked a moment ago, or the camper has that night on another site too.
- A booking that's already saved more than 730 days ahead stands, and counts toward the limit. It can
  be shortened, renamed or canceled. It can't move to another site, which would gain every night there.
- A new time zone moves midnight at once. But a night that had begun in the old zone stays begun,
  even for a booking that's made afterward, while it's still morning in the new one.
- Putting a wrong time zone or clock right undoes it only in part. A zone that's set too far east, even
  for a moment, can lock a night up to 26 hours early. A clock that's set back reopens begun nights.
- A camper can't cancel a stay that has begun, but leaves early by changing `check_out`. After the
  first night they can't change its site, but can shorten it and book another.
- A camper's bookings are listed by the millisecond in which they were made.
- A canceled booking is deleted. One that has ended is kept, and its `guest` can still be changed.
- Rangers book as campers do, under the same limit. A ranger who moves, cancels or displaces their own
  booking as a ranger gets a notice too. Rangers can't shut accounts.
- Head rangers who were saved before they had ranks are equals, so neither can dismiss the other. Any
  who's created now outranks them all. A login's `role` is 0 for a camper, 1 for a ranger, and 2 or more
  for a head ranger, by rank.
- A dismissed head ranger keeps their account, tokens and bookings, and the rangers whom they appointed
  stay. They can be made an ordinary ranger again, but never a head ranger.
- The later part of a split booking is listed as if it were made at the split. Splitting is never
  refused, even if it takes a camper past 1,000 bookings or the nights are over 730 days ahead.
- A camper who keeps a begun night on a closed site can leave that site, but can't come back to it.
- A closure stays listed after its last night, until it's lifted. For that long, one that lists its
  sites keeps them from being removed. One of a campground doesn't, and stands even with no sites left.
- A campground's closure stays with the name. Giving a site another campground reopens it at once, even
  by a slip. A night that's booked meanwhile, and hasn't begun, has to be cleared before it can go back.
- One closure can displace everything on 200 sites for 366 nights, however long the stays are, as
  measured on four cores. A larger one may get 413, 422, 503 or 507, and then saves nothing. The ranger
  should close its sites in lists of up to 200 with `displace`, and then the campground, as README.md
  says.
- A closure's `sites` or `campground` that's null counts as not sent.
- A move or cancellation of an unknown booking gets 404 even if its body is bad. A move to the
  booking's own site gets 400 even if it has ended. An empty `?camper=` gets 404, and doesn't list
  everyone's.
- Campers see a closure's reason, but not which ranger made it or sent a notice.
- A closed site keeps its bookings and takes no new nights. A site that has any booking, even a past
  one, can't be removed.
- A campground is just a name on its sites. Sites are listed by campground and name, ignoring the same
  differences as rule 9.
- A site that's already saved with a twin or blank name keeps its bookings, and can be closed, reopened
  or given a free name. Respelling a twin's name gets `site_exists`. Only a name that changes is
  checked for being blank, so a site can be renamed in a campground whose name is.
- One booking has 1 to 366 nights, and `max_nights` and `nights_away` are each 1 to 366. The name of
  a guest, a site or a campground has at most 200 bytes, and can't be blank.
- A camper can't make a new booking while they have 1,000 that haven't ended.
- A token lasts 30 days. There's no reset for a forgotten password.
- Logging out everywhere doesn't clear the count of wrong guesses, so a change of password may still
  have to wait 30 s.
- Changing a password to itself is allowed, and still ends the earlier tokens.
