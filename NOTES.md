# Notes

## Open questions about the spec
- **Should rangers be able to cancel a booking, or shut an account?** We say no, since the spec only
  lets them see bookings. But two accounts can book every site for a whole summer within the limit,
  and nobody could undo it. Nor can anyone free the site of a camper who has lost their password.
- **How far ahead may a camper book?** We say up to the year 9999. So with enough accounts, a
  stranger can fill the server's memory, and keep others from signing up.
- **Do the nights of a short break count toward the cap?** We say no. A break that's shorter than
  the nights away doesn't start the count over, but only booked nights are counted.
- **May a camper hold several sites on one night?** We say yes, as for a family, and the night
  counts once. So the limit doesn't stop one account from booking many sites for the same nights.
- **What happens to existing bookings when rangers tighten the limit?** We keep them. They can be
  shortened, renamed or moved to another site, but no night can be added to a run that's too long.
- **When is it too late to give a night back?** We say noon on its date. If a camper could cancel a
  night that they had slept, they could erase their count. That holds even if they have the night on
  another site too, so the spare site stays empty.
- **Should a wrong time zone or clock be undone when it's put right?** Only in part. A zone that's
  set too far east, even for a moment, can lock a night up to 26 hours early. A clock that's set
  back reopens nights that had begun, since we can't tell that from a fast clock being corrected.
- **What stops one person from opening two accounts?** Nothing does. Anyone may sign up, and the
  count follows the account, as the spec says. Accounts can't be deleted.
- **What if the head ranger's password gets out?** Nothing here can help. It can't be changed, and a
  second head ranger can't dismiss the first.

## Rules that must always hold
1. No site is promised to two campers for the same night, even when requests arrive together.
2. Nobody gets a night that takes their run over the cap, whatever sites, names or pieces they use.
3. A booking within the limit isn't refused for it, and a refusal says just which nights go over.
4. A refused request leaves every booking as it was, and a confirmed booking is never lost.
5. A night that has begun stays on the camper's count, even if rangers then change the time zone.
   This trusts the machine's clock: if that's set back, nights that had begun may be open again.
6. Only I can change or cancel my bookings, and only I and the rangers can see them. Other campers
   learn only which sites are taken on which nights.
7. Only rangers change the sites and the limit.
8. A night can be given back until it's noon on its date somewhere on Earth, whatever zones were set
   before and whatever the clock said then.

## Other rules that a user would notice
- The nights that go over are those after the cap in date order. When a request fills a gap, they may
  belong to a later booking, which stays as it was.
- Tonight can be booked until midnight. From noon it can move to another site, but can't be given
  back, even if it was booked a moment ago.
- A new time zone moves midnight at once. But a night that had begun in the old zone stays begun,
  even for a booking that's made afterward, while it's still morning in the new one.
- A stay that has begun can't be canceled. The camper leaves early by changing `check_out`. After the
  first night they can't change its site, but can shorten it and book another.
- A camper's bookings are listed by the millisecond in which they were made.
- A canceled booking is deleted. One that has ended is kept, and its `guest` can still be changed.
- Rangers book as campers do, under the same limit. They can't change or cancel others' bookings.
- A closed site keeps its bookings and takes no new nights. A site that has any booking, even a past
  one, can't be removed.
- A campground is just a name on its sites. A site's name is unique within it, ignoring case.
- One booking has 1 to 366 nights, and `max_nights` and `nights_away` are each 1 to 366. The name of
  a guest, a site or a campground has at most 200 bytes, and can't be blank.
- A camper can't make a new booking while they have 1,000 that haven't ended.
- A token lasts 30 days. There's no way to change or reset a password.
