# Notes

## Open questions about the spec
- **Do the nights of a short break count toward the cap?** We say no. A break that's shorter than
  the nights away doesn't start the count over, but only booked nights are counted.
- **May a camper hold several sites on one night?** We say yes, as for a family, and the night
  counts once. So the limit doesn't stop one account from booking many sites for the same nights.
- **What happens to existing bookings when rangers tighten the limit?** We keep them. They can be
  shortened, renamed or moved to another site, but no night can be added to a run that's too long.
- **When is it too late to give a night back?** We say noon on its date. If a camper could cancel a
  night that they had slept, they could erase their count.
- **What stops one person from opening two accounts?** Nothing does. Anyone may sign up, and the
  count follows the account, as the spec says. Accounts can't be deleted.

## Rules that must always hold
1. No site is promised to two campers for the same night, even when requests arrive together.
2. Nobody gets a night that takes their run over the cap, whatever sites, names or pieces they use.
3. A booking within the limit isn't refused for it, and a refusal says just which nights go over.
4. A refused request leaves every booking as it was, and a confirmed booking is never lost.
5. A night that has begun stays on the camper's count.
6. Only I can change or cancel my bookings, and only I and the rangers can see them.
7. Only rangers change the sites and the limit.
