# Reviews

## 2027-01-06, at 9e43d7b

I read the code and ran the built server. I tried:
- the edges of the cap, the nights away and the 730 days, and dates from year 0 to 9999
- odd names for sites, campgrounds, guests and accounts, bad bodies, and other people's ids and cursors
- repeats with an `Idempotency-Key`, across a restart and a change of password
- twelve callers at once, who booked, moved, canceled, closed and changed campgrounds while the server
  was killed three times. No night was promised twice, closed while booked, over the cap or lost
  without a notice. The search, the lists by night and the notices agreed, in pages as small as one.
- an account with 4,000 bookings, 1,200 closures, and campgrounds of up to 2,400 sites

I reached begun nights by changing the time zone. I didn't move the clock or damage the data.

### Bugs
1. **Rangers can't list the bookings of a camper whose name is an email address.**
   - Input: `POST /join` as `ann@example.com`, and book any site. As a ranger, ask for
     `GET /all-bookings?camper=ann%40example.com`, with or without `night`.
   - Right answer: 200 with her booking. README.md says that `?camper=` narrows the list, and the
     whole list shows that booking with `"camper":"ann@example.com"`.
   - It gave 404 `not_found`, as for an account that doesn't exist, even after a restart. So did
     `Bo@Example.com` and `cy@home`, while `ed` and `@di` worked. `PUT /rangers/:name` finds them all.
2. **A closure can fail with far fewer bookings than NOTES.md allows, if they're long.** This takes a
   very large campground. Nothing is lost, and a year of 13,000 two-week stays was displaced in 5 s.
   - Input: set the limit to 366 and 1. Give Pine 2,400 sites, each booked for the same 366 nights.
     Close Pine for those nights with `displace`.
   - Right answer: 201. NOTES.md says that one closure can displace about 120,000 bookings, and
     NOTES.md and README.md give 413 or 422 only for "many more".
   - It gave 422 `over_cpu` after 20 s, both times. Four shorter spans worked. With 1,600 such
     bookings it worked twice, but once took 14 s while a camper's write waited, and then gave 503
     `unavailable`, which neither page mentions.

### For the owner to decide
I saw each of these. They follow the written rules or fall between them, but could hurt someone.
- **A second account gets around the cap.** Ann booked 14 nights, and a new account `ann2` booked the
  next 14 on the same site. Anyone can sign up, and rangers can't shut an account.
- **One account can take every site.** One camper held 1,000 sites for the same nights, since a night
  counts once.
- **A slip in a site's campground reopens it, and may not be undone.** Pine was closed with `displace`,
  and Pine 1 kept a begun night. Changing its campground to "Pien" got 200, but changing it back got
  `has_bookings` for that night, by then past. A camper then booked a night of the closure. A past
  night can't be canceled or closed, so the ranger has to lift the closure. This is NOTES.md's second
  open question.
- **Turkish capitals make another campground.** "Işık" 1 and "IŞIK" 1 were both added, as were "İpek" 1
  and "ipek" 1. Closing "IŞIK" left the site in "Işık" bookable. Should rules 9 and 15 cover these?
- **So do marks that look alike.** "Camper's" and "Camper’s" each took a site 1. A site's name can also
  be just U+2800, the blank Braille cell, and "1" with that after it is another site than "1".
- **A head ranger can't be dismissed.** Starting with a new `RANGER_NAME` adds a second one, whose
  `DELETE /rangers/rae` gets 403 `outranked`. So one who leaves, or whose password is stolen, stays.
- **A wrong time zone locks tonight.** After `Etc/GMT-14` was set and put back at about 11:15 UTC, a camper
  couldn't cancel that night, though it wasn't yet noon.
- **A search with blank or misspelled dates lists every site,** as with `?check_in=&check_out=` or
  `?checkin=`, and a client could show those as free. Booking a taken one is still refused.
