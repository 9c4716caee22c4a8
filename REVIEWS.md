# Reviews

## 2027-01-06, at 9e43d7b

I read the code and ran the built server. I tried:
- the edges of the cap, the nights away and the 730 days, and dates from year 0 to 9999
- odd names for sites, campgrounds, guests and accounts, bad bodies, and other people's ids and cursors
- repeats with an `Idempotency-Key`, across a restart and a change of password
- twelve callers at once, who booked, moved, canceled, closed and changed campgrounds while the server
  was killed three times. No night was promised twice, closed while booked, over the cap or lost
  without a notice. The search, the lists by night and the notices agreed, in pages as small as one.
- an account with 4,000 bookings, 1,200 closures, and campgrounds of up to 2,400 sites

I reached begun nights by changing the time zone. I didn't move the clock or damage the data.

### Bugs
1. **Rangers can't list the bookings of a camper whose name is an email address.**
   - Input: `POST /join` as `ann@example.com`, and book any site. As a ranger, ask for
     `GET /all-bookings?camper=ann%40example.com`, with or without `night`.
   - Right answer: 200 with her booking. README.md says that `?camper=` narrows the list, and the
     whole list shows that booking with `"camper":"ann@example.com"`.
   - It gave 404 `not_found`, as for an account that doesn't exist, even after a restart. So did
     `Bo@Example.com` and `cy@home`, while `ed` and `@di` worked. `PUT /rangers/:name` finds them all.
2. **A closure can fail with far fewer bookings than NOTES.md allows, if they're long.** This takes a
   very large campground. Nothing is lost, and a year of 13,000 two-week stays was displaced in 5 s.
   - Input: set the limit to 366 and 1. Give Pine 2,400 sites, each booked for the same 366 nights.
     Close Pine for those nights with `displace`.
   - Right answer: 201. NOTES.md says that one closure can displace about 120,000 bookings, and
     NOTES.md and README.md give 413 or 422 only for "many more".
   - It gave 422 `over_cpu` after 20 s, both times. Four shorter spans worked. With 1,600 such
     bookings it worked twice, but once took 14 s while a camper's write waited, and then gave 503
     `unavailable`, which neither page mentions.

### For the owner to decide
I saw each of these. They follow the written rules or fall between them, but could hurt someone.
- **A second account gets around the cap.** Ann booked 14 nights, and a new account `ann2` booked the
  next 14 on the same site. Anyone can sign up, and rangers can't shut an account.
- **One account can take every site.** One camper held 1,000 sites for the same nights, since a night
  counts once.
- **A slip in a site's campground reopens it, and may not be undone.** Pine was closed with `displace`,
  and Pine 1 kept a begun night. Changing its campground to "Pien" got 200, but changing it back got
  `has_bookings` for that night, by then past. A camper then booked a night of the closure. A past
  night can't be canceled or closed, so the ranger has to lift the closure. This is NOTES.md's second
  open question.
- **Turkish capitals make another campground.** "Işık" 1 and "IŞIK" 1 were both added, as were "İpek" 1
  and "ipek" 1. Closing "IŞIK" left the site in "Işık" bookable. Should rules 9 and 15 cover these?
- **So do marks that look alike.** "Camper's" and "Camper’s" each took a site 1. A site's name can also
  be just U+2800, the blank Braille cell, and "1" with that after it is another site than "1".
- **A head ranger can't be dismissed.** Starting with a new `RANGER_NAME` adds a second one, whose
  `DELETE /rangers/rae` gets 403 `outranked`. So one who leaves, or whose password is stolen, stays.
- **A wrong time zone locks tonight.** After `Etc/GMT-14` was set and put back at about 11:15 UTC, a camper
  couldn't cancel that night, though it wasn't yet noon.
- **A search with blank or misspelled dates lists every site,** as with `?check_in=&check_out=` or
  `?checkin=`, and a client could show those as free. Booking a taken one is still refused.

## 2027-01-06, at eb6f2db

The code is as it was for the review above, so its two bugs are still open. I looked where it didn't,
with the built server, and with uncommitted scenes for the clock and the disk. I tried:
- the clock: minutes either side of midnight and noon on the day that Denver's clocks go forward,
  with a move, a closure and cancellations; a token's 30 days; a clock set back; and setting each
  of about 600 time zones
- the data: each file removed or emptied, and the journal cut short, zeroed or with a bit flipped,
  after a kill and after a clean stop; a second server, also through a link; the folder replaced
  while in use; a full disk, a failed sync and full memory
- upgrading data that was made by builds of 0fcb407, 96f9454 and 071289d, and going back to each.
  Bookings, sites, settings, tokens and closures were kept, and each old build refused the newer data.
- appointing and dismissing rangers with odd names, a dismissed ranger's repeat, and a stolen token
- about 3,750 pairs of site names that differ only by a letter's case or composition. Only the
  Turkish pair above made a twin.
- the closure of 73,200 bookings while up to four campers wrote (4 to 5 s, and nobody was refused),
  respelling a campground that has 1,500 closures, and paging through year-long notices

### Bugs
I found no new one.

### For the owner to decide
I saw each of these. They follow the written rules or come from the server library, but could hurt
someone.
- **A journal that's cut short after a crash loses bookings, with almost no sign.** Ann had 40
  confirmed. I killed the server and cut the last quarter of the records off data/state.1, as a bad
  copy might. It started with 16, and Bo then booked one of her sites for her nights. The log said
  only that 184 bytes were being removed. After a clean stop, it refuses to start on such a cut.
  README.md says that bookings outlast "disk faults", and nothing about backups.
- **Whoever steals a token can hold off the change of password that would end it.** While the thief
  sent about 40 wrong guesses a second to `POST /password`, the owner's right password got 429 fifteen
  times, over nearly two minutes, before one try got through. No route lets a ranger end the token.
- **A booked site can be renamed with no notice.** Ann had Lake 1. A ranger changed it to "Far Away" 9
  and added a new Lake 1. She wasn't told, and so would turn up at a site that isn't hers. Should
  rule 12 cover this?
- **A clock that's set back lets a camper take nights off their count,** as rule 5 warns. With it two
  days slow, Ann gave back two nights that had begun. Once it was right, she booked a stay that
  would have been over the cap.
- **Accounts can look alike.** `rаe`, with a Cyrillic а, joined beside the head ranger `rae`, and
  `a  b` beside `a b`. Rangers know a camper only by that name.
- **A reason or a guest can be invisible.** Both took just U+200B, so a notice of cancellation seemed
  to give no reason. A site's name like that is refused as blank.
- **A token can end before NOTES.md's 30 days.** After 20 more logins to the account, the first got 401.
- **`GET /healthz` says 200 while nothing can be saved,** as when the data folder was replaced and
  writes got 503. With `STET_MEMORY=64M` and the store full, even a ranger's login got 503, also after
  a restart. At 256M it worked.
