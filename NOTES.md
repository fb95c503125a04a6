# Notes

## Open questions
There are none.

## Rules that must always hold
"I" is a customer. README.md says how sure each rule is.

1. A permit never covers more cars at once than it has spaces.
2. An exact plate match beats an approximate one.
3. A reading that fits two accounts is charged to neither.
4. Every minute of a stay is covered, uncovered or marked unknown, exactly once.
5. I never pay for a guess: not for a listed car's minute when a space of mine was free or may have been, and not for a minute that hangs on which listed car a reading was.
6. A reading that was acknowledged is never lost or counted twice, and one that comes late counts as if it had come on time.
7. No other customer sees my cars, and only the operator changes my permit.
8. Every exit that's charged to me ends a stay, is listed as unpaired, or is a repeat.
9. A reading is shown as it counts now, so it never disagrees with my statement, and one that's passed over as ambiguous is never shown as an account's.
10. I can open the readings that my statement cites.
11. I pay only for my permit and my uncovered minutes, and never more than the cap for one plate's day.
12. An invoice never changes or disappears once it's issued.
13. After each closing, my invoices add up to exactly what the closed months then came to, so no cent is billed twice or dropped.
14. The first closing never skips a priced month unless an operator asks.

## Other rules

### Accounts, permits and plates
- An account's name has 1 to 200 characters. An account is never removed.
- An account has one permit, which all its plates share. Changing a month's spaces changes the whole month.
- Cars get spaces in the order that they came in, and a tie goes by plate. A car whose plate is listed again during its stay has its old place back.
- A plate has 1 to 16 letters of any script and digits from 0 to 9.
- A listing includes its `from` and not its `until`. Listing a plate that's already listed for any of that time gets 409.

### Readings
- A gate's text may be anything of up to 100 bytes, and is kept even if it matches nothing. The gate's reply shows the account and the plates that its reading fits.
- A reading with the same sender, text, kind and time as an earlier one gets 200 and that reading. One that's over five minutes in the future gets 400.
- Readings with the same time are taken in the order entry, seen, exit, absent.
- The lookalikes are 0 O D Q, 1 I L, 2 Z, 5 S, 6 G and 8 B. Any number may be confused in one reading. Case, spaces, `-`, `.` and `·` are ignored, but not other dashes.
- A reading fits a plate only if it differs just by lookalikes. One with a character missing, added or otherwise wrong fits nothing, since a looser fit would charge accounts for strangers' cars.
- A reading that fits several cars of one account is that account's. An entry goes to the first-listed of them that's outside, and anything else to the first that's inside.
- A corrected reading only matches exactly.

### Stays
- A stay belongs to the account that listed the plate when it began. A car that's `seen` with no entry has a stay from then. One that entered before it was listed has no stay until it's seen, or the listing is backdated.
- A stay has the clock minute that it begins in, and not the one that it ends in. A statement lists only stays with a minute in its month, and stops at the last whole minute.
- If a charged exit ends no stay, its car has one from the latest entry that was ambiguous between accounts and fit that account's car. The entry has to be at most 72 hours earlier, and after every other reading that was taken for the car. That stay appears once the exit is in, is all `unclear_reading`, and stands in the queue like any car in doubt, so it changes no uncovered minute. One entry may serve each car that it fit, even two of one account.
- A repeated exit is measured from the plate's last exit, even one that was a repeat itself, was in the month before or wasn't charged to this account. An ambiguous exit is no car's, so nothing repeats it.
- An unpaired exit is listed as soon as it's saved, even if its minute isn't over. One that fits several of the account's cars, with none inside, has the first-listed plate.

### Doubts
- After a missed exit, the minutes from the last sighting to the evidence that the car had gone are unknown. So are a colleague's minutes that hang on whether the car was still there.
- A car with no exit is presumed to be inside for 72 hours after it was last seen. Until then a colleague may show as uncovered, on a statement that's marked provisional. After that, its minutes since that sighting are unknown until there's an exit, an entry or a check.
- After an ambiguous entry or absence, each car that it fits and that's inside is unknown from when it was last seen, for the rest of its stay. After an ambiguous exit, they're unknown only from that exit on, and an ambiguous sighting changes nothing.
- A stay's earliest doubt gives the reason for all of its unknown minutes. In a tie, `missed_exit` and `no_recent_sighting` come first, and then the earlier reading. A stay cites a reading that wasn't taken for its car only if that began its doubt, or moved it earlier.

### Rentals
- A plate whose listing has ended starts no stay, so its driver is an ordinary visitor. Its readings still end a stay that began earlier, and one that spells it exactly isn't charged to a lookalike.
- A rental *overstays* while it's inside after its listing has ended. A misread that fits both it and a lookalike then raises the doubts of an ambiguous reading in both cars, even if they're one account's. An entry still starts the listed car's stay, and is shown as that car's. An exit, a sighting or an absence is *passed over*: it's shown as `ambiguous` with no account, even if no plate that it fits is listed then. Its `fits` has the listed cars and each such rental, once, under the account whose stay it is.
- A rental that never left goes on overstaying until an operator reports it `absent` or adds its exit. That costs its lookalikes unknown minutes, and never a wrong charge.
- If a rental changes hands while it's inside, the first account pays, as `plate_expired`, until the car leaves, even if the second has a free space. That exit ends the first account's stay, so it isn't one of the second's unpaired exits. An operator can move the rest of the stay by adding an exit and then a later entry.

### Charges and closings
- A `PUT` replaces the whole of a month's prices or of a permit, so a cap or a `space_cents` that's left out goes back to null. Prices can't be removed.
- An account with no permit has charges with 0 `spaces` and the garage's `space_cents`.
- A day's minutes are added up over all of that plate's stays before they're rounded and capped. A day of 23 or 25 hours has the same cap, and a rental that two accounts use on one day has a cap on each.
- A day that costs 0 is still listed, and a permit or an uncovered minute that costs 0 still gets an invoice. So do adjustments that cancel out.
- Charged days are in order of date and then plate. Adjustments are oldest first, and none is 0.
- A late reading, a correction, or a change to a past listing, permit or price changes old statements, even those that aren't provisional. So does changing `TIME_ZONE`.
- `closed_at` is when the closing began to work out its invoices. A change that's saved after that counts in the next one, except that prices for an earlier month still stop a first closing. Once a month is closed, pricing one before the first closed month doesn't get it billed. Closings take turns, so one that's asked for meanwhile waits.
- A permit of over 100,000 spaces that was saved before that limit is kept, and is charged in full. If that makes an amount too large for 64 bits, the statement or the closing gets 409 `too_large` until the permit is changed.

### Known limits
- Each closing works out every closed month again, so it takes longer as they add up. One that takes over an hour is given up, and saves nothing.
- If an exit and the same car's next entry are both missed, nothing tells that from one long stay, so it's counted as one, against rule 5. The same goes for an entry that's read too badly to match the car. An operator mends it by adding the readings.
- A stranger's plate that's read as mine, or as a lookalike of it, is believed, against rule 5, until an operator corrects or dismisses the reading. A plate whose listing hasn't begun is a stranger's, even if it's spelled exactly. So is one whose listing has ended, if it's misread and has no stay.
- A stay that begins with an exact sighting is sure, even after an unclear exit, against rule 5. Say that AB10 enters, an exit is read as AB1D, CAR1 enters, and AB10 is seen. AB10 is then at the back of the queue and pays, though CAR1 would if that exit was AB1O's. No more cars are uncovered than the readings show, but each has its own cap. So if CAR1 has reached its cap that day, this costs up to one more cap. An operator mends it by correcting the exit, which AB10's earlier stay cites.
- A reading that spells a plate whose listing has ended is that plate's for good, even if it was a misread of a listed lookalike. That car's missed readings can then cost money, as above. So a mistyped listing should be erased, and not just ended.
- An unclear exit ends a stay even if it only repeats a lookalike's exit. The rest of that visit then has no minutes, and its real exit is unpaired.
- A visit with no entry has no minutes, against rule 4, and shows only as an unpaired exit. README.md says when that happens, and how to mend it.
- My statement may show a trace of someone else's car in two cases, without naming the account. A reading that fits both our cars, even an ended rental that's still inside, shows as a doubt, with its id, and with its time if it's an exit or begins a stay. And if my rental leaves unread, its next driver's readings count toward that stay and end it, so I see their ids and the time of that end. I can open those readings, and so see their text, time and gate. An `exact` or `approximate` one with no `account` tells me that it's charged to someone else, but not to whom.
