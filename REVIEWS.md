# Reviews

The three bugs below have since been fixed, and so has the first closing that skipped a month. The other gaps are among NOTES.md's known limits.

## 2027-01-09, again, at 00f7ff7

I looked where the review below didn't, and found two more bugs. Each needs two lookalikes on one account. All of this was on the built server, and times are in UTC. Unless it says otherwise, an account has one space for October 2026, lists its plates from 1 October, and pays `{"space_cents": 10000, "hour_cents": 250}`.

### Bug 1: a lookalike's exit hides a missed exit, and the days between are billed

An account lists AB10 and AB1O. AB1O enters on 5 October at 08:00 and leaves that day, but its exit is missed. AB10 parks from 08:00 to 17:00 on the 6th, 7th, 8th and 9th, and is read exactly. On the 9th the gate reads its exit a second time, at 17:00:02, as AB1D.

**The right answer** is no uncovered minute, and a `total_cents` of 10,000. The two cars were never inside together, so rule 5 forbids a charge, and NOTES.md says that "nobody pays after a missed exit". No entry was missed and no car was a stranger's, so no known limit excuses it. AB1D fits both cars, and the minutes hang on which it was: without that reading, or with it corrected to AB10, they're unknown and the total is 10,000.

**What it did:** AB1O has one stay from the 5th to the 9th, with `exit` "read" and 6,300 covered minutes. All 2,160 of AB10's minutes are `permit_full`. Nothing is unknown, unpaired or provisional. The total is 19,000, and closing October issues an invoice for that.

- Later evidence doesn't mend it. The total is the same after AB1O is reported `absent` on the 10th, or parks again on the 12th.
- It doesn't need a double reading. Let a third car, CAR1, park on those four days instead. If AB10's entry on the 10th is missed, and its exit at 12:00 is read as AB1D, the total is 19,000 too. The known limit only covers a missed exit and the *same* car's next entry.
- If the misread comes two seconds before the exact exit, nothing is charged.
- Gap 4 in the review below is the same misread when the other car really is inside, and there it only loses minutes.

### Bug 2: one car pays the day's cap twice

The prices also have `"day_cap_cents": 1000`. An account lists AB10, AB1O and CAR1, in that order. On 5 October CAR1 has the space from 07:00 to 18:00. AB1O parks from 08:00 to 12:00, read both ways as AB1D, and again from 13:00 to 17:00, read exactly. No reading is missed or repeated, and AB10 never comes.

**The right answer** is a `total_cents` of 11,000. One car was uncovered that day, and rule 12 says "never more than the cap for one plate's day". NOTES.md does give such an entry to the first-listed car, but also says that nobody pays for what hangs on which car it was. This does: with both AB1D readings corrected to AB1O, the total is 11,000.

**What it did:** `charges.days` has 1,000 cents for AB10 and 1,000 for AB1O, and the total and the invoice are 12,000. Nothing is unknown or provisional, and both readings are `approximate`, so nothing tells an operator to look.

### For the owner to decide

NOTES.md or README.md names each of these gaps, so they aren't counted as bugs.

1. **Should another account's rental be able to cost me money?** As in bug 1, my AE10's exit is missed on the 5th, and my CAR1 parks on the next four days. Another account's rental, AE1O, enters on the 9th, and its listing ends at noon. Its exit at 17:00 is read exactly, and then again as AE1D. That one counts as my car's exit, and I pay 9,000 cents more. This is the known limit on an ended plate that's misread and has no stay, though its stay had ended only two seconds earlier.
2. **Should a plate whose listing has ended go on taking a listed car's readings?** An account lists AF10 and CAR3, and listed AF1O until 2 October. AF10's exit on the 5th and its entry on the 9th are read as AF1O. Both count as `expired`, so AF10 has one sure stay of four days, and CAR3's three days between cost 6,750 cents. An operator who mistypes a plate, and then ends that listing and doesn't erase it, sets this up for good.
3. **Should the first closing skip an earlier month without a word?** October and November both had prices and permits. Closing November first got 201, and then October got 409 `out_of_order`, so it can never be billed.

### What else I tried, and found right

- 2,500 drawn garages across a month's end, with missed entries and missed exits together, double readings, sightings, absences, and rentals that are listed again. I compared each uncovered minute with what really happened. Two were overcharged through an ended rental's misread exit, as in 1, and six after the double entry of the review below. The draws hit neither bug above: they had no prices, and seldom the right order of readings.
- Data that the build at 18de70e saved, before there were prices, with a permit of a million spaces. Its stays, readings and keys were kept, and it closed. Going back to that build is refused.
- Each file in the data folder removed, and those with any content emptied, cut short or given a wrong byte. It either answered as before or refused to start. With the folder replaced while in use, a gate got 503.
- Four closings, of up to 20,000 accounts. The last took 32 s, and no reading waited over 0.3 s. A closing whose caller hung up still finished.
- A closing while 24 callers fetched statements of 1,000 cars. Every call succeeded, and the slowest reading took 2.8 s. A courtesy car with 1,825 listings and a lookalike, for which no call took much over a second.
- Paging through tied readings with odd text, cursors from other lists, idempotency keys, times with microseconds and offsets, odd `PATCH` bodies, `HEAD` and `?account=` with a customer's key, the first and last months in three zones, who is inside when a gate's clock is ahead, and README.md's commands.

## 2027-01-09, at 1b93584

I found one bug. All of this was on the built server, and times are in UTC.

### Bug: a car that's read twice at the gate is charged for waiting behind itself

An account has one space for October 2026, and lists AB10 and then AB1O from 1 October. The prices are `{"space_cents": 10000, "hour_cents": 250}`. Only AB1O parks, once, on 5 October. The gate reads it twice each way, and one of each pair is misread:

| `at` | `kind` | `plate` |
|-|-|-|
| 08:00:00 | entry | AB1D |
| 08:00:02 | entry | AB1O |
| 17:00:00 | exit | AB1O |
| 17:00:02 | exit | AB1D |

**The right answer** is no uncovered minute, and a `total_cents` of 10,000. The minutes may be covered or unknown. One car was inside, on one space, and no reading was missed or was a stranger's, so rule 5 forbids a charge, and no known limit excuses it. AB1D fits both cars, and NOTES.md says that "nobody pays for the minutes that hang on which car it was". These do hang on it: with both AB1D readings corrected to AB1O, the total is 10,000. README.md already expects a gate to read an exit twice.

**What it did:** the statement has a stay for AB10, which never came, with 540 covered minutes. AB1O has 540 that are uncovered as `permit_full`. No minute is unknown, no exit is unpaired, and the statement isn't provisional, so nothing warns the operator. The total is 12,250, and closing October issues an invoice for that.

- The same happens when two gates report at the same instant, with entries AE1D and AE1O and exits AE1O and AE1Q, for an account that lists AE10 and AE1O.
- The two entries alone make `GET /accounts/:account/inside` show two cars, with the real one uncovered. If its exit is then read once, as AB1O, the provisional statement still has its minutes as uncovered.
- With the entries the other way round, AB1O and then AB1D, every minute is unknown and nothing is charged.

### For the owner to decide

NOTES.md or README.md names each of these gaps, so they aren't counted as bugs. Each can hurt a user. The amounts are at 250 cents an hour, with one space and no cap.

1. **Should a stay of weeks with no sighting be billed as sure?** A rental is listed until 6 October, and enters on the 5th. Its exit is missed, and so is its entry as a visitor on the 26th. Its exit that day makes one stay, with 29,820 `plate_expired` minutes, which cost 124,250 cents. Nothing on the statement is unknown or provisional. A listed car does the same to its colleagues, who pay `permit_full` for those weeks.
2. **Should an account pay for its old rental's next driver, and see their readings?** As in 1, but another account lists the plate from 20 October, and its driver is `seen` and exits on the 26th. The first account pays the same 124,250 cents, and its customer can open that exit, with its time and gate. The second account's statement has no trace of the visit. This bears on the open question in NOTES.md.
3. **Should a stranger's lookalike cost money?** An account lists S10 and S2. A stranger's S1O, read correctly, parks from 07:00 to 18:00, and S2 from 08:00 to 17:00. The account pays 2,250 cents.
4. **Should a misread repeat of an exit end a colleague's stay?** AF10 and AF1O are inside. AF10's exit at 12:00:00 is read again at 12:00:02, as AF1D. That ends AF1O's stay, and its five hours until 17:00 are on no statement, not even as unknown. Its real exit is listed as unpaired.
5. **Should an exit and an entry at the same time move a stay?** NOTES.md says to move a rental's stay to its next account "by adding an exit and then an entry". With both at the time of the handover, the first account's 240 covered minutes become unknown, and the second gets only an unpaired exit. Just README.md's "Visits with no entry" warns that the entry has to be later.

### What else I tried, and found right

- 2,700 drawn garages with two accounts, lookalikes, rentals, handovers, misreads, double readings, and missed entries or exits, in UTC, New York and Kathmandu. Each was played in mid-month and across a month's end, with its readings shuffled. I compared the minutes with what really happened, the charges with the minutes, the invoices with the statements, and the readings that open with those that are cited or charged. Two were overcharged, both by the bug above. The draws left out cars whose listing hadn't begun, which count as strangers and do overcharge, as in 3.
- Each day's length in 2026 in twelve time zones. Havana and Casablanca each differ on one day from an older tz database (2025b, against the program's 2026f), and agree with it in 2025.
- Odd plates (empty, NUL, full-width, other scripts, 100 bytes), years 0 and 9999, misspelled fields, another account's paths and cursors, and a revoked key.
- Eight callers racing to list one plate or send one reading, and three closing one month.
- A kill during a closing and after one, a second server on the same data, data behind a link, and a journal cut in half, which it refuses to open.
- 8,000 cars that park every day, and 50 lookalikes with five years of readings. The month closed in about 2 s, to the cent. Who is inside took 0.6 s for the lookalikes, and still answered while the gates were busy.
