# Reviews

## 2027-01-09, at 1b93584

I found one bug. All of this was on the built server, and times are in UTC.

### Bug: a car that's read twice at the gate is charged for waiting behind itself

An account has one space for October 2026, and lists AB10 and then AB1O from 1 October. The prices are `{"space_cents": 10000, "hour_cents": 250}`. Only AB1O parks, once, on 5 October. The gate reads it twice each way, and one of each pair is misread:

| `at` | `kind` | `plate` |
|-|-|-|
| 08:00:00 | entry | AB1D |
| 08:00:02 | entry | AB1O |
| 17:00:00 | exit | AB1O |
| 17:00:02 | exit | AB1D |

**The right answer** is no uncovered minute, and a `total_cents` of 10,000. The minutes may be covered or unknown. One car was inside, on one space, and no reading was missed or was a stranger's, so rule 5 forbids a charge, and no known limit excuses it. AB1D fits both cars, and NOTES.md says that "nobody pays for the minutes that hang on which car it was". These do hang on it: with both AB1D readings corrected to AB1O, the total is 10,000. README.md already expects a gate to read an exit twice.

**What it did:** the statement has a stay for AB10, which never came, with 540 covered minutes. AB1O has 540 that are uncovered as `permit_full`. No minute is unknown, no exit is unpaired, and the statement isn't provisional, so nothing warns the operator. The total is 12,250, and closing October issues an invoice for that.

- The same happens when two gates report at the same instant, with entries AE1D and AE1O and exits AE1O and AE1Q, for an account that lists AE10 and AE1O.
- The two entries alone make `GET /accounts/:account/inside` show two cars, with the real one uncovered. If its exit is then read once, as AB1O, the provisional statement still has its minutes as uncovered.
- With the entries the other way round, AB1O and then AB1D, every minute is unknown and nothing is charged.

### For the owner to decide

NOTES.md or README.md names each of these gaps, so they aren't counted as bugs. Each can hurt a user. The amounts are at 250 cents an hour, with one space and no cap.

1. **Should a stay of weeks with no sighting be billed as sure?** A rental is listed until 6 October, and enters on the 5th. Its exit is missed, and so is its entry as a visitor on the 26th. Its exit that day makes one stay, with 29,820 `plate_expired` minutes, which cost 124,250 cents. Nothing on the statement is unknown or provisional. A listed car does the same to its colleagues, who pay `permit_full` for those weeks.
2. **Should an account pay for its old rental's next driver, and see their readings?** As in 1, but another account lists the plate from 20 October, and its driver is `seen` and exits on the 26th. The first account pays the same 124,250 cents, and its customer can open that exit, with its time and gate. The second account's statement has no trace of the visit. This bears on the open question in NOTES.md.
3. **Should a stranger's lookalike cost money?** An account lists S10 and S2. A stranger's S1O, read correctly, parks from 07:00 to 18:00, and S2 from 08:00 to 17:00. The account pays 2,250 cents.
4. **Should a misread repeat of an exit end a colleague's stay?** AF10 and AF1O are inside. AF10's exit at 12:00:00 is read again at 12:00:02, as AF1D. That ends AF1O's stay, and its five hours until 17:00 are on no statement, not even as unknown. Its real exit is listed as unpaired.
5. **Should an exit and an entry at the same time move a stay?** NOTES.md says to move a rental's stay to its next account "by adding an exit and then an entry". With both at the time of the handover, the first account's 240 covered minutes become unknown, and the second gets only an unpaired exit. Just README.md's "Visits with no entry" warns that the entry has to be later.

### What else I tried, and found right

- 2,700 drawn garages with two accounts, lookalikes, rentals, handovers, misreads, double readings, and missed entries or exits, in UTC, New York and Kathmandu. Each was played in mid-month and across a month's end, with its readings shuffled. I compared the minutes with what really happened, the charges with the minutes, the invoices with the statements, and the readings that open with those that are cited or charged. Two were overcharged, both by the bug above. The draws left out cars whose listing hadn't begun, which count as strangers and do overcharge, as in 3.
- Each day's length in 2026 in twelve time zones. Havana and Casablanca each differ on one day from an older tz database (2025b, against the program's 2026f), and agree with it in 2025.
- Odd plates (empty, NUL, full-width, other scripts, 100 bytes), years 0 and 9999, misspelled fields, another account's paths and cursors, and a revoked key.
- Eight callers racing to list one plate or send one reading, and three closing one month.
- A kill during a closing and after one, a second server on the same data, data behind a link, and a journal cut in half, which it refuses to open.
- 8,000 cars that park every day, and 50 lookalikes with five years of readings. The month closed in about 2 s, to the cent. Who is inside took 0.6 s for the lookalikes, and still answered while the gates were busy.
