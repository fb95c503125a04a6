# Notes

## Open questions
- **What makes a match approximate?** The spec says that gates confuse characters. So a reading fits a plate that differs only by lookalikes, such as 0 and O. One with a character missing, added or otherwise wrong fits nothing, since a looser fit would charge accounts for strangers' cars.
- **Who pays after a missed exit?** Nobody. The minutes from the last sighting to the evidence that the car had gone are unknown. So are a colleague's minutes that hang on whether the car was still there.
- **What does a minute cost?** The spec gives no prices, so a statement has minutes and reasons, and no money.

## Rules that must always hold
1. A permit never covers more cars at once than it has spaces.
2. An exact plate match beats an approximate one.
3. A reading that fits two accounts is charged to neither.
4. Every minute of a stay is covered, uncovered or marked unknown, exactly once.
5. I'm never charged for a minute when a space of mine was free, or may have been.
6. A reading that was acknowledged is never lost or counted twice, and one that comes late counts as if it had come on time.
7. No other customer sees my cars, and only the operator changes my permit.
