// What a month's permit and uncovered minutes cost.
import json { Json }

pub type Price = Int where 0 <= it <= 100_000_000

// The garage's prices for one month. The cap is on what one plate pays for one day.
pub data Prices { space_cents: Price, hour_cents: Price, day_cap_cents: Price? = none }
pub Prices is Json { writes_null = true }
