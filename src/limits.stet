// The limits that a planner puts on entries' figures.
import big { Integer }

// Both ends are in whole units, and none is no limit.
pub data Limit { min: Integer?, max: Integer? }
