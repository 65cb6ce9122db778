// What's known of a throw, in whole numbers, rounded just as the page shows them.

// A number of wraps for each chain.
pub data Counts { left: Int, right: Int }

// How a throw began.
pub data Release { counts: Counts, is_helped: Bool }

// The speed is in tenths of a meter a second, the height in centimeters above the bar's axis, and
// the spin in turns a minute.
pub data Report { speed: Int, highest: Int, changes: Counts, fastest_spin: Int }
