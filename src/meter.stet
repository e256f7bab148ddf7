// Counts the work of placing a sample, so that the search for widths can be charged for it.
//
// The search is cut short once its allowance is spent, so these counts decide which widths a hard
// design gets. Charging a pass more or less can change its report, even if no line is placed
// differently. Nothing in the placing itself depends on them.

// A pass is one round of `stretch` or `furthest_addresses`. Each round of a cascade counts as the
// pass that it spares. Other readings of the lines are free.
pub type Meter { pub readonly passes: Int = 0 }

pub fn Meter.new() -> Meter { Meter {} }

pub fn Meter.charge(edit self, passes: Int) { @passes += passes }
