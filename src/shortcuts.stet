// Says when each shortcut to a demand test of one more load is tried. They all take some time, so
// each is kept to the tests where it pays. None changes whether the load is accepted.
import ./demand { Core, Load, Margin, whole_core }

// These two are counts of a core's loads.
pub const very_few_loads = 4
pub const few_loads = 12

// These two are counts of a scan's checkpoints.
pub const long_scan = 512
pub const very_long_scan = 16_384

// This is a share of a core. With 1/n to spare, the horizon is hardly more than n times the loads'
// total cost, so a scan that has more to spare than this is short.
const slim_spare = whole_core / 512

type Crowding = very_few | few | crowded

// How many checkpoints a scan would look at, if it met no overload.
pub type Length = short | long | very_long

// When a test is `deciding` whether the load fits, any answer from the bounds saves the scan. When
// it's `screening` for one answer, a scan may have to follow them.
pub type Purpose = deciding | screening

inline fn Crowding.new(core: Core) -> Crowding {
  if is_crowded(core) {
    :crowded
  } else if core.loads.size > very_few_loads {
    :few
  } else {
    :very_few
  }
}

pub inline fn is_crowded(core: Core) -> Bool { core.loads.size > few_loads }

// This needs no horizon, which can be slow to find. With no backlog there's nothing to scan, and
// with nothing to spare no shortcut works.
pub inline fn may_be_long(margin: Margin) -> Bool {
  0 < margin.spare <= slim_spare and margin.backlog > 0
}

// `reach` is how far the scan goes. None of its steps is longer than the loads' total cost.
pub inline fn Length.new(
  core: Core,
  load: Load,
  margin: Margin,
  reach: Int,
  effort: Size,
) -> Length {
  cost = core.cost + load.cost
  if not may_be_long(margin) or effort < long_scan or reach / long_scan <= cost { return :short }
  if effort < very_long_scan or reach / very_long_scan <= cost { :long } else { :very_long }
}

// Whether to look for the answer in the notebook, and to note it there.
pub inline fn uses_notebook(length: Length) -> Bool { length is not :short }

// Whether to try the span of the core's last overload in the notebook. The sieve's numbers are too
// rough for one that's far out, and of only a few ticks.
pub inline fn uses_last_overload(core: Core, margin: Margin) -> Bool {
  not is_crowded(core) and may_be_long(margin)
}

// Whether to ask the core's Crowd, which has bounds on its slack.
pub inline fn uses_bounds(purpose: Purpose, core: Core, length: Length) -> Bool {
  bounds_pay(purpose, Crowding(core), length)
}

table bounds_pay(purpose: Purpose, crowding: Crowding, length: Length) -> Bool {
  :deciding  | :crowded | _                   => true
  :screening | :crowded | :long or :very_long => true
  _          | :few     | :very_long          => true
  _          | _        | _                   => false
}
