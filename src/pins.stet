// The cores that some tasks have to run on, whole. They're kept apart from the tasks, since a
// larger Task would slow down the files that have no pins.
pub const max_pin = 65_535

pub type Pin = Int where 0 <= it <= max_pin

// This goes by the tasks' positions, as far as the last that's pinned.
pub type Pins { cores: List<Pin?> }

pub fn Pins.new() -> Pins { Pins { cores: [] } }

pub fn Pins.set(edit self, task: Size, core: Pin) {
  claim every other: Size {
    @core_of(other) == if other == task { core } else { (old self).core_of(other) }
  }

  @cores.grow_to(task + 1, none)
  @cores[task] = core
}

pub fn Pins.core_of(self, task: Int) -> Pin? { try @cores.get(task) }
pub fn Pins.is_empty(self) -> Bool { @cores.is_empty() }
pub fn Pins.highest(self) -> Pin? { @cores.filter_map(core => core).max() }
