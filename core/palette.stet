// A catalog has few different pass sizes, or numbers of included minutes. So whatever depends only
// on one of those is worked out once for each value, and a lane looks its answer up.

import ./rows { LaneRow, Row, width }

// Lists of up to `width` different values. All of a group's lanes use the same one.
pub type Palettes { pub readonly all: List<List<u32>> = [] }

// Where a group's values are.
pub data Picks { palette: Size, places: LaneRow }

pub fn Palettes.new() -> Palettes { Palettes {} }

// Adds a group's values to the last palette if they fit, and otherwise starts another.
pub fn Palettes.add(edit self, values: Row) -> Picks {
  var shared_values = @all.pop() else [], own_values = List<u32>()
  for value in values { own_values.push_unique(value) }

  if shared_values.size + own_values.count(value => not shared_values.has(value)) > width {
    @all.push(shared_values.take())
  }

  for value in own_values { shared_values.push_unique(value) }

  var places: LaneRow = [0; width]
  for k in 0..width {
    places[k] = u32(shared_values.find(values[k]) else panic("every value was just added"))
  }

  @all.push(shared_values)
  Picks { palette: @all.size - 1, places }
}

// Gives each lane the answer for its value, out of those for its palette's values.
pub inline fn Picks.look_up(self, answers: Row) -> Row {
  table_row = answers
  var picked = [u32(0); width]
  for k in 0..width { picked[k] = table_row[@places[k]] }
  picked
}
