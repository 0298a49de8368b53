// A catalog has few different pass sizes, or numbers of included minutes. So whatever depends only
// on one of those is worked out once for each value, and a lane looks its answer up.

import ./rows { LaneRow, Row, width }

// Lists of up to `width` different values. All of a group's lanes use the same one.
pub type Palettes { pub readonly all: List<List<u32>> = [] }
  claim every palette in @all { palette.size <= width }

// Where a group's values are.
pub data Picks { palette: Size, places: LaneRow }

// Whether lane `k` picks this value.
pub spec fn Palettes.has_value(self, picks: Picks, k: Int, value: u32) -> Bool {
  require 0 <= k < width

  picks.palette < @all.size
    and picks.places[k] < @all[picks.palette].size
    and @all[picks.palette][picks.places[k]] == value
}

// Whether each value of the earlier palettes is still in its place.
pub spec fn Palettes.extends(self, earlier: Palettes) -> Bool {
  earlier.all.size <= @all.size
    and every at, palette in earlier.all { palette.is_prefix_of(@all[at]) }
}

pub fn Palettes.new() -> Palettes { Palettes {} }

// Adds a group's values to the last palette if they fit, and otherwise starts another.
pub fn Palettes.add(edit self, values: Row) -> Picks {
  claim every k in 0..width { @has_value(result, k, values[k]) }
  claim @extends(old self)

  var shared_values = @all.pop() else [], own_values = List<u32>()
  for at, value in values {
    invariant own_values.size <= at and every k in 0..at { own_values.has(values[k]) }

    own_values.push_unique(value)
  }

  if shared_values.size + own_values.count(value => not shared_values.has(value)) > width {
    @all.push(shared_values.take())
  }

  spec before = shared_values
  for at, value in own_values {
    invariant before.is_prefix_of(shared_values)
      and every i in 0..at { shared_values.has(own_values[i]) }
    invariant shared_values.size <= before.size + own_values[..at].count(own => not before.has(own))

    shared_values.push_unique(value)
  }

  var places: LaneRow = [0; width]
  for k in 0..width {
    places[k] = u32(shared_values.find(values[k]) else panic("every value was just added"))
  }

  @all.push(shared_values)
  Picks { palette: @all.size - 1, places }
}

// Gives each lane the answer for its value, out of those for its palette's values.
pub inline fn Picks.look_up(self, answers: Row) -> Row {
  claim every k in 0..width { result[k] == answers[@places[k]] }

  table_row = answers
  var picked = [u32(0); width]
  for k in 0..width { picked[k] = table_row[@places[k]] }
  picked
}
