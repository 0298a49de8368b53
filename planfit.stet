// Replays a household's real usage through hundreds of phone plans at once.

pub module

import ./core/history
import ./core/units

pub type Kilobytes = units.Kilobytes
pub const megabyte: Kilobytes = units.megabyte
pub const gigabyte: Kilobytes = units.gigabyte

pub type Usage = history.Usage
pub type History = history.History
pub type HistoryError = history.HistoryError
