// Replays a household's real usage through hundreds of phone plans at once.

pub module

// No plan or usage can crash a carrier's program.
must not panic

import ./core/bill
import ./core/brought
import ./core/comparison
import ./core/history
import ./core/outcome
import ./core/plan
import ./core/units

pub type Kilobytes = units.Kilobytes
pub const megabyte: Kilobytes = units.megabyte
pub const gigabyte: Kilobytes = units.gigabyte
pub type Money = units.Money
pub type Price = units.Price
pub type LineCount = units.LineCount
pub type LineNumber = units.LineNumber

pub type Usage = history.Usage
pub type History = history.History
pub type HistoryError = history.HistoryError

pub type Plan = plan.Plan
pub type IntroOffer = plan.IntroOffer
pub type Limit = plan.Limit
pub type Metering = plan.Metering
pub type Rollover = plan.Rollover
pub type DrawOrder = plan.DrawOrder
pub type TopUp = plan.TopUp
pub type DayPass = plan.DayPass
pub type Roaming = plan.Roaming
pub type MeteringAbroad = plan.MeteringAbroad

pub type Catalog = comparison.Catalog
pub type Comparison = comparison.Comparison
pub type Outcome = outcome.Outcome
pub type TotalTooLarge = comparison.TotalTooLarge
pub type SlowLimit = comparison.SlowLimit
pub type Advice = comparison.Advice

pub type SavedAmount = brought.SavedAmount
pub type SavedDataError = brought.SavedDataError
pub type TooManyOfferCycles = comparison.TooManyOfferCycles
pub type Staying = comparison.Staying

pub type Bill = bill.Bill
pub type Charge = bill.Charge
pub type DataUse = bill.DataUse
pub type SavedData = bill.SavedData
