// The terms of a phone plan. Allowances and limits are for one billing cycle, and for the whole
// household.

import ./units { Price }

pub type Limit = unlimited | up_to(u32)

// How calls or texts are charged. Each one past the included ones costs `price`.
pub type Metering = unlimited | metered(included: u32, price: Price)

pub data Plan {
  name: Text,
  // This covers the first line.
  monthly_fee: Price,
  extra_line_fee: Price = 0,
  // Kilobytes at full speed. What nothing else covers is slowed, and costs nothing.
  data: Limit,
  minutes: Metering = :unlimited,
  texts: Metering = :unlimited,
}

internal fn Metering.price(self) -> Price {
  match self {
    :unlimited => 0
    :metered(_, price) => price
  }
}
