// What the tests of introductory offers share.

import planfit { Bill, Comparison, IntroOffer, Money, Plan, Price, gigabyte }

pub const most = Money.units(Int.max_value())

pub fn welcome(intro_fee: Price = 10, cycles: u32 = 3) -> Plan {
  intro_offer = IntroOffer { monthly_fee: intro_fee, cycles }
  Plan { name: "Welcome", monthly_fee: 30, intro_offer, data: :up_to(10 * gigabyte) }
}

pub fn flat(monthly_fee: Price = 22) -> Plan {
  Plan { name: "Flat", monthly_fee, data: :up_to(10 * gigabyte) }
}

pub fn totals(comparison: Comparison) -> List<Money> {
  comparison.outcomes.map(outcome => outcome.total)
}

pub fn marks(bills: [Bill]) -> List<Bool> { bills.map(bill => bill.is_introductory) }
