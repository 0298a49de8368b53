// A plan's terms as plain numbers, so that every plan can take the same steps.

import ./plan { Limit, Metering, MeteringAbroad, Plan, Roaming }
import ./units { Kilobytes, Price }

// No cycle uses more than this, so a plan that has this much never runs out.
pub const plenty: u32 = 0xffff_ffff

pub data Terms {
  allowance: Kilobytes,
  // How much of the allowance is used before any saved data.
  before_saved: Kilobytes = 0,
  // How many cycles saved data lasts, and the most that can be held. Both are 0 with no rollover.
  lifetime: u32 = 0,
  saved_cap: Size = 0,
  // The data in all of the top-ups that a cycle may buy, and in one of them.
  top_up_room: Kilobytes = 0,
  top_up_size: BlockSize = 1,
  pass_size: Kilobytes = 0,
  pass_limit: u32 = 0,
  included_minutes: u32,
  included_texts: u32,

  monthly_fee: Price,
  // The first `intro_cycles` cycles cost this instead. Both are 0 with no offer.
  intro_fee: Price = 0,
  intro_cycles: u32 = 0,
  extra_line_fee: Price,
  top_up_price: Price = 0,
  pass_price: Price = 0,
  minute_price: Price,
  text_price: Price,

  roaming: RoamingTerms,

  joining_fee: Price,
  max_lines: Limit,
  is_closed: Bool,
} where before_saved <= allowance and (lifetime > 0 or saved_cap == 0)

// The defaults are the terms of a plan with no roaming.
pub data RoamingTerms {
  is_served: Bool = false,
  fair_use: Kilobytes = 0,
  // The data in all of the travel top-ups that a cycle may buy, and in one of them.
  top_up_room: Kilobytes = 0,
  top_up_size: BlockSize = 1,
  daily_fee_limit: u32 = 0,
  // Whether minutes and texts abroad count as at home.
  counts_minutes: Bool = false,
  counts_texts: Bool = false,

  daily_fee: Price = 0,
  top_up_price: Price = 0,
  minute_price: Price = 0,
  text_price: Price = 0,
}
  where is_served
    or top_up_room == 0 and daily_fee_limit == 0 and minute_price == 0 and text_price == 0

pub type BlockSize = Kilobytes where it > 0

pub fn Terms.of(plan: Plan) -> Terms {
  claim result.are_of(plan)

  (included_minutes, minute_price) = metering_terms(plan.minutes)
  (included_texts, text_price) = metering_terms(plan.texts)
  var terms = Terms {
    allowance: amount_of(plan.data),
    included_minutes,
    included_texts,
    monthly_fee: plan.monthly_fee,
    intro_fee: plan.intro_offer?.monthly_fee else 0,
    intro_cycles: plan.intro_offer?.cycles else 0,
    extra_line_fee: plan.extra_line_fee,
    minute_price,
    text_price,
    roaming: RoamingTerms.of(plan.roaming),
    joining_fee: plan.joining_fee,
    max_lines: plan.max_lines,
    is_closed: plan.is_closed,
  }

  // Nothing else matters to a plan with unlimited data.
  :up_to(allowance) = plan.data else return terms

  if plan.rollover is some(rollover) {
    terms.before_saved = match rollover.order {
      :saved_first => 0
      :allowance_first => allowance
    }

    terms.lifetime = rollover.cycles
    terms.saved_cap = match rollover.cap {
      :unlimited => no_cap
      :up_to(cap) => cap
    }
  }

  if plan.top_up is some(top_up) {
    // Room for more than `plenty` could never be used.
    terms.top_up_room = top_up.data.saturating_mul(amount_of(top_up.per_cycle))
    terms.top_up_size = top_up.data
    terms.top_up_price = top_up.price
  }

  if plan.day_pass is some(pass) {
    terms.pass_size = amount_of(pass.data)
    terms.pass_limit = amount_of(pass.per_cycle)
    terms.pass_price = pass.price
  }

  terms
}

// Whether these are that plan's terms.
pub spec fn Terms.are_of(self, plan: Plan) -> Bool {
  has_limit = plan.data != :unlimited
  @monthly_fee == plan.monthly_fee
    and (if plan.intro_offer is some(offer) {
      @intro_fee == offer.monthly_fee and @intro_cycles == offer.cycles
    } else {
      @intro_fee == 0 and @intro_cycles == 0
    })
    and @extra_line_fee == plan.extra_line_fee
    and @joining_fee == plan.joining_fee
    and @max_lines == plan.max_lines
    and @is_closed == plan.is_closed
    and @allowance == amount_of(plan.data)
    and @roaming.are_of(plan.roaming)
    and (@included_minutes, @minute_price) == metering_terms(plan.minutes)
    and (@included_texts, @text_price) == metering_terms(plan.texts)
    and (if has_limit and plan.rollover is some(rollover) {
      @lifetime == rollover.cycles
        and @before_saved == (if rollover.order == :saved_first { 0 } else { @allowance })
        and @saved_cap == (if rollover.cap is :up_to(cap) { Int(cap) } else { no_cap })
    } else {
      @lifetime == 0
    })
    and (if has_limit and plan.top_up is some(top_up) {
      @top_up_room == min(top_up.data * amount_of(top_up.per_cycle), plenty)
        and @top_up_size == top_up.data
        and @top_up_price == top_up.price
    } else {
      @top_up_room == 0
    })
    and (if has_limit and plan.day_pass is some(pass) {
      @pass_size == amount_of(pass.data)
        and @pass_limit == amount_of(pass.per_cycle)
        and @pass_price == pass.price
    } else {
      @pass_limit == 0
    })
}

fn RoamingTerms.of(given: Roaming?) -> RoamingTerms {
  claim result.are_of(given)

  roaming = given else return RoamingTerms {}
  var terms = RoamingTerms {
    is_served: true,
    fair_use: amount_of(roaming.fair_use),
    daily_fee_limit: amount_of(roaming.max_daily_fees),
    counts_minutes: roaming.minutes == :as_at_home,
    counts_texts: roaming.texts == :as_at_home,
    daily_fee: roaming.daily_fee,
    minute_price: price_abroad(roaming.minutes),
    text_price: price_abroad(roaming.texts),
  }

  if roaming.travel_top_up is some(top_up) {
    terms.top_up_room = top_up.data.saturating_mul(amount_of(top_up.per_cycle))
    terms.top_up_size = top_up.data
    terms.top_up_price = top_up.price
  }

  terms
}

pub spec fn RoamingTerms.are_of(self, given: Roaming?) -> Bool {
  roaming = given else return self == RoamingTerms {}
  @is_served
    and @fair_use == amount_of(roaming.fair_use)
    and @daily_fee_limit == amount_of(roaming.max_daily_fees)
    and @daily_fee == roaming.daily_fee
    and (@counts_minutes, @minute_price)
      == (roaming.minutes == :as_at_home, price_abroad(roaming.minutes))
    and (@counts_texts, @text_price) == (roaming.texts == :as_at_home, price_abroad(roaming.texts))
    and if roaming.travel_top_up is some(top_up) {
      @top_up_room == min(top_up.data * amount_of(top_up.per_cycle), plenty)
        and @top_up_size == top_up.data
        and @top_up_price == top_up.price
    } else {
      @top_up_room == 0
    }
}

// A cycle's data abroad past this much is slowed. Data that isn't served is never slowed.
pub inline fn RoamingTerms.slowed_after(self) -> Kilobytes {
  if @is_served { @fair_use.saturating_add(@top_up_room) } else { plenty }
}

// The terms for a household that's already on the plan, and has this many cycles of its offer left.
pub fn Terms.with_offer_left(self, cycles: u32) -> Terms {
  Terms { ..self, intro_fee: if cycles == 0 { 0 } else { @intro_fee }, intro_cycles: cycles }
}

pub fn Terms.can_run_out(self) -> Bool { Int(@allowance) + @top_up_room < plenty }

// That's more than `plenty` brought for each of the calendar's 120,000 months, and saved in each.
const no_cap: Size = 1 << 50

fn amount_of(limit: Limit) -> u32 {
  match limit {
    :unlimited => plenty
    :up_to(amount) => amount
  }
}

fn metering_terms(metering: Metering) -> (u32, Price) {
  match metering {
    :unlimited => (plenty, 0)
    :metered(included, price) => (included, price)
  }
}

fn price_abroad(metering: MeteringAbroad) -> Price {
  match metering {
    :as_at_home => 0
    :charged(price) => price
  }
}
