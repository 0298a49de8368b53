// What it means for a group to hold its plans.

part of lanes

spec fn Group.has_terms_in(self, k: Int, terms: Terms) -> Bool {
  require 0 <= k < width

  @allowance[k] == terms.allowance
    and @before_saved[k] == terms.before_saved
    and @saved_cap[k] == min(terms.saved_cap, plenty)
    and @lifetime[k] == terms.lifetime
    and @top_up_room[k] == terms.top_up_room
    and @top_up_size[k] == terms.top_up_size
    and @top_up_reciprocal[k] == plenty / terms.top_up_size
    and @pass_size[k] == terms.pass_size
    and @pass_limit[k] == terms.pass_limit
    and @roaming.has_terms_in(k, terms.roaming)
}

spec fn RoamingRows.has_terms_in(self, k: Int, terms: RoamingTerms) -> Bool {
  require 0 <= k < width

  @fair_use[k] == terms.fair_use
    and @slowed_after[k] == terms.slowed_after()
    and @top_up_room[k] == terms.top_up_room
    and @top_up_size[k] == terms.top_up_size
    and @top_up_reciprocal[k] == plenty / terms.top_up_size
    and @daily_fee_limit[k] == terms.daily_fee_limit
    and (@counts_minutes[k] != 0) == terms.counts_minutes
    and (@counts_texts[k] != 0) == terms.counts_texts
    and (terms.top_up_room == 0 or @first_top_up_after <= terms.fair_use)
    and @first_slowed_after <= @slowed_after[k]
}

// Whether what the group knows about all of its plans is true of this one.
spec fn Group.allows_for(self, terms: Terms) -> Bool {
  runs_out = terms.allowance + terms.top_up_room < plenty
  (@steps.saves or terms.lifetime == 0)
    and (@steps.tops_up or terms.top_up_room == 0)
    and (@steps.runs_out or not runs_out)
    and (@steps.has_passes or not runs_out or terms.pass_limit == 0)
    and (terms.lifetime <= longest_delay or @long_lifetimes.has(terms.lifetime))
    and @smallest_allowance <= terms.allowance
    and 0 < @smallest_top_up
    and (terms.top_up_room == 0 or @smallest_top_up <= terms.top_up_size)
    and bank_fits(terms, @most_cycles)
}

// Whether a lane can hold all that a plan saves, and that's still in date, over this many cycles.
spec fn bank_fits(terms: Terms, cycle_count: Int) -> Bool {
  terms.lifetime * terms.allowance <= plenty or cycle_count * terms.allowance <= plenty
}

spec fn Prices.are_in(self, k: Int, terms: Terms) -> Bool {
  require 0 <= k < width

  @monthly_fee[k] == terms.monthly_fee.units
    and @intro_fee[k] == terms.intro_fee.units
    and @intro_cycles[k] == terms.intro_cycles
    and @extra_line_fee[k] == terms.extra_line_fee.units
    and @top_up[k] == terms.top_up_price.units
    and @day_pass[k] == terms.pass_price.units
    and @minute[k] == terms.minute_price.units
    and @text[k] == terms.text_price.units
    and @daily_fee[k] == terms.roaming.daily_fee.units
    and @travel_top_up[k] == terms.roaming.top_up_price.units
    and @minute_abroad[k] == terms.roaming.minute_price.units
    and @text_abroad[k] == terms.roaming.text_price.units
    and max(max(@daily_fee[k], @travel_top_up[k]), max(@minute_abroad[k], @text_abroad[k]))
      <= max_lane_price / 2
}

spec fn Group.is_packed(self) -> Bool {
  @terms.size == width and 1 <= @plan_count <= width and every k in 0..width {
    @has_terms_in(k, @terms[k])
      and @allows_for(@terms[k])
      and (@prices is not some(prices) or prices.are_in(k, @terms[k]))
  }
}

spec fn Group.has_plan(self, plan: Int) -> Bool {
  any k in 0..min(@plan_count, width) { @plans[k] == plan }
}

// Whether a group's lanes are plans of the catalog, and the palettes have their values.
spec fn Lanes.can_run(self, group: Group, catalog: [Terms]) -> Bool {
  group.is_packed() and every k in 0..width {
    terms = group.terms[k]
    group.plans[k] < catalog.size
      and terms == catalog[group.plans[k]]
      and @pass_sizes.has_value(group.pass_size_picks, k, terms.pass_size)
      and @included_minutes.has_value(group.minute_picks, k, terms.included_minutes)
      and @included_texts.has_value(group.text_picks, k, terms.included_texts)
  }
}

spec fn Lanes.can_run_all(self, catalog: [Terms]) -> Bool {
  every group in @groups { @can_run(group, catalog) }
}
