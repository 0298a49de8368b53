// Packs a catalog's plans into groups of lanes.

part of lanes

pub fn Lanes.new(catalog: [Terms]) -> Lanes {
  claim result.are_of(catalog)

  var lanes = Lanes {}, order = List<Size>.filled_by(catalog.size, at => at)
  order.sort_by_int(at => grouping_key(catalog[at]))

  // Sorting loses no plan.
  prove every plan in 0..catalog.size { order.has(plan) }

  group_count = order.size.ceil_div(width)
  lanes.groups.reserve_exact(group_count)
  for at in 0..group_count {
    invariant lanes.groups.size == at and lanes.can_run_all(catalog)
    invariant every i in 0..min(at * width, order.size) {
      lanes.groups[i / width].has_plan(order[i])
    }

    lanes.add_group(catalog, order[at * width..min((at + 1) * width, order.size)])
  }

  lanes
}

fn steps_for(plan: Terms) -> Steps {
  runs_out = plan.can_run_out()
  Steps {
    saves: plan.lifetime > 0,
    tops_up: plan.top_up_room > 0,
    runs_out,
    has_passes: runs_out and plan.pass_limit > 0,
  }
}

// Sorts plans by the steps that they need, and then by their allowances. The kinds are in the order
// of a Gray code, so a group that straddles two of them takes few steps that it needn't.
fn grouping_key(plan: Terms) -> Int {
  steps = steps_for(plan)
  var kind = 0
  for step in [steps.saves, steps.has_passes, steps.runs_out, steps.tops_up] {
    kind = kind * 2 + (Int(step) ^ (kind & 1))
  }

  (kind << 32) + plan.allowance
}

fn Lanes.add_group(edit self, catalog: [Terms], positions: [Size]) {
  require 1 <= positions.size <= width
  proved require @can_run_all(catalog), every plan in positions { plan < catalog.size }
  claim @can_run_all(catalog)
  claim @groups.size == old @groups.size + 1 and (old @groups).is_prefix_of(@groups)
  claim every plan in positions { @groups[old @groups.size].has_plan(plan) }

  var lane_plans: [Size; width] = [positions[0]; width]
  lane_plans[..positions.size].copy_from(positions)
  plans = lane_plans.map(at => catalog[at])
  steps = plans.map(steps_for)

  var long_lifetimes = List<u32>()
  for at, plan in plans {
    invariant every k in 0..at {
      plans[k].lifetime <= longest_delay or long_lifetimes.has(plans[k].lifetime)
    }

    if plan.lifetime > longest_delay { long_lifetimes.push_unique(plan.lifetime) }
  }

  pass_size = row(plans, plan => plan.pass_size)
  @groups.push(Group {
    plans: lane_plans,
    plan_count: positions.size,
    allowance: row(plans, plan => plan.allowance),
    before_saved: row(plans, plan => plan.before_saved),
    saved_cap: row(plans, plan => u32.of(plan.saved_cap) else plenty),
    lifetime: row(plans, plan => plan.lifetime),
    top_up_room: row(plans, plan => plan.top_up_room),
    top_up_size: row(plans, plan => plan.top_up_size),
    top_up_reciprocal: row(plans, plan => reciprocal_of(plan.top_up_size)),
    pass_size,
    pass_limit: row(plans, plan => plan.pass_limit),
    pass_size_picks: @pass_sizes.add(pass_size),
    minute_picks: @included_minutes.add(row(plans, plan => plan.included_minutes)),
    text_picks: @included_texts.add(row(plans, plan => plan.included_texts)),
    roaming: RoamingRows.of(plans),
    prices: prices_of(plans),
    steps: Steps {
      saves: steps.any(needed => needed.saves),
      tops_up: steps.any(needed => needed.tops_up),
      runs_out: steps.any(needed => needed.runs_out),
      has_passes: steps.any(needed => needed.has_passes),
    },
    long_lifetimes,
    smallest_allowance: smallest(plans, plan => plan.allowance),
    smallest_top_up: smallest(plans, plan => {
      if plan.top_up_room > 0 { plan.top_up_size } else { plenty }
    }),
    most_cycles: smallest(plans, most_cycles_for),
    terms: proof_only(plans),
  })

  spec group = @groups[@groups.size - 1]
  prove every k in 0..width { group.has_terms_in(k, plans[k]) }
  prove every k in 0..width { group.allows_for(plans[k]) }
  prove @can_run(group, catalog)
  prove every earlier in old @groups { @can_run(earlier, catalog) }
}

fn row(plans: [Terms], term: fn(Terms) -> u32) -> Row {
  require plans.size == width
  claim every k in 0..width { result[k] == term(plans[k]) }

  var values = zeros
  for k in 0..width { values[k] = term(plans[k]) }
  values
}

fn smallest(plans: [Terms], term: fn(Terms) -> u32) -> u32 {
  claim every plan in plans { result <= term(plan) }
  claim result == plenty or any plan in plans { result == term(plan) }

  var least = plenty
  for plan in plans { least = min(least, term(plan)) }
  least
}

// A bank never counts more than an allowance for each cycle, or for each cycle of the lifetime.
fn most_cycles_for(plan: Terms) -> u32 {
  claim bank_fits(plan, result)

  if u64(plan.lifetime) * u64(plan.allowance) <= plenty { plenty } else { plenty / plan.allowance }
}
