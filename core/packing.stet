// Packs a catalog's plans into groups of lanes.

part of lanes

pub fn Lanes.new(catalog: [Terms]) -> Lanes {
  var lanes = Lanes {}, order = List<Size>.filled_by(catalog.size, at => at)
  order.sort_by_int(at => grouping_key(catalog[at]))
  lanes.groups.reserve_exact(order.size.ceil_div(width))
  for plans in order.chunks(width) { lanes.add_group(catalog, plans) }
  lanes
}

fn steps_for(plan: Terms) -> Steps {
  runs_out = plan.can_run_out()
  Steps {
    saves: plan.lifetime > 0,
    tops_up: plan.top_up_room > 0,
    runs_out,
    has_passes: runs_out and plan.pass_limit > 0,
  }
}

// Sorts plans by the steps that they need, and then by their allowances. The kinds are in the order
// of a Gray code, so a group that straddles two of them takes few steps that it needn't.
fn grouping_key(plan: Terms) -> Int {
  steps = steps_for(plan)
  var kind = 0
  for step in [steps.saves, steps.has_passes, steps.runs_out, steps.tops_up] {
    kind = kind * 2 + (Int(step) ^ (kind & 1))
  }

  (kind << 32) + plan.allowance
}

fn Lanes.add_group(edit self, catalog: [Terms], positions: [Size]) {
  var lane_plans: [Size; width] = [positions[0]; width]
  lane_plans[..positions.size].copy_from(positions)
  plans = lane_plans.map(at => catalog[at])
  steps = plans.map(steps_for)

  var long_lifetimes = List<u32>()
  for plan in plans {
    if plan.lifetime > longest_delay { long_lifetimes.push_unique(plan.lifetime) }
  }

  pass_size = row(plans, plan => plan.pass_size)
  @groups.push(Group {
    plans: lane_plans,
    plan_count: positions.size,
    allowance: row(plans, plan => plan.allowance),
    before_saved: row(plans, plan => plan.before_saved),
    saved_cap: row(plans, plan => u32.of(plan.saved_cap) else plenty),
    lifetime: row(plans, plan => plan.lifetime),
    top_up_room: row(plans, plan => plan.top_up_room),
    top_up_size: row(plans, plan => plan.top_up_size),
    top_up_reciprocal: row(plans, plan => reciprocal_of(plan.top_up_size)),
    pass_size,
    pass_limit: row(plans, plan => plan.pass_limit),
    pass_size_picks: @pass_sizes.add(pass_size),
    minute_picks: @included_minutes.add(row(plans, plan => plan.included_minutes)),
    text_picks: @included_texts.add(row(plans, plan => plan.included_texts)),
    prices: prices_of(plans),
    steps: Steps {
      saves: steps.any(needed => needed.saves),
      tops_up: steps.any(needed => needed.tops_up),
      runs_out: steps.any(needed => needed.runs_out),
      has_passes: steps.any(needed => needed.has_passes),
    },
    long_lifetimes,
    smallest_allowance: smallest(plans, plan => plan.allowance),
    smallest_top_up: smallest(plans, plan => {
      if plan.top_up_room > 0 { plan.top_up_size } else { plenty }
    }),
    most_cycles: smallest(plans, most_cycles_for),
  })
}

fn row(plans: [Terms], term: fn(Terms) -> u32) -> Row {
  var values = zeros
  for k in 0..width { values[k] = term(plans[k]) }
  values
}

fn smallest(plans: [Terms], term: fn(Terms) -> u32) -> u32 {
  var least = plenty
  for plan in plans { least = min(least, term(plan)) }
  least
}

// A bank never counts more than an allowance for each cycle, or for each cycle of the lifetime.
fn most_cycles_for(plan: Terms) -> u32 {
  if u64(plan.lifetime) * u64(plan.allowance) <= plenty { plenty } else { plenty / plan.allowance }
}
