// Finds a plan for a family of three, whose one week away in July uses more than a normal month.

import planfit { Bill, Catalog, Charge, Comparison, DayPass, History, Plan, Rollover, TopUp, Usage }
import planfit { gigabyte, megabyte }
import time { Date }

fn main() {
  plans = catalog()
  first_day = Date { year: 2026, month: 1, day: 1 }
  covered_through = Date { year: 2026, month: 12, day: 31 }
  usage = family_usage(first_day, covered_through)
  history = History.new(first_day, 12, usage, billing_day: 1, covered_through: covered_through)
  comparison = Catalog.new(plans).replay(history, lines: 3)
  print_outcomes(plans, comparison)

  current = 0
  Console.print("\nThey're on {plans[current].name}, and accept 2 slow days a month.")
  advice = comparison.advise(
    current,
    leaving_fee: 50,
    limit: :per_cycle(2),
    saved: [],
    offer_cycles_left: 0,
  )
  match advice {
    :switch(plan, savings, is_temporary) => {
      Console.print("Switching to {plans[plan].name} saves ${savings} after fees.")
      if is_temporary {
        Console.print("That's temporary: it costs more at the usual fees.")
      }

      Console.print("")
      print_bill(comparison.bills(plan)[6])
    }
    :stay => Console.print("They should stay.")
    :no_saving(plan) => Console.print("{plans[plan].name} would fit, but wouldn't save money.")
    :nothing_fits => Console.print("No plan fits.")
  }
}

fn catalog() -> List<Plan> {
  fixed = Plan {
    name: "Fixed 15",
    monthly_fee: 30,
    extra_line_fee: 5,
    joining_fee: 20,
    data: :up_to(15 * gigabyte),
  }

  top_up = TopUp { data: gigabyte, price: 6 }
  [
    Plan { name: "Unlimited", monthly_fee: 55, extra_line_fee: 10, data: :unlimited },
    fixed,
    Plan { ..fixed, name: "Top-up 15", top_up },
    Plan {
      ..fixed,
      name: "Day pass 15",
      day_pass: DayPass { data: :up_to(3 * gigabyte), price: 5 },
    },
    Plan {
      ..fixed,
      name: "Rollover 15",
      monthly_fee: 32,
      rollover: Rollover { cycles: 3, order: :allowance_first },
      top_up,
    },
  ]
}

fn family_usage(first_day: Date, last_day: Date) -> List<Usage> {
  first_day.through(last_day).map(date => {
    is_away = date.month == 7 and 6 <= date.day <= 12
    megabytes: u32 = if is_away { 2500 } else if date.weekday() >= 6 { 600 } else { 300 }
    Usage { date, data: megabytes * megabyte, minutes: 25, texts: 12 }
  })
}

fn print_outcomes(plans: [Plan], comparison: Comparison) {
  Console.print("Plan            A year  Slow days")
  for at, outcome in comparison.outcomes {
    total = "${outcome.total}".pad_start(9)
    Console.print("{plans[at].name.pad_end(13)}{total}{"{outcome.slow_days}".pad_start(11)}")
  }
}

fn print_bill(bill: Bill) {
  Console.print("{bill.first_day} to {bill.last_day}")
  print_line("Monthly fee", "${bill.monthly_fee}")
  print_charge("Extra lines", bill.extra_lines)
  print_charge("Top-ups", bill.top_ups)
  print_charge("Day passes", bill.day_passes)
  print_charge("Extra minutes", bill.extra_minutes)
  print_charge("Extra texts", bill.extra_texts)
  print_line("Total", "${bill.total}")

  Console.print("")
  print_data("From the allowance", bill.data.from_allowance)
  print_data("From saved data", bill.data.from_saved)
  print_data("From top-ups", bill.data.from_top_ups)
  print_data("From day passes", bill.data.from_day_passes)
  print_data("Slowed", bill.data.slowed)
}

fn print_charge(label: Str, charge: Charge) {
  if charge.count > 0 { print_line("{label} ({charge.count})", "${charge.cost}") }
}

fn print_data(label: Str, amount: planfit.Kilobytes) {
  if amount > 0 {
    print_line(label, "{(F64(amount) / F64(gigabyte)).to_fixed(1)} GB")
  }
}

fn print_line(label: Str, value: Str) { Console.print("  {label.pad_end(20)}{value.pad_start(9)}") }
