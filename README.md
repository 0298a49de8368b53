# planfit

A Stet package that replays a household's real usage through hundreds of phone plans at once, one plan in each SIMD lane. It returns itemized bills, the days spent at reduced speed, and the cheapest plan that meets the household's needs.

Add it to your project with `stet add PATH/TO/planfit carrier/planfit`, and then:

```stet
import carrier/planfit { Catalog, History, Plan, TopUp, Usage, gigabyte }
import time { Date }

fn main() {
  top_up = TopUp { data: gigabyte, price: 4.50 }
  plans: List<Plan> = [
    Plan { name: "Unlimited", monthly_fee: 60, data: :unlimited },
    Plan { name: "Ten", monthly_fee: 25, joining_fee: 10, data: :up_to(10 * gigabyte), top_up },
  ]

  catalog = Catalog.new(plans)  // Make this once, and use it for every household.

  usage = [Usage { date: Date { year: 2026, month: 2, day: 20 }, data: 12 * gigabyte }]
  history = History.new(Date { year: 2026, month: 1, day: 15 }, cycle_count: 2, usage: usage)
  comparison = catalog.replay(history, lines: 1)

  advice = comparison.advise(current: 0, leaving_fee: 20, limit: :per_cycle(2))
  if advice is :switch(plan, savings) {
    Console.print("{plans[plan].name} saves {savings}")  // Ten saves 31.00
    for bill in comparison.bills(plan) { Console.print("{bill.first_day}: {bill.total}") }
  }
}
```

| Call | What it does |
|-|-|
| `Catalog.new(plans)` | Packs plans into lanes. From then on, a plan is known by its position in `plans`. |
| `History.new(first_day, cycle_count, usage)` | Sorts records, in any order, into monthly cycles. It fails on a record that's outside them, or that takes a cycle past 4.29 TB. |
| `catalog.replay(history, lines)` | Runs every plan, and returns a comparison. It fails only if a total is too large for 64 bits. |
| `comparison.outcomes` | Each plan's total and its counts of slow days. |
| `comparison.bills(plan)` | A bill for each cycle: its charges, where its data came from, what was saved or expired, and which dates were slow. |
| `comparison.cheapest(limit)` | The cheapest plan to join that holds the lines and keeps within the limit on slow days, which is `:per_cycle(n)` or `:in_total(n)`. |
| `comparison.advise(current, leaving_fee, limit)` | `:switch(plan, savings)` or `:stay`. If the current plan doesn't fit and no switch pays, it's `:no_saving(plan)` or `:nothing_fits`. |

Data is in kilobytes, and a household's lines share it. It's drawn from saved data and the allowance (the plan says which is first), then from top-ups, and then from a day pass. The rest is slowed. core/plan.stet has all of a plan's terms, core/bill.stet has a bill's fields, and NOTES.md has the finer rules.

## Demo
In demo/main.stet, a family uses less than 15 GB a month on average, but spends a week away in July. `stet build demo/main.stet -o tmp/demo && tmp/demo` prints:

```text
Plan            A year  Slow days
Unlimited      $900.00          0
Fixed 15       $480.00         21
Top-up 15      $552.00          0
Day pass 15    $585.00          0
Rollover 15    $516.00          0

They're on Unlimited, and accept 2 slow days a month.
Switching to Rollover 15 saves $314.00 after fees.

2026-07-01 to 2026-07-31
  Monthly fee            $32.00
  Extra lines (2)        $10.00
  Top-ups (2)            $12.00
  Total                  $54.00

  From the allowance    15.0 GB
  From saved data        9.9 GB
  From top-ups           1.6 GB
```

## Speed
`stet build bench/review.stet -o tmp/review && tmp/review` times a carrier's review of 100,000 households against 500 plans. Each goes from its records to advice and bills, and one in fifty gets every plan's bills. bench/main.stet times one household with two years of usage, which is 2,924 records. These are the best times on one core of a shared AMD EPYC, whose speed varied by a fifth:

| | AVX-512 | AVX2 |
|-|-|-|
| The review of 100,000 households | 1.4 s | 1.9 s |
| One household: `replay` alone | 6 µs | 13 µs |
| From records to advice and one plan's bills | 12 µs | 19 µs |
| From records to all 12,000 bills | 0.24 ms | 0.25 ms |
| The plain version, to all 12,000 bills | 2.3 ms | 2.3 ms |

The lanes keep only totals, and a plan's bills are worked out when they're asked for. So a comparison takes 24 bytes for each plan, and shares its history, which takes about 1 KB for each cycle.

Lanes hold 32 bits. If a plan's saved data might pass 4.29 TB, or its top-ups 4.29 billion in all, the plans in its vector are run one at a time. So is every plan for a household with that many minutes or texts in all. The answers are the same, but those plans take about ten times as long.

## What's proved
- Given each plan's total and counts of slow days, a switch is advised only if it saves money after the leaving and joining fees, and the plan is open, holds the lines and keeps within the limit on slow days. It's advised whenever there is such a plan, and the savings are exact.
- Given the same, no open plan that fits is cheaper, with its joining fee, than the one that `advise` or `cheapest` names.

Two small steps are proved as well. When a bill draws on saved data and the allowance, the parts and what's left add up to the data that was used. And the multiplication that counts top-ups in the lanes equals a division.

## What's only tested
- Bills, totals and slow days match the plain version to the cent. That's tests/plain.stet, which runs one plan a day at a time. They're compared on generated cases and on bills worked out by hand, and in the built program on up to 20,000 plans or 119,999 cycles.
- A history's cycles add up to exactly the data, minutes and texts that were passed in, and a history that's refused names the first record at fault.
- A plan's total, which the lanes work out, is the sum of its bills.
- Each record lands on its own day, and each unit of it is on one bill under one heading.
- Saved data is never used after it expires, or used twice.
- No top-up or day pass is bought before it's needed, or past the plan's limit.
- A tie goes to the earliest plan.

It's checked at run time that a price isn't negative, that a household has a line, that a top-up, a day pass or a rollover period isn't empty, and that a plan's position is in the catalog. Breaking one of those is the caller's bug, and panics.
