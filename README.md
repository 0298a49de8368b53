# planfit

A Stet package that replays a household's real usage through hundreds of phone plans at once, one plan in each SIMD lane. It returns itemized bills, the days spent at reduced speed, and the cheapest plan that meets the household's needs.

Add it to your project with `stet add PATH/TO/planfit carrier/planfit`, and then:

```stet
import carrier/planfit { Catalog, History, Plan, Rollover, SavedAmount, TopUp, Usage, gigabyte }
import time { Date }

fn main() {
  top_up = TopUp { data: gigabyte, price: 4.50 }
  rollover = Rollover { cycles: 3, order: :saved_first }
  plans: List<Plan> = [
    Plan { name: "Five", monthly_fee: 45, data: :up_to(5 * gigabyte), rollover, top_up },
    Plan { name: "Ten", monthly_fee: 25, joining_fee: 10, data: :up_to(10 * gigabyte), top_up },
  ]

  catalog = Catalog.new(plans)  // Make this once, and use it for every household.

  usage = [Usage { date: Date { year: 2026, month: 2, day: 20 }, data: 12 * gigabyte }]
  first_day = Date { year: 2026, month: 1, day: 15 }
  covered_through = Date { year: 2026, month: 3, day: 20 }  // The records are complete up to here.
  history = History.new(
    first_day, cycle_count: 2, usage: usage, billing_day: 15, covered_through: covered_through,
  )
  comparison = catalog.replay(history, lines: 1)

  // This is what the household had saved on its current plan as the history began.
  saved = [SavedAmount { data: gigabyte, last_day: Date { year: 2026, month: 3, day: 14 } }]
  advice = comparison.advise(
    current: 0, leaving_fee: 20, limit: :per_cycle(2), saved: saved, offer_cycles_left: 0,
  )
  if advice is :switch(plan, savings, is_temporary) {
    Console.print("{plans[plan].name} saves {savings}")  // Ten saves 5.50
    if is_temporary { Console.print("but it costs more at the usual fees") }
    for bill in comparison.bills(plan) { Console.print("{bill.first_day}: {bill.total}") }
  }
}
```

| Call | What it does |
|-|-|
| `Catalog.new(plans)` | Packs plans into lanes. From then on, a plan is known by its position in `plans`. |
| `History.new(first_day, cycle_count, usage, billing_day, covered_through)` | Sorts records, in any order, into monthly cycles. It fails on a record that's outside them, or that takes a cycle past 4.29 TB at home and abroad together, and if no cycle of that billing day starts on `first_day`. Otherwise it fails with `:unfinished_cycle` if the last cycle ends after `covered_through`. |
| `catalog.replay(history, lines)` | Runs every plan for a newcomer, who has nothing saved and gets any introductory offer, and returns a comparison. It fails only if a total is too large for 64 bits. |
| `comparison.outcomes` | Each plan's total and its counts of slow days. |
| `comparison.bills(plan)` | A bill for each cycle: its charges, where its data came from, what was saved or expired, and which dates were slow. |
| `comparison.cheapest(limit)` | The cheapest plan to join that holds the lines, has roaming if anything was used abroad, and keeps within the limit on slow days, which is `:per_cycle(n)` or `:in_total(n)`. It doesn't know the household's current plan, which may be cheaper to keep. |
| `comparison.staying(current, saved, offer_cycles_left)` | The `outcome` and the `bills()` of staying on the current plan, with the data that was saved on it and what's left of its offer. It fails with a `SavedDataError`, or else with `TooManyOfferCycles`, or else if the total is too large. |
| `comparison.advise(current, leaving_fee, limit, saved, offer_cycles_left)` | `:switch(plan, savings, is_temporary)` or `:stay`, measured against `staying`. If the current plan doesn't fit and no switch pays, it's `:no_saving(plan)` or `:nothing_fits`. It never names the current plan, and fails just when `staying` does. |

Pass the household's own billing day, and not `first_day`'s. One that's billed on the 31st has cycles that start on February 28 and April 30.

Pass all of its records. A cycle with none counts as a cycle with no use, so missing records favor small plans.

A record holds at most one day's use. A longer total is billed as if it was all used on its date, which hides slow days and day passes, and nothing can detect that. On a 10 GB plan, 1 GB on each day of April has 20 slow days, but one record of 30 GB shows just one.

Pass the last day that those records cover in full as `covered_through`, and leave out any cycle that ends after it, with its records. That day may be past the history's end, and changes no bill.

Pass the data that it had saved as the history began, too. An empty list says that it had none. Only staying keeps that data, so show the current plan's bills from `staying`, and not from `comparison.bills`.
- There may be any number of amounts, in any order, and each may be zero or larger than the allowance.
- An amount's `last_day` has to end a billing cycle. If the plan keeps data for N cycles, that's one of the first N from the history's start, even one past its end. Otherwise it's `:wrong_last_day`.
- Amounts with the same last day add up, to at most 4,294,967,295 kilobytes (`:too_much_for_one_day`). Their sum has to be within the plan's cap (`:over_cap`).
- A plan with no rollover, or with unlimited data, takes only an empty list (`:plan_saves_nothing`).
- Each of those errors has the position of the first entry at which the list goes wrong.

Data is in kilobytes, and a household's lines share it. It's drawn from saved data and the allowance (the plan says which is first), then from top-ups, and then from a day pass. The rest is slowed. core/plan.stet has all of a plan's terms, core/bill.stet has a bill's fields, and NOTES.md has the finer rules.

## Introductory offers
This plan is $10 a month for a newcomer's first three cycles, and then $30:

```stet
intro_offer = IntroOffer { monthly_fee: 10, cycles: 3 }
plan = Plan { name: "Welcome", monthly_fee: 30, intro_offer, data: :up_to(10 * gigabyte) }
```

The cycles are counted from the history's first, and only the monthly fee is replaced. A bill's `monthly_fee` is the one that was charged, and `is_introductory` says whether that was the offer's.

A household that's already on a plan gets only the rest of its offer. So `staying` and `advise` take `offer_cycles_left`, which is how many cycles of it the household has left, and would give up by switching. Staying pays the introductory fee for that many cycles from the history's first, and those bills are marked. Show the current plan's total from there, and not from `outcomes`.

The count may be more than the history has. More than the plan's offer has is refused with `TooManyOfferCycles`, as is any but 0 on a plan with no offer.

Advice to switch says whether its savings are temporary, so tell the household if they are. They are just when the new plan's bills would come to more than those of staying, with both at their usual monthly fees throughout. Joining and leaving fees don't count in that, and the saved data still counts for staying. It goes by the history, and isn't a forecast. It never changes which plan is named, its savings, or whether advice fails.

## Use abroad
Mark each record from abroad with the line that used it, from 1 to 32, and give each plan that works there its `roaming`. A record that isn't marked is billed as at home.

```stet
record = Usage { date, data: gigabyte, minutes: 12, line_abroad: 2 }
roaming = Roaming {
  daily_fee: 10,
  max_daily_fees: :up_to(12),
  fair_use: :up_to(4 * gigabyte),
  travel_top_up: TopUp { data: gigabyte, price: 6, per_cycle: :up_to(2) },
  minutes: :charged(0.50),  // Texts are left as `:as_at_home`.
}

plan = Plan { name: "Travel", monthly_fee: 30, data: :up_to(10 * gigabyte), roaming }
```

| Use abroad | Where it is on a bill |
|-|-|
| Each line's days with any use, up to `max_daily_fees` | `daily_fees` |
| Data up to `fair_use`, and minutes and texts that are `:as_at_home` | Under the same headings as use at home |
| Data past `fair_use` | `data.from_travel_top_ups`, which `travel_top_ups` pays for, and then `data.slowed_past_fair_use` |
| Minutes and texts that are `:charged` | `minutes_abroad` and `texts_abroad` |
| All of it, on a plan with no roaming | `data.not_served`, `minutes_not_served` and `texts_not_served` |

Each limit is for one cycle and the whole household. A plan with no roaming still gets bills and an outcome, in which use abroad is free, but it doesn't fit a household that used anything there. So choose by `cheapest` or `advise`, and not by the lowest total.

## Demo
In demo/main.stet, a family uses less than 15 GB a month on average, but spends a week away in July. `stet build demo/main.stet -o tmp/demo && tmp/demo` prints:

```text
Plan            A year  Slow days
Unlimited      $900.00          0
Fixed 15       $480.00         21
Top-up 15      $552.00          0
Day pass 15    $585.00          0
Rollover 15    $516.00          0

They're on Unlimited, and accept 2 slow days a month.
Switching to Rollover 15 saves $314.00 after fees.

2026-07-01 to 2026-07-31
  Monthly fee            $32.00
  Extra lines (2)        $10.00
  Top-ups (2)            $12.00
  Total                  $54.00

  From the allowance    15.0 GB
  From saved data        9.9 GB
  From top-ups           1.6 GB
```

## Speed
`stet build bench/review.stet -o tmp/review && tmp/review` times a carrier's review of 100,000 households against 500 plans. Each goes from its records to advice and bills, and one in fifty gets every plan's bills. bench/main.stet times one household with two years of usage, which is 2,924 records. These are the best times on one core of a shared AMD EPYC, whose speed varied by a fifth:

| | AVX-512 | AVX2 |
|-|-|-|
| The review of 100,000 households | 1.4 s | 1.9 s |
| One household: `replay` alone | 6 µs | 13 µs |
| From records to advice and one plan's bills | 12 µs | 19 µs |
| From records to all 12,000 bills | 0.24 ms | 0.25 ms |
| The plain version, to all 12,000 bills | 2.3 ms | 2.3 ms |

bench/abroad.stet times the same household when it's abroad for four weeks a year. On a shared Intel Xeon, that takes this many times as long as the same use at home:

| Trips a year | 1 | 2 | 4 | 14 |
|-|-|-|-|-|
| `replay` alone | 1.8 | 1.9 | 2.2 | 2.4 |
| From records to advice and one plan's bills, with AVX-512 | 1.5 | 1.5 | 1.7 | 1.9 |
| The same, with AVX2 | 1.6 | 1.7 | 1.9 | 2.1 |

bench/offers.stet times 500 plans that all have introductory offers. They take the same time as with none, to within the noise of a few percent.

The lanes keep only totals, and a plan's bills are worked out when they're asked for. So a comparison takes 24 bytes for each plan, and shares its history, which takes about 1 KB for each cycle.

Lanes hold 32 bits. If a plan's allowances for as long as its saved data lasts might come to 4.29 TB, or its top-ups to 4.29 billion in all, the plans in its vector are run one at a time. A cap on saved data doesn't help, so that happens to 200 GB a month that never expires, over two years. Every plan is run that way for a household with 4.29 billion minutes or texts in all, or 4.29 TB abroad. The answers are the same, but those plans take about ten times as long.

## What's proved
These hold for any plans, usage, saved data and number of lines. core/rules.stet has the rules on bills in a plan's own terms, and proved.stet has the promises that span several calls.

Day passes are the main gap. How many are bought is proved, but which days get them and how much each covers are only tested. So on a plan with passes, the exact count of slow days is only tested too, and with it whether the plan really keeps within a household's limit.

**Histories**
- A history's cycles are the months of its billing day, and each has exactly the data, minutes and texts that are dated in it. Each kilobyte is on its own day.
- The same goes for the part of that which was abroad. A line counts once for each day on which it used anything there.
- A history is refused only if it doesn't start on its billing day, has no cycles, reaches the last day of the year 9999, has a record outside its cycles, has too much in one of them, or ends after the day that its records cover. That last reason is given just when no other applies.
- No bill ends after that day, so no advice comes from a cycle that does.

**Bills,** both a newcomer's and those of staying
- Every kilobyte, minute and text is on its cycle's bill, under exactly one heading, including top-ups, day passes and use abroad.
- A bill draws no more than the saved data and the allowance have, in the plan's order. It saves the rest of the allowance, up to the cap.
- Saved data is never used after it expires, or used twice. None of it expires early.
- Staying starts with just the saved data that was passed in, and each amount expires on its own last day. A newcomer's bills start with none, so it's never used on another plan.
- At home, and abroad within the fair-use limit, no data is bought or slowed until the allowance and the saved data have run out. Top-ups come next, and one fewer would never have been enough. Then there's one pass for each day that still needs data. Neither goes past the plan's limit.
- Data past the fair-use limit, and no other, draws on travel top-ups, and is slowed only once they've run out. One fewer would never have been enough, and they don't go past the plan's limit.
- A bill has one daily fee for each line and day with use abroad, or the plan's limit if that's fewer. Minutes and texts abroad are all charged if the plan has a price for them, and otherwise none is.
- Without roaming, all use abroad is unserved, and nothing is charged for it. With roaming, none is unserved.
- A bill has slow days just when some of its data was slowed. If it has no passes, their count is exact. Each pass takes at most one day off that count, which never falls below the number of days that were slowed past the fair-use limit.
- A newcomer's bills have the introductory fee, and are marked, for just the offer's cycles, and those of staying for just the cycles that are left. The rest have the usual fee. No bill has both.
- Each charge is at the plan's price, and a bill's total is their sum.

**Outcomes**
- A comparison is of the plans, the history and the number of lines that were passed in.
- Each plan's total and counts of slow days are exactly those of its bills, even if the plan is too large for a lane.
- The total and slow days of staying are those of its bills too. With nothing saved, the slow days are a newcomer's, and so is the total if the plan has no offer, or all of it is left.
- `replay` fails only for a plan whose total really is too large. `staying` fails only if its own total is, for saved data that breaks one of the limits under the table of calls, or for more cycles than the offer has. Those two are always refused, the saved data first.

**Advice,** where a plan fits if it holds the lines, has roaming if it's needed, and its bills keep within the limit on slow days
- A switch is advised just when another open plan fits and costs less than staying, after the leaving and joining fees.
- The savings are exact for the history's cycles, against staying with the saved data and what's left of the offer. They say nothing of later months.
- They're called temporary just when the new plan's bills would come to more than those of staying, with each plan's usual monthly fee on every bill.
- A household that used anything abroad is never pointed to a plan with no roaming, or told to stay on one.
- Whether the current plan fits goes by the slow days of staying. If it does and no switch saves money, the advice is to stay.
- No open plan that fits is cheaper, with its joining fee, than the one that `cheapest` names. The same goes for `advise`, apart from the current plan, which it never names. A tie goes to the plan with fewer slow days in all, and then to the earliest.

**Nothing in the package panics,** unless the caller breaks one of the conditions that are checked at run time, or memory runs out. `stet add` proves that again, which takes a minute or two on four cores.

The bills, the lanes and the code for plans that don't fit a lane are each proved to follow one model, which is core/model.stet. The proofs take the standard library's claims as given, and their lemmas are in core/proofs/.

## What's only tested
- Bills, totals and slow days match the plain version to the cent, including those of staying, of use abroad and of introductory offers. That's tests/plain.stet, which runs one plan a day at a time and shares no code with the model. They're compared on generated cases and on bills worked out by hand, and in the built program on up to 20,000 plans or 119,999 cycles. Advice is compared on generated cases too.
- Passes go to the earliest days that need them, each covers as much as it can, and a day with a pass is slow only if it outruns the pass. The code is proved to follow the model here, but only those tests check the model.
- Which dates a bill lists as slow. The proofs stop at how many there are.
- A history that's refused for anything but an unfinished cycle, or a refused list of saved data, gives the right reason, and the first record or entry at fault. `TotalTooLarge` names the earliest plan, and `TooManyOfferCycles` has the offer's length.
- The lanes run ordinary plans themselves. The proofs would still hold if they left every plan to the slower code.

## What's checked at run time
A price or a limit on slow days isn't negative, a billing day is from 1 to 31, an amount of data is at most 4.29 TB, a household has a line, a line abroad is numbered from 1 to 32, a top-up, a day pass, a rollover period or an offer's period isn't empty, and a plan's position is in the catalog. Breaking one of those is the caller's bug, and panics.
