# planfit

planfit helps a phone carrier tell a household whether another plan would suit it better. Average monthly use is a poor guide to that, because one heavy week can trigger top-ups or wipe out saved data. So this Stet package replays the household's real, dated usage through every plan in the carrier's catalog. It returns itemized bills, the days spent at reduced speed, and advice on whether to stay or switch.

## From records to advice and bills
Add the package to your project with `stet add PATH/TO/planfit carrier/planfit`. This program then advises one household, which is on the plan "Five":

```stet
import time { Date }
import carrier/planfit { Catalog, History, Plan, Rollover, SavedAmount, TopUp, Usage, gigabyte }

fn main() {
  // Make the catalog once, and use it for every household.
  top_up = TopUp { data: gigabyte, price: 4.50 }
  rollover = Rollover { cycles: 3, order: :saved_first }
  plans: List<Plan> = [
    Plan { name: "Five", monthly_fee: 45, data: :up_to(5 * gigabyte), rollover, top_up },
    Plan { name: "Ten", monthly_fee: 25, joining_fee: 10, data: :up_to(10 * gigabyte), top_up },
  ]

  catalog = Catalog.new(plans)

  // Sort the household's records into billing cycles, and replay them through every plan.
  history = History.new(
    first_day: Date { year: 2026, month: 1, day: 15 },
    cycle_count: 3,
    usage: [Usage { date: Date { year: 2026, month: 2, day: 20 }, data: 12 * gigabyte }],
    billing_day: 15,
    covered_through: Date { year: 2026, month: 4, day: 20 },
  )
  comparison = catalog.replay(history, lines: 1)

  // Work out what staying would cost, and whether a switch would beat that.
  current = 0
  saved = [SavedAmount { data: gigabyte, last_day: Date { year: 2026, month: 3, day: 14 } }]
  offer_cycles_left: u32 = 0
  own_bills = comparison.staying(current, saved, offer_cycles_left).bills()
  for bill in own_bills {
    Console.print("Staying, from {bill.first_day}: {bill.total}")
  }

  match comparison.advise(
    current,
    leaving_fee: 20,
    limit: :per_cycle(2),
    saved,
    offer_cycles_left,
  ) {
    :switch(plan, savings, is_temporary) => {
      name = plans[plan].name
      for bill in comparison.bills(plan) {
        Console.print("{name}, from {bill.first_day}: {bill.total}")
      }

      Console.print("Switching to {name} saves {savings} after fees.")
      if is_temporary { Console.print("It costs more at the usual monthly fees.") }
      balance = own_bills[own_bills.size - 1].saved.balance
      if balance > 0 {
        Console.print("It gives up {balance.with_commas()} KB of saved data.")
      }
    }

    :stay => Console.print("No switch would save money.")
    :no_saving(plan) => Console.print("{plans[plan].name} would fit, but saves nothing.")
    :nothing_fits => Console.print("No plan fits.")
  }
}
```

It prints:

```text
Staying, from 2026-01-15: 45.00
Staying, from 2026-02-15: 49.50
Staying, from 2026-03-15: 45.00
Ten, from 2026-01-15: 25.00
Ten, from 2026-02-15: 34.00
Ten, from 2026-03-15: 25.00
Switching to Ten saves 25.50 after fees.
It gives up 5,000,000 KB of saved data.
```

## What you have to supply
The catalog's plans are described in core/plan.stet. Data is in kilobytes, and a plan is known by its position in the list that you give to `Catalog.new`. The rest is about the household, and none of these arguments has a default.

| Argument | What it has to be |
|-|-|
| `first_day`, `cycle_count` | These are the day on which the first billing cycle starts, and the number of whole monthly cycles to replay. |
| `billing_day` | This is the household's own billing day, which `first_day` doesn't always tell. One that's billed on the 31st has cycles that start on February 28 and April 30. |
| `usage` | These are all of its records in those cycles, in any order. A day or a cycle with no record counts as having no use, so missing records favor small plans. Each record from abroad has to be marked with its line, or it's billed as at home. |
| `covered_through` | This is the last day that the records cover in full. Leave out any cycle that ends after it, with its records. The day may be past the history's end, and changes no bill. |
| `lines` | This is its number of phones, which all share a plan's allowances. |
| `current` | This is the position of its plan, which has to be in the catalog. |
| `saved` | This is the data that it had saved on that plan as the history began. An empty list says that it had none. |
| `offer_cycles_left` | This is how many cycles of that plan's introductory offer it had left as the history began, or 0. It may be more than the history has. |
| `leaving_fee` | This is what it would pay to leave that plan. |
| `limit` | This is the most slow days that it will put up with, which is `:per_cycle(n)` or `:in_total(n)`. |

**`covered_through` and `offer_cycles_left` are taken on trust.** The package can't tell whether they're true. A day that's too late lets an unfinished cycle pass as a light one, and a wrong count of cycles misprices staying. Either can bring advice to make a switch that loses money.

**A record holds at most one day's use.** A longer total is billed as if it was all used on its date, which hides slow days and day passes, and nothing can detect that. On a 10 GB plan, 1 GB on each day of April has 20 slow days, but one record of 30 GB shows just one.

## What you get back
A plan *fits* a household if it holds its lines, has roaming if anything was used abroad, and keeps within its limit on slow days.

| Call | What it returns |
|-|-|
| `catalog.replay(history, lines)` | It returns a comparison of every plan for a newcomer, who has nothing saved and gets any introductory offer. |
| `comparison.outcomes` | It has each plan's total and its counts of slow days. |
| `comparison.bills(plan)` | It returns a newcomer's bill for each cycle, with its charges, where its data came from, what was saved or expired, and which dates were slow. core/bill.stet describes the fields. |
| `comparison.cheapest(limit)` | It returns the cheapest open plan that fits, counting its joining fee. It doesn't know the household's current plan, which may be cheaper to keep. |
| `comparison.staying(current, saved, offer_cycles_left)` | It returns the `outcome` and the `bills()` of staying on the current plan, with the saved data and what's left of the offer. Show the current plan's total and bills from here, and not a newcomer's. |
| `comparison.advise(current, leaving_fee, limit, saved, offer_cycles_left)` | It returns `:switch(plan, savings, is_temporary)` if another plan that fits costs less than staying, after the leaving and joining fees. Otherwise it returns `:stay` if the current plan fits. If that doesn't, it returns `:no_saving(plan)` with the cheapest that does, or `:nothing_fits`. It never names the current plan. |

A cycle's data is drawn from saved data and the allowance (the plan says which is first), then from top-ups, and then from a day pass. The rest is slowed. At most one pass starts in a day, and passes go to the earliest days that need them. NOTES.md has the finer rules.

**A switch gives up the household's saved data.** Advice counts the saved data that staying would have used during the history, but it puts no price on what's left at the end, and doesn't mention it. The last of staying's bills has that amount in `saved.balance`, so show it with any advice to switch, as the example does. A household can be told that a switch saves $6 while it holds 30 GB, which would have spared it $100 of top-ups in one heavy month.

**Savings can be temporary,** so tell the household when `is_temporary` is true. That's just when the new plan's bills would come to more than those of staying, with both at their usual monthly fees throughout. Joining and leaving fees don't count in that, and the saved data still counts for staying. It goes by the history, and isn't a forecast. It never changes which plan is named, its savings, or whether advice fails.

## What's refused
`History.new` fails with a `HistoryError` if no cycle of the billing day starts on `first_day`, if there are no cycles, or if they reach the last day of the year 9999. It also fails on a record that's outside the cycles, or that takes one past 4,294,967,295 kilobytes (4.29 TB), minutes or texts, at home and abroad together. If none of those applies, it fails with `:unfinished_cycle` if the last cycle ends after `covered_through`.

`replay` fails only with `TotalTooLarge`, if a plan's total in cents is too large for 64 bits.

`staying` and `advise` fail in the same cases as each other, and give the first of these that applies:
1. They fail with a `SavedDataError` if `saved` breaks one of these limits. The error has the position of the first entry at which the list goes wrong. Otherwise there may be any number of amounts, in any order, and each may be zero or larger than the allowance.
   - A plan with no rollover, or with unlimited data, takes only an empty list (`:plan_saves_nothing`).
   - An amount's `last_day` has to end a billing cycle. If the plan keeps data for N cycles, that's one of the first N from the history's start, even one past its end (`:wrong_last_day`).
   - Amounts with the same last day add up, to at most 4,294,967,295 kilobytes (`:too_much_for_one_day`).
   - The sum of all the amounts has to be within the plan's cap (`:over_cap`).
2. They fail with `TooManyOfferCycles` if `offer_cycles_left` is more than the plan's offer has, or isn't 0 on a plan with no offer.
3. They fail with `TotalTooLarge` if the total of staying is too large.

Some mistakes are the caller's bug, and panic instead. A price or a limit on slow days can't be negative, a billing day is from 1 to 31, an amount of data is at most 4.29 TB, a household has at least one line, and a line abroad is numbered from 1 to 32. A top-up, a day pass, a rollover period or an offer's period can't be empty, and a plan's position has to be in the catalog.

## Introductory offers
This plan is $10 a month for a newcomer's first three cycles, and then $30:

```stet
intro_offer = IntroOffer { monthly_fee: 10, cycles: 3 }
plan = Plan { name: "Welcome", monthly_fee: 30, intro_offer, data: :up_to(10 * gigabyte) }
```

The cycles are counted from the history's first, and only the monthly fee is replaced. A bill's `monthly_fee` is the one that was charged, and `is_introductory` says whether that was the offer's.

A household that's already on the plan pays the introductory fee for just its `offer_cycles_left`, and would give those up by switching.

## Use abroad
A record from abroad has the line that used it, from 1 to 32, and a plan that works there has its `roaming`.

```stet
record = Usage { date, data: gigabyte, minutes: 12, line_abroad: 2 }
roaming = Roaming {
  daily_fee: 10,
  max_daily_fees: :up_to(12),
  fair_use: :up_to(4 * gigabyte),
  travel_top_up: TopUp { data: gigabyte, price: 6, per_cycle: :up_to(2) },
  minutes: :charged(0.50),  // Texts are left as `:as_at_home`.
}

plan = Plan { name: "Travel", monthly_fee: 30, data: :up_to(10 * gigabyte), roaming }
```

| Use abroad | Where it is on a bill |
|-|-|
| Each line's days with any use, up to `max_daily_fees` | `daily_fees` |
| Data up to `fair_use`, and minutes and texts that are `:as_at_home` | Under the same headings as use at home |
| Data past `fair_use` | `data.from_travel_top_ups`, which `travel_top_ups` pays for, and then `data.slowed_past_fair_use` |
| Minutes and texts that are `:charged` | `minutes_abroad` and `texts_abroad` |
| All of it, on a plan with no roaming | `data.not_served`, `minutes_not_served` and `texts_not_served` |

Each limit is for one cycle and the whole household. A plan with no roaming still gets bills and an outcome, in which use abroad is free, but it doesn't fit a household that used anything there. So choose by `cheapest` or `advise`, and not by the lowest total.

## Demo
In demo/main.stet, a family uses less than 15 GB a month on average, but spends a week away in July. `stet build demo/main.stet -o tmp/demo && tmp/demo` prints:

```text
Plan            A year  Slow days
Unlimited      $900.00          0
Fixed 15       $480.00         21
Top-up 15      $552.00          0
Day pass 15    $585.00          0
Rollover 15    $516.00          0

They're on Unlimited, and accept 2 slow days a month.
Switching to Rollover 15 saves $314.00 after fees.

2026-07-01 to 2026-07-31
  Monthly fee            $32.00
  Extra lines (2)        $10.00
  Top-ups (2)            $12.00
  Total                  $54.00

  From the allowance    15.0 GB
  From saved data        9.9 GB
  From top-ups           1.6 GB
```

## Speed
The package runs 16 plans at once, one in each lane of the processor's vectors (SIMD).

`stet build bench/review.stet -o tmp/review && tmp/review` times a carrier's review of 100,000 households against 500 plans. Each goes from its records to advice and bills, and one in fifty gets every plan's bills. bench/main.stet times one household with two years of usage, which is 2,924 records. These are the best times on one core of a shared AMD EPYC, whose speed varied by a fifth:

| | AVX-512 | AVX2 |
|-|-|-|
| The review of 100,000 households | 1.4 s | 1.9 s |
| One household: `replay` alone | 6 µs | 13 µs |
| From records to advice and one plan's bills | 12 µs | 19 µs |
| From records to all 12,000 bills | 0.24 ms | 0.25 ms |
| The plain version, to all 12,000 bills | 2.3 ms | 2.3 ms |

bench/abroad.stet times the same household when it's abroad for four weeks a year. On a shared Intel Xeon, that takes this many times as long as the same use at home:

| Trips a year | 1 | 2 | 4 | 14 |
|-|-|-|-|-|
| `replay` alone | 1.8 | 1.9 | 2.2 | 2.4 |
| From records to advice and one plan's bills, with AVX-512 | 1.5 | 1.5 | 1.7 | 1.9 |
| The same, with AVX2 | 1.6 | 1.7 | 1.9 | 2.1 |

bench/offers.stet times 500 plans that all have introductory offers. They take the same time as with none, to within the noise of a few percent.

The lanes keep only totals, and a plan's bills are worked out when they're asked for. So a comparison takes 24 bytes for each plan, and shares its history, which takes about 1 KB for each cycle.

Lanes hold 32 bits. If a plan's allowances for as long as its saved data lasts might come to 4.29 TB, or its top-ups to 4.29 billion in all, the plans in its vector are run one at a time. A cap on saved data doesn't help, so that happens to 200 GB a month that never expires, over two years. Every plan is run that way for a household with 4.29 billion minutes or texts in all, or 4.29 TB abroad. The answers are the same, but those plans take about ten times as long.

## What's proved
A carrier can rely on these for any plans, usage, saved data and number of lines:
- Every kilobyte, minute and text is billed exactly once, at the plan's prices, and a plan's total is the sum of its bills.
- Saved data is never used after it expires, used twice, or used on another plan.
- No top-up or day pass is bought unless it's needed, or past the plan's limit.
- A switch is advised only if it saves money over the history after both fees, and only to a plan that holds the lines, has any roaming that's needed, and has bills within the limit on slow days. No other such plan that's open would save more.
- Nothing panics, unless the caller makes one of the mistakes under "What's refused", or memory runs out.

**Day passes are the main gap.** How many are bought is proved, but which days get them and how much each covers are only tested. So on a plan with passes, the exact count of slow days is only tested too, and with it whether the plan really keeps within a household's limit.

The rest of this section says exactly what's proved. `stet add` proves again that nothing panics, which takes a minute or two on four cores.

**Advice**
- A switch is advised just when another open plan fits and costs less than staying, after the leaving and joining fees.
- The savings are exact for the history's cycles, against staying with the saved data and what's left of the offer. They say nothing of later months.
- They're called temporary just when the new plan's bills would come to more than those of staying, with each plan's usual monthly fee on every bill.
- A household that used anything abroad is never pointed to a plan with no roaming, or told to stay on one.
- Whether the current plan fits goes by the slow days of staying. If it does and no switch saves money, the advice is to stay.
- No open plan that fits is cheaper, with its joining fee, than the one that `cheapest` names. The same goes for `advise`, apart from the current plan, which it never names. A tie goes to the plan with fewer slow days in all, and then to the earliest.

**Bills,** both a newcomer's and those of staying
- Every kilobyte, minute and text is on its cycle's bill, under exactly one heading, including top-ups, day passes and use abroad.
- A bill draws no more than the saved data and the allowance have, in the plan's order. It saves the rest of the allowance, up to the cap.
- Saved data is never used after it expires, or used twice. None of it expires early.
- Staying starts with just the saved data that was passed in, and each amount expires on its own last day. A newcomer's bills start with none, so it's never used on another plan.
- At home, and abroad within the fair-use limit, no data is bought or slowed until the allowance and the saved data have run out. Top-ups come next, and one fewer would never have been enough. Then there's one pass for each day that still needs data. Neither goes past the plan's limit.
- Data past the fair-use limit, and no other, draws on travel top-ups, and is slowed only once they've run out. One fewer would never have been enough, and they don't go past the plan's limit.
- A bill has one daily fee for each line and day with use abroad, or the plan's limit if that's fewer. Minutes and texts abroad are all charged if the plan has a price for them, and otherwise none is.
- Without roaming, all use abroad is unserved, and nothing is charged for it. With roaming, none is unserved.
- A bill has slow days just when some of its data was slowed. If it has no passes, their count is exact. Each pass takes at most one day off that count, which never falls below the number of days that were slowed past the fair-use limit.
- A newcomer's bills have the introductory fee, and are marked, for just the offer's cycles, and those of staying for just the cycles that are left. The rest have the usual fee. No bill has both.
- Each charge is at the plan's price, and a bill's total is their sum.

**Outcomes**
- A comparison is of the plans, the history and the number of lines that were passed in.
- Each plan's total and counts of slow days are exactly those of its bills, even if the plan is too large for a lane.
- The total and slow days of staying are those of its bills too. With nothing saved, the slow days are a newcomer's, and so is the total if the plan has no offer, or all of it is left.
- `replay` fails only for a plan whose total really is too large. `staying` fails only if its own total is, for saved data that breaks one of the limits under "What's refused", or for more cycles than the offer has. Those two are always refused, the saved data first.

**Histories**
- A history's cycles are the months of its billing day, and each has exactly the data, minutes and texts that are dated in it. Each kilobyte is on its own day.
- The same goes for the part of that which was abroad. A line counts once for each day on which it used anything there.
- A history is refused only if it doesn't start on its billing day, has no cycles, reaches the last day of the year 9999, has a record outside its cycles, has too much in one of them, or ends after the day that its records cover. That last reason is given just when no other applies.
- No bill ends after that day, so no advice comes from a cycle that does.

The proofs take the standard library's claims as given, and say nothing about a call that never returns.

## What's only tested
- Bills, totals and slow days match the plain version to the cent, including those of staying, of use abroad and of introductory offers. That's tests/plain.stet, which runs one plan a day at a time and shares no code with the package. They're compared on generated cases and on bills worked out by hand, and in the built program on up to 20,000 plans or 119,999 cycles. Advice is compared on generated cases too.
- Passes go to the earliest days that need them, each covers as much as it can, and a day with a pass is slow only if it outruns the pass. The code is proved to follow the model in core/model.stet here, but only those tests check the model.
- A bill lists the right dates as slow. The proofs stop at how many there are.
- A history that's refused for anything but an unfinished cycle, or a refused list of saved data, gives the right reason, and the first record or entry at fault. `TotalTooLarge` names the earliest plan, and `TooManyOfferCycles` has the offer's length.
- The lanes run ordinary plans themselves. The proofs would still hold if they left every plan to the slower code.

## Where things are
- planfit.stet lists the public names, and proved.stet has the promises that span several calls.
- core/history.stet turns records into cycles, with the parts that it names at its top. One of those is core/abroad.stet, which adds up how much of the use was abroad, whatever the plan.
- core/lanes.stet and its parts work out every plan's total at once. One of those is core/roaming.stet, which applies the plans' roaming terms to that use.
- core/billing.stet itemizes one plan's bills, and core/comparison.stet, core/staying.stet and core/advice.stet answer a caller's questions.
- The bills and the lanes are each proved to follow core/model.stet, which is proved to keep core/rules.stet. Those two and tests/plain.stet repeat the code on purpose, so that one slip can't change both. The lemmas are in core/proofs/, and proofs/ holds searches that the prover has saved.
- tests/ and the .tests files in core/ have the tests that `stet test` runs. test/ has the scripts that `--scripts` adds, which build real programs, among them the example above.

A change has to pass `stet prove --thorough` and `stet test --thorough --scripts`.
