# Notes

## Rules that must always hold
1. Every kilobyte, minute and text that I used, at home or abroad, is on exactly one bill, under exactly one heading.
2. My bills are the same, to the cent, as if someone had worked through my history a day at a time, and a plan's total is their sum.
3. Data that I saved, before the history or during it, is never used after it expires, used twice, or used on another plan.
4. I'm never charged for a top-up, a travel top-up or a day pass that I didn't need, or for more than the plan's limit.
5. I pay a daily fee only for a day on which that line was used abroad, never twice, and never past the plan's limit.
6. When I join a plan, I pay its introductory fee for just the cycles that it offers, and never on top of the usual fee.
7. I'm only told to switch if that saves me money after the fees for leaving and joining, against what I'd pay by staying with the data that I've already saved and what's left of my offer.
8. If a switch is to a plan that costs more than mine at their usual fees, I'm told that the savings are temporary.
9. I'm never pointed to a plan that is slow on more days than I allow, that can't hold all my lines, or that has no roaming if I used my phone abroad.
10. No plan that I could have, and that meets my needs, is cheaper than the one that I'm shown.
11. I'm never advised from a cycle that ends after my records do.

## Other rules
These are the ones that neither SPEC.md nor README.md gives.

**Histories**
- A cycle that would start on a day that its month lacks starts on that month's last day, even if it's the history's first. The next one goes back to the billing day.
- A record that's passed in twice is counted twice, though its line pays only one daily fee.
- A line's number only tells lines apart, and isn't checked against the household's count of lines.
- A record of nothing isn't use abroad, even if it's marked so. It brings no daily fee, and rules out no plan.

**Saved data**
- Saved data expires at the end of a cycle, and is used soonest to expire first, so what was brought into the history goes before any that's saved during it.
- Both count toward the cap. At the cap, new data isn't saved, and doesn't push out the old. With no cap, the balance has no limit, not even the 4.29 TB of other amounts.
- Only unused allowance is saved, and a plan with unlimited data saves nothing. What's left of a top-up or a travel top-up is lost at the end of its cycle, and what's left of a day pass at the end of its day.
- An entry of saved data is checked even if its amount is zero. One with several faults is refused for the first of these: the plan saves nothing, its last day is wrong, that day has too much, or the sum is over the cap.

**Bills**
- A day is slow if any of its data was slowed, as at home or past the fair-use limit, and it counts once. A day with no data isn't slow, even if the plan has run out.
- Slowed data is free, and we assume that the household would have used just as much of it.
- Minutes and texts don't roll over. Those past the allowance are charged one by one.
- Prices are whole cents and include any tax, so nothing on a bill is rounded.
- An introductory fee may be zero, or as much as the usual fee, or more. Either way it's charged and its bills are marked, for staying as for joining, and in cycles with no use too.

**Use abroad**
- All countries are alike.
- A daily fee is due even on a day whose data was all slowed. Those past the plan's limit are free, with the same service, and aren't in a bill's count. A fee of zero is counted like any other.
- A cycle's data abroad counts toward the fair-use limit in date order, even if it's slowed. Up to the limit, it's pooled with that day's data at home, so one day pass serves both.
- The fair-use limit holds even on a plan with unlimited data, and data past it never starts a day pass.
- Minutes and texts that are charged abroad don't use up the included ones, even at a price of zero.
- Use abroad that isn't served draws on nothing, and makes no day slow.

**Totals and advice**
- Joining and leaving fees aren't on any bill or in a plan's total. They count once in the advice, against the savings of the whole history, so a longer history can turn advice to stay into advice to switch.
- A tie between plans goes by the slow days of the whole history, even if the limit on them is for each cycle.
- The current plan is known by its position in the catalog, where it can be marked as closed. A copy of it elsewhere in the catalog is another plan.
- A closed plan, or one that doesn't fit the household, still gets bills. If it's the current plan, savings are measured against those.
- If a newcomer's total is too large on any plan, even a closed one or the current one, the whole replay fails. A fee that's never charged can't make a total too large, so staying can be too large, and advice fail, where a newcomer's total isn't.
