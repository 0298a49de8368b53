# Notes

## Open questions
None.

## Rules that must always hold
1. Every kilobyte, minute and text that I used, at home or abroad, is on exactly one bill, under exactly one heading.
2. My bills are the same, to the cent, as if someone had worked through my history a day at a time.
3. Data that I saved is never used after it expires, or used twice.
4. I'm never charged for a top-up, a travel top-up or a day pass that I didn't need, or for more than the plan's limit.
5. I'm only told to switch if that saves me money after the fees for leaving and joining, against what I'd pay by staying with the data that I've already saved and what's left of my offer.
6. I'm never pointed to a plan that is slow on more days than I allow, or that can't hold all my lines.
7. No plan that I could have, and that meets my needs, is cheaper than the one that I'm shown.
8. Data that I brought into the history is never used after its last day, used twice, or used on another plan.
9. I pay a daily fee only for a day on which that line was used abroad, never twice, and never past the plan's limit.
10. If I used my phone abroad, I'm never pointed to a plan with no roaming.
11. When I join a plan, I pay its introductory fee for just the cycles that it offers, and never on top of the usual fee.
12. A plan's total is the sum of its bills, to the cent.
13. If a switch is to a plan that costs more than mine at their usual fees, I'm told that the savings are temporary.
14. I'm never advised from a cycle that ends after my records do.

## Other rules
- A history is a whole number of monthly cycles. A day or a whole cycle with no record had no use.
- A cycle with more than 4,294,967,295 kilobytes, minutes or texts, at home and abroad together, is refused, and never cut down. A plan's allowance and its cap on saved data have the same limit, but its balance has none.
- A cycle that would start on a day that its month lacks starts on that month's last day, even if it's the history's first. The next one goes back to the billing day.
- Data that was brought into the history is used before any that's saved during it, since it expires sooner, and it counts toward the cap.
- An amount of zero is checked like any other, so it's refused on a plan that saves nothing, or with a wrong last day.
- An entry of saved data with several faults is refused for the first of these: the plan saves nothing, its last day is wrong, that day has too much, or the sum is over the cap.
- Advice puts no value on the saved data that's left at the history's end, and doesn't mention that a switch gives it up.
- Only unused allowance is saved. What's left of a top-up or a travel top-up is lost at the end of its cycle, and what's left of a day pass at the end of its day.
- Saved data is used soonest to expire first, and expires at the end of a cycle. At the cap, new data isn't saved, and doesn't push out the old.
- A plan with unlimited data saves nothing.
- At most one day pass starts in a day, and passes go to the earliest days that need them.
- A day is slow if any of its data was slowed, as at home or past the fair-use limit, and it counts once. A day with no data isn't slow, even if the plan has run out.
- Slowed data is free, and we assume that the household would have used just as much of it.
- Minutes and texts don't roll over. Those past the allowance are charged one by one.
- Prices are whole cents and include any tax, so nothing on a bill is rounded.
- Joining and leaving fees count in the advice, and aren't on any bill or in a plan's total.
- Those fees count once, against the savings of the whole history. So a longer history can turn advice to stay into advice to switch.
- Between plans that cost the same with their joining fees, the one with fewer slow days in the whole history wins, and then the earliest. That's so for either kind of limit on slow days.
- The current plan has to be in the catalog, and can be marked as closed there. If it fits, it wins a tie, however slow it is.
- The current plan is known by its position, and is never named as the plan to move to. A copy of it elsewhere in the catalog is another plan.
- A closed plan, one that can't hold the household's lines, or one with no roaming for a household that was abroad, still gets bills. If it's the current plan, savings are measured against those.
- A record that's passed in twice is counted twice, though its line pays only one daily fee.
- If any plan's total is too large, even a closed one's, the whole replay fails. That goes by a newcomer's totals, even for the current plan.
- A line's number only tells lines apart, and isn't checked against the household's count of lines. All countries are alike.
- A record of nothing isn't use abroad, even if it's marked so. It brings no daily fee, and rules out no plan.
- A daily fee is due even on a day whose data was all slowed. Those past the plan's limit are free, with the same service, and aren't in a bill's count. A fee of zero is counted like any other.
- A cycle's data abroad counts toward the fair-use limit in date order, even if it's slowed. Up to the limit, it's pooled with that day's data at home, so one day pass serves both.
- Data past the fair-use limit draws only on travel top-ups, even on a plan with unlimited data, and never starts a day pass. What they don't cover is slowed.
- Minutes and texts that are charged abroad don't use up the included ones, even at a price of zero.
- On a plan with no roaming, use abroad isn't served. It costs nothing, draws on nothing and makes no day slow. Such a household is never told to stay.
- A household that stays pays the introductory fee for the cycles that it has left, even if that fee is the higher one.
- An offer's cycles are counted from the history's first, whether or not they had any use. It replaces only the monthly fee.
- An introductory fee may be zero, or as much as the usual fee, or more. Its bills are marked either way.
- A fee that's never charged can't make a total too large. So staying can be too large, and advice fail, where a newcomer's total isn't.
