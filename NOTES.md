# Notes

## Open questions
- **Should the current plan start with the data that the household had already saved?** No plan does, and the caller can't pass any in. So the current plan's first bills can have top-ups that were never bought, and a switch can be advised that wouldn't have saved money.
- **Should the billing day be required?** It's optional, so that existing callers still build. One that leaves it out gets the wrong cycles, with no warning, if the history starts in a month that lacks that day.
- **Should a cycle with no records be refused?** It counts as a cycle with no use, so missing records favor small plans.
- **Should `cheapest` count the current plan?** It answers for a newcomer, so it skips a closed plan and adds a joining fee even for the plan that the household has. Only `advise` keeps rule 7 for a household that has a plan.
- **Between plans that cost the same, should the one with fewer slow days win?** The earliest in the catalog does.
- **Is the limit on slow days for each bill, or for the whole history?** SPEC.md doesn't say, so the caller has to choose one.
- **Over what time must a switch pay for itself?** We take the history that was passed in: the fees are counted once, against the savings of all its cycles. So a longer history can turn advice to stay into advice to switch.
- **What if the current plan is too slow, and every plan that fits costs more?** No switch is recommended, since none saves money. The advice still names the cheapest plan that fits.
- **Does anyone use more than 4.29 TB in one cycle?** That's the most kilobytes that a 32-bit lane holds. Such a history is refused, and never cut down. A cycle's minutes and texts have the same limit, 4,294,967,295. Saved data has none, but a plan's allowance and its cap on saved data do.

## Rules that must always hold
1. Every kilobyte, minute and text that I used is on exactly one bill, under exactly one heading.
2. My bills are the same, to the cent, as if someone had worked through my history a day at a time.
3. Data that I saved is never used after it expires, or used twice.
4. I'm never charged for a top-up or a day pass that I didn't need, or for more than the plan's limit.
5. I'm only told to switch if that saves me money after the fees for leaving and joining.
6. I'm never pointed to a plan that is slow on more days than I allow, or that can't hold all my lines.
7. No plan that I could have, and that meets my needs, is cheaper than the one that I'm shown.

## Other rules
- A history is a whole number of monthly cycles. A day with no record had no use, so leave out a cycle that isn't over yet.
- A cycle that would start on a day that its month lacks starts on that month's last day, even if it's the history's first. The next one goes back to the billing day.
- Every plan starts the history with no saved data, including the current one.
- Only unused allowance is saved. What's left of a top-up is lost at the end of its cycle, and what's left of a day pass at the end of its day.
- Saved data is used oldest first, and expires at the end of a cycle. At the cap, new data isn't saved, and doesn't push out the old.
- A plan with unlimited data saves nothing.
- At most one day pass starts in a day, and passes go to the earliest days that need them.
- A day is slow if any of its data was slowed. A day with no data isn't slow, even if the plan has run out.
- Slowed data is free, and we assume that the household would have used just as much of it.
- Minutes and texts don't roll over. Those past the allowance are charged one by one.
- Prices are whole cents and include any tax, so nothing on a bill is rounded.
- Joining and leaving fees count in the advice, and aren't on any bill or in a plan's total.
- The current plan has to be in the catalog, and can be marked as closed there. It wins a tie.
- A closed plan, or one that can't hold the household's lines, still gets bills. If it's the current plan, savings are measured against those.
- A record that's passed in twice is counted twice.
- If any plan's total is too large, even a closed one's, the whole replay fails.
