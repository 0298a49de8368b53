# Notes

## Open questions
- **Is the limit on slow days for each bill, or for the whole history?** SPEC.md doesn't say, so the caller has to choose one.
- **Over what time must a switch pay for itself?** We take the history that was passed in: the fees are counted once, against the savings of all its cycles.
- **What if the current plan is too slow, and every plan that fits costs more?** No switch is recommended, since none saves money. The advice still names the cheapest plan that fits.
- **Does anyone use more than 4.29 TB in one cycle?** That's the most kilobytes that a 32-bit lane holds. Such a history is refused, and never cut down. A cycle's minutes and texts have the same limit, 4,294,967,295. Saved data has none.

## Rules that must always hold
1. Every kilobyte, minute and text that I used is on exactly one bill, under exactly one heading.
2. My bills are the same, to the cent, as if someone had worked through my history a day at a time.
3. Data that I saved is never used after it expires, or used twice.
4. I'm never charged for a top-up or a day pass that I didn't need, or for more than the plan's limit.
5. I'm only told to switch if that saves me money after the fees for leaving and joining.
6. I'm never pointed to a plan that is slow on more days than I allow, or that can't hold all my lines.
7. No plan that I could have, and that meets my needs, is cheaper than the one that I'm shown.
