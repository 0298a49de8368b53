# Reviews

## 2027-01-09, of a953455
**No bug was found.**

### What was tried
- A built caller was compared with a separate day-by-day model, written for this review in Python, on 16,200 generated households, and on 4,000 more without AVX-512. Every field and slow date of about 4.8 million bills matched, as did the outcomes, the advice, and each refusal's reason and position.
- Those cases mixed offers, rollover, brought data, top-ups, passes and use abroad. They had billing days 28 to 31, leap years, shuffled records, many ties, catalogs of 0 to 75 plans, and amounts and prices at the edges of 32 and 64 bits.
- The ticket's seven cases, the demo, and the README's first example through `stet add` give the stated answers. Histories in the years 0 and 9999, absurd counts of cycles and nine kinds of caller's mistake end as the README says.
- Nothing was slow. 200,000 plans replay in under 10 ms, even if all tie, and 2 million shuffled records from abroad make a history in 62 ms. Offers cost no time. Giving 500 plans their own pass sizes or long rollover periods takes about three times as long.

### For the owner to decide
These are documented, and so aren't counted as bugs, but each gives advice that could cost a household money, with no warning. Welcome is $30 a month, or $10 for a newcomer's first 3 cycles, and Flat is $22. There are no joining or leaving fees.

1. **Should a household be able to say that some of its offer is left?** One that has just joined Welcome is told, over six cycles, to switch to Flat and save $48. Staying would really cost $120 and Flat $132, so it loses $12. This is the open question in NOTES.md.
2. **Should advice say when the savings end with the offer?** A household on Flat with three cycles of history is told that Welcome saves $36. From the fourth month it pays $8 more, and it's $36 worse off after a year. The ticket asks for just the history's cycles to be billed, but also objects to "savings that stop in the fourth month".
3. **Should a household be pointed to its own plan's offer?** For one on Welcome, over six cycles, `cheapest` names Welcome for its newcomer's total of $120, though staying costs $180 and Flat $132. `advise` gets that right. But if Welcome is listed twice, it advises a switch to the copy, to save $60.
4. **Should `saved` have to be passed?** Take a $20 plan for 10 GB with rollover and $10 top-ups of 1 GB, 5 GB saved, and 15 GB used in the first of six cycles. With `saved`, the advice is to stay. Without it, it's to switch to a $25 plan for 20 GB and save $20, which really loses $30.
5. **Should records that look wrong be refused?** These use that $20 plan without rollover.
   - A 6 GB record that's passed in twice turns advice to stay into a switch to the $25 plan that "saves" $15, and loses $5.
   - A household on a $26 plan for 20 GB uses 11 GB in each of two cycles. If the second cycle's records are missing, it's told that the $20 plan saves $2, though it costs $8 more.
   - A household of one line whose records abroad are marked as lines 1, 2 and 3 pays three daily fees for one day.
