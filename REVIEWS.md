# Reviews
None of the questions below is still open. The owner changed the rules for the first review's 1, 2 and 4 and the second's 2 and 3, and kept the answers to the rest. README.md and NOTES.md say what holds today.

## 2027-01-09, of a953455
**No bug was found.**

### What was tried
- A built caller was compared with a separate day-by-day model, written for this review in Python, on 16,200 generated households, and on 4,000 more without AVX-512. Every field and slow date of about 4.8 million bills matched, as did the outcomes, the advice, and each refusal's reason and position.
- Those cases mixed offers, rollover, brought data, top-ups, passes and use abroad. They had billing days 28 to 31, leap years, shuffled records, many ties, catalogs of 0 to 75 plans, and amounts and prices at the edges of 32 and 64 bits.
- The ticket's seven cases, the demo, and the README's first example through `stet add` give the stated answers. Histories in the years 0 and 9999, absurd counts of cycles and nine kinds of caller's mistake end as the README says.
- Nothing was slow. 200,000 plans replay in under 10 ms, even if all tie, and 2 million shuffled records from abroad make a history in 62 ms. Offers cost no time. Giving 500 plans their own pass sizes or long rollover periods takes about three times as long.

### For the owner to decide
These are documented, and so aren't counted as bugs, but each gives advice that could cost a household money, with no warning. Welcome is $30 a month, or $10 for a newcomer's first 3 cycles, and Flat is $22. There are no joining or leaving fees.

1. **Should a household be able to say that some of its offer is left?** One that has just joined Welcome is told, over six cycles, to switch to Flat and save $48. Staying would really cost $120 and Flat $132, so it loses $12. This is the open question in NOTES.md.
2. **Should advice say when the savings end with the offer?** A household on Flat with three cycles of history is told that Welcome saves $36. From the fourth month it pays $8 more, and it's $36 worse off after a year. The ticket asks for just the history's cycles to be billed, but also objects to "savings that stop in the fourth month".
3. **Should a household be pointed to its own plan's offer?** For one on Welcome, over six cycles, `cheapest` names Welcome for its newcomer's total of $120, though staying costs $180 and Flat $132. `advise` gets that right. But if Welcome is listed twice, it advises a switch to the copy, to save $60.
4. **Should `saved` have to be passed?** Take a $20 plan for 10 GB with rollover and $10 top-ups of 1 GB, 5 GB saved, and 15 GB used in the first of six cycles. With `saved`, the advice is to stay. Without it, it's to switch to a $25 plan for 20 GB and save $20, which really loses $30.
5. **Should records that look wrong be refused?** These use that $20 plan without rollover.
   - A 6 GB record that's passed in twice turns advice to stay into a switch to the $25 plan that "saves" $15, and loses $5.
   - A household on a $26 plan for 20 GB uses 11 GB in each of two cycles. If the second cycle's records are missing, it's told that the $20 plan saves $2, though it costs $8 more.
   - A household of one line whose records abroad are marked as lines 1, 2 and 3 pays three daily fees for one day.

## 2027-01-09, second review, of a66e12c
**No bug was found.**

### What was tried
- A built caller was compared with a new day-by-day model in Python, on these kinds of case. Every field and slow date of about 5.8 million bills matched, as did the outcomes, the advice and the refusals.
  - Day passes, which the proofs leave out: all 6,561 ways to use 0 to 2 kilobytes at home and abroad on four days, on each of 384 plans.
  - 600 histories of 30 to 400 cycles, with rollover that lasts 1 to 69 cycles or never expires, and allowances of up to 1.5 TB.
  - Catalogs of 500 to 3,000 plans, with many different pass sizes and numbers of included minutes.
  - 8,000 households whose records or saved data often had several faults at once, or whose totals were too large.
- Samples of those gave the same answers in a development build, in JavaScript, in Wasm and under Valgrind. A caller builds for ARM Linux, but wasn't run there, and macOS wasn't tried. `stet release` passes.
- Through `stet add`, 200,000 replays on four cores that shared a catalog, histories and a comparison gave the same answers as on one. Bills can be written as JSON, and a price written as half a cent doesn't build.
- The README's sizes hold, and the four benchmarks are near its figures. Memory didn't grow over 300,000 households, with refusals among them. 20,000 plans that each have their own pass size, over 1,200 cycles, take 125 ms and 100 MB.

### For the owner to decide
These follow the documented rules, and so aren't counted as bugs, but each gives advice that could cost a household money, with no warning. There are no joining or leaving fees, and in the last three the household is on a $45 plan with unlimited data and free roaming.

1. **Should advice mention the saved data that a switch gives up?** A household pays $30 for 10 GB that rolls over for 12 cycles, and uses 5 GB in each of six. It's told that a $29 plan for 10 GB without rollover saves $6, and nothing in the advice says that it now holds 30 GB. Both plans have top-ups of 1 GB for $10. If it uses 20 GB in the next cycle, it pays $129 where staying costs $30.
2. **Should the README say that a record can't stand for more than a day?** Only a comment on `Usage` suggests it. The household uses 1 GB on each day of April, which is passed in as one record of 30 GB.
   - A $20 plan for 10 GB shows 1 slow day where there'd be 20, and is advised to a household that allows 2.
   - With unlimited day passes at $3, that plan "saves" $22, but really costs $35 more.
3. **Should a cycle that isn't over be refused?** NOTES.md says to leave it out, but the README doesn't. With the first ten days of that April, a $20 plan for 10 GB with top-ups of 1 GB for $10 "saves" $25. Over the whole month it costs $175 more. This is like the missing records above, but happens to any caller that passes everything up to today.
4. **Should a record have to say whether it was abroad?** If a week abroad at 1 GB a day isn't marked, the household is told to switch to a $20 plan for 20 GB with no roaming, and save $25. With the marks, it's told to stay. A caller that was written before use abroad was added marks nothing.
