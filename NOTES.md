# Notes

## Open questions about the spec
None.

## Rules that must always hold
1. Each patch belongs to exactly one gauge, the nearest one downstream, or is marked unmeasured.
2. The subtraction that's printed for a gauge leaves exactly its own area.
3. A treatment is called isolated only when it makes up the required share of a gauge's own area,
   and no gauge is credited with two treatments.
4. A control has no treated ground, and is similar in size to the area that it's paired with.
5. No isolated treatment or control rests on a subtraction whose error is over the limit, and a
   printed error is never less than the worst case.
6. Every treatment is counted once: as isolated, too uncertain, still mixed or unmeasured.
7. A gauge whose own area has two or more treatments, and isolates none, is always listed as still
   mixed.
8. Existing gauges stay put. New ones go only at possible sites, and together they stay within the
   budget.
9. A plan is called the best possible only if no plan within the budget does better.
10. The same files and options always give the same plan, however fast the computer is, and naming a
    reference never changes which new gauges are chosen.
11. Only a gauge that was named is shown as a reference. With `--reference`, each isolated treatment
    either has one as its control, or the report gives a true reason for every reference.
12. A report never presents a count of gauges as money spent.
13. No cost or budget that could have a point between thousands is read as a small number.
14. A treatment cell that README.md says is refused, as a mark for a missing value or as a name for
    a control plot, is never taken for a treatment or for untreated ground.

## Other rules
- A "similar" area is one that's similar in size. Soil, slope and aspect aren't considered.
- A reference isn't marked in the `gauge` column where it isolates a treatment itself. It's passed
  over as its own control, for its treated ground.
- A gauge whose own area is empty neither isolates a treatment nor serves as a control. It's never
  too uncertain, but its figure counts in the subtraction downstream.
- Among plans that tie, the search leans to higher shares and closer controls, but doesn't promise
  the best of those. It doesn't lean to lower errors, once they're within the limit.
- Effort is counted in steps, not by a clock. If the search is cut short, more effort usually gives
  a better plan, but can give a worse one.
- A treatment that takes thousands of new gauges to isolate, or hundreds on the largest networks,
  may be left mixed to keep within `--effort`, even if the budget would pay for them.
- In a subtraction, a name that has a quotation mark, or both a space and any kind of dash, is
  quoted as in CSV, so that a reach called "east - upper" isn't read as two gauges.
- Shares are compared exactly, and printed rounded down.
- Headings, the words in the gauge column and the words for untreated ground may be in any case.
  Spaces around a cell and blank rows are ignored.
- A cell or a heading means what a person sees in it. Control and invisible characters are dropped,
  even the joiners in Persian or in an emoji. Any run of spaces or line breaks is one space, and an
  accent is the same however it was typed. Look-alike letters from different alphabets still differ.
- The headings are the first row that isn't blank. Every later row needs a cell for each, and a
  column that's used can't be there twice.
- A circle is reported at the first reach in the file that's on one, and not at one that only flows
  into it.
- If there's a cost column, every possible site needs a cost, which may be 0.
- A number with too many decimal places is refused, not rounded. A cost, a budget or a ratio may
  have 2. Zeros at the end don't count, except that a cost or a budget is refused if it has exactly
  three places. That goes for a budget that counts gauges too, and for `9.000e3`.
