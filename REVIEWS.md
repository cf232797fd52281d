# Reviews

## 2027-01-06, at 6d18f35
One bug was found.

### Bug: a correction after last year's sale counts this year's credit twice, or not at all
A van is sold in 2026, a credit for the future comes in 2027, and then the van's life is corrected.
Run this book with `--close 2027-03`:

    {"closed_through": "2026-09",
     "policy": {"materiality": 100, "supplier_credits": "future_only", "year_starts": 1},
     "assets": [{"id": "a", "components": [{"id": "van",
       "terms": {"cost": 12000, "start": "2025-01", "life_months": 60, "method": "straight_line"},
       "posted": [{"month": "2026-09", "amount": 4200}]}]}],
     "events": [
       {"id": "sale", "asset": "a", "component": "van", "month": "2026-10",
        "change": {"type": "removal", "proceeds": 5000}},
       {"id": "refund", "asset": "a", "component": "van", "month": "2027-02",
        "change": {"type": "supplier_credit", "amount": 1000}},
       {"id": "fix", "asset": "a", "component": "van", "month": "2027-03",
        "change": {"type": "correction", "life_months": 12}}]}

**The right answer:** the credit of 1,000 adds 1,000 to 2027's profit, and the lines for retained
earnings add up to 0. Whatever its life, the van had cost 7,000 by the end of 2026. NOTES.md's rule 5
says that the books stand where they would have without the error, and the program gives just this
answer for the book that's right from the first (a life of 12, 12,000 posted, and no correction).

**What it did:** February credits gain or loss 1,000, and March credits expense another 1,000. March
also debits retained earnings 7,800 and credits it 6,800. So 2027's profit gains **2,000**, and
retained earnings lose 1,000. It exits with 0, and gives no warning.

**The other way round** (a life of 12 with 12,000 posted, corrected to 60), 2027's profit gains
**nothing**, and the 1,000 ends up in retained earnings. It should again be 1,000 and 0.

Closing in steps gives the same. Each of March's entries, taken alone, follows its rule under Closing
in NOTES.md, so those rules and rule 5 disagree here.

### For the owner to decide
The program does each of these as README.md or NOTES.md says, but each could hurt a user. Unless the
case says otherwise, the component costs 12,000 from 2026-01 over 24 months, straight line, and the
materiality is 100.

1. **Changing `year_starts` after merging gives a wrong split, with no warning.** Close through 2027-06
   with `year_starts` 1, change that to 4, and correct the cost to 14,400. Retained earnings get 3,000
   and expense -1,200. Without merging, they get 1,500 and 300.
2. **Any posting for an earlier year lets a total that spans two years through.** With `year_starts` 1,
   post 500 in 2026-01 and 6,500 in 2027-02, and correct the cost to 14,400 in 2027-03. Retained
   earnings get 6,700 and expense -5,300, with no warning. It should be 1,200 and 200.
3. **An error that cancels out across the years is called immaterial.** Take 120,000 from 2025-07 over
   24 months, fully posted through 2027-06, with `year_starts` 1, and correct the life to 12. There's
   no entry, so 30,000 stays in the wrong year's expense. A month earlier, it goes to retained earnings.
4. **Changing the rule for credits leaves a balance on a component that's gone.** Close 2026 with a
   credit for the future of 2,400 in July and a removal in October, and change the rule to
   `correct_history`. January debits accumulated depreciation and credits expense 500.01. Nothing in
   the journal says that the loss now has to be adjusted by hand.
5. **A book that's kept by hand can be booked twice, with no warning.** A sale without its `booked_in`
   is written off again. And if a booked removal's write-off is listed as a negative posting, all the
   component's depreciation is charged again.
6. **A replacement is charged while its removal is only a forecast.** One of 24,000 from 2026-10 over 24
   months, for a removal in 2027-06, is charged 4,000 in 2027-01, before the journal has its cost.
7. **A catch-up can pass a salvage estimate,** though SPEC.md says "never". Estimate 5,000 in 2027-01,
   and correct the life to 12 in 2027-02. The book value goes to 0, and the report says so. The owner
   accepted this in the ticket for closing, along with the rules behind 4, 6 and 8.
8. **A full refund on a scrapped component refuses the whole book** if it had a salvage value.

### What was tried
- 6,000 generated books, with all the methods, events and policies, and amounts up to 10^15. Of those,
  454 were refused. For the rest, the journal's balances matched the revision, and closing in steps
  matched closing at once. With late events added between closes, merging changed no journal, refusal
  or sum, and left two postings at most.
- 6,000 books that were recorded wrongly, closed and then corrected, each compared with the right book
  by account and by year. 27 differed. All of them had a credit this year after an earlier year's
  removal, as in the bug.
- Odd numbers, months, ids and options; repeated and unknown fields; a file that's empty, cut short,
  doubled or linked; a full disk; the next book piped back in; the calendar's last month; and
  README.md's example of the library. Nothing was wrong, and nothing panicked.
- 50,000 components with lives of 40 years (about 1 GB of memory), 20,000 events on one component,
  30,000 replacements in a chain, and 500,000 postings. Each took under 3 seconds.
