# Reviews

## 2027-01-09, at a07d220

I read the rules, the readers and the views, and tried the page in Chromium: some 30 small ledgers of bills, journals, refunds and moves, each gap that README.md says can make the buyer overpay, a reloaded ledger, full storage, the claim form's search, and ledgers of up to 40,000 rows. For the proved rules, I made random decisions and undos on 25 random ledgers of bills, and reloaded each. I checked the CSVs of 20 by a separate script. No entry was added back twice or above its amount, no other year's cost from a cited vendor was left out, and profit and price added up to the cent.

I found four bugs. Unless a case says otherwise, the year priced is 2025, the multiple is 5, the one claim is `Lawsuit,100000,AP-7`, and the ledger begins like this:

    Reference,Date,Account,Vendor,Memo,Amount
    R-1,2024-01-05,Rent,Landlord,Rent,1000
    R-2,2025-12-05,Rent,Landlord,Rent,1000
    AP-1,2024-06-01,Legal,Hale,Contract lawsuit,50000
    AP-7,2025-03-10,Legal,Hale,Patent lawsuit,100000

With nothing added, a usual year is $50,000 and the suggestion is $50,000, which is right.

### Bugs, worst first

**1. A moved cost is added back, and is also said to be still in the profit.** Add this journal, and let the claim cite `JE-5#2`:

    JE-5,2025-12-31,Legal,,Reclass,-100000
    JE-5,2025-12-31,Exceptional,,Reclass,100000

- Right: $50,000, as it is if the claim cites `JE-5#2;AP-7`. This is a move by README.md's rule, and 2025 has only one $100,000 of legal cost. Once that's added back, nothing is left to bear a usual year.
- Seen: AP-7 is listed as a similar cost of 2025, the page says "The profit already bears all $50,000 of a usual year", and it suggests **$100,000**. No reversal or move is shown. Following the evidence overpays by $250,000. It's the same if the two rows are JE-1 and JE-2. README.md's limit on citing only a journal is about evidence that's missed, and doesn't cover this.

**2. A cost that was reversed is said to bear a usual year.** Add an ordinary accrual and its reversal:

    JE-1,2025-01-31,Legal,Hale,Accrued legal fees,50000
    JE-2,2025-02-01,Legal,Hale,Accrued legal fees reversed,-50000

- Right: $50,000. The two rows add up to nothing, so the profit bears none of them. The page does give $50,000 if JE-2's memo is "Reverse JE-1", and for a cost and its refund in June and July.
- Seen: "The profit already bears all $50,000 of a usual year", and a suggestion of **$100,000**. JE-1 is listed, and JE-2 isn't shown with the claim at all. Following the evidence overpays by $250,000.

**3. One credit comes off one claim twice.** Add an invoice that no claim cites, and its refund:

    AP-8,2025-06-01,Legal,Hale,Lease advice,50000
    CR-1,2025-07-01,Legal,Hale,Refund of AP-8,-50000

- Right: $50,000, as it is with neither row, or if CR-1's memo is just "Refund". README.md says "No credit comes off one claim twice", and two tickets required it.
- Seen: "Came back later −$50,000", "Spent in a usual year −$50,000", and a suggestion of **$0**. Without CR-1 it's $100,000, so a $50,000 credit lowers it by $100,000. It happens within a bill too: if the claim cites B-1#1 ($80,000), a $5,000 "Refund of B-1#2" lowers the suggestion from $35,000 to $25,000.

**4. A large journal that's reversed line by line hangs the page for minutes.** In place of the rent, add these two rows for each i from 0 to n − 1, with the amount 1000 + i. No claim cites them.

    JE-0,2025-01-27,Wages,Worker i,Accrued pay,AMOUNT
    RV-0,2025-01-28,Wages,Worker i,Reversal of JE-0,-AMOUNT

- Right: a few seconds. With the memo "Reversal of accrual" and n = 10,000, the whole test takes 4 s.
- Seen: 23 s for n = 5,000, and **88 s** for 10,000. At 19,999, which makes 40,000 rows, the page hadn't answered after **450 s**. Twelve monthly journals of 1,600 lines take 28 s, and 20 s more for a reload. README.md says that this work grows, but gives only "a few seconds".

### For the owner to decide

README.md names these gaps. I saw each, and in all but the last the buyer can overpay.

- **A bill that's moved in one sum is added back twice.** B-1 has lines of $80,000 and $5,000. JE-5 credits each, and debits $85,000. Claims on B-1 and JE-5#3 can both be allowed, for $170,000. The first shows the credits and suggests $0, but its limit isn't lowered. Now that bills load whole, this will be a usual way to move one. A cost that's moved twice also keeps both limits.
- **A claim that cites only a move's journal can be "Nothing found".** Take bug 1's rows, and add a $90,000 "Payout for AP-7". The payout and last year's lawsuit are both missed, and $100,000 is suggested.
- **A payout that names a bill can come off the wrong line.** B-1#1 is a $90,000 retainer, and the claim cites B-1#2, an $80,000 lawsuit. An $80,000 "Payout for the patent lawsuit on B-1" is listed, but the limit and the suggestion stay $80,000.
- **A row that's exported twice doubles the bill,** with no warning. An $80,000 invoice then supports a claim of $160,000, as "Nothing found". A bill's own "Total" row, if it has the bill's reference and date, is a line too, and so is another vendor's invoice with the same number and date. Each of those bore a usual year, and lifted the suggestion by $50,000.
- **What's set aside goes with the place.** Set aside A-9#2, flights of $2,000, and load the ledger again with A-9's rows swapped. Its $30,000 lawsuit is now what's set aside, and the suggestion goes from $70,000 to $98,000.
- **A credit can be lost as the file is read,** with no warning. A $90,000 "Payout for AP-7" lowers nothing if its Cr is under the heading "Type". README.md doesn't name two more ways: the columns are "Debit" and "Credit Amount", with 0 for the debit, or the words are under "Description" beside an empty "Memo".
- **A stray row, or quarterly spending, lifts the suggestion.** A $40 taxi in January 2023 makes it $75,000. A quarterly retainer that grows from $10,000 to $25,000 makes it $100,000.
- **A real cost can be allowed nowhere.** Give bug 1's journal the memo "JE-5 reclass", and have one claim cite AP-7 and another JE-5#2. Both limits are $0, though $100,000 was paid.

One small thing, in the form for a claim: a search for B-1 doesn't offer the single row B-1 if 40 lines of B-10 come before it, and a search for B-2#2 offers an earlier AB-2#2 first.
