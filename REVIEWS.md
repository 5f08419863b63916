# Reviews

These are as they were written. Bugs 1, 2, 3, 5 and 7 have since been fixed, and README.md's limits say what's still open.

## 2027-01-09, at a07d220

I read the rules, the readers and the views, and tried the page in Chromium: some 30 small ledgers of bills, journals, refunds and moves, each gap that README.md says can make the buyer overpay, a reloaded ledger, full storage, the claim form's search, and ledgers of up to 40,000 rows. For the proved rules, I made random decisions and undos on 25 random ledgers of bills, and reloaded each. I checked the CSVs of 20 by a separate script. No entry was added back twice or above its amount, no other year's cost from a cited vendor was left out, and profit and price added up to the cent.

I found four bugs. Unless a case says otherwise, the year priced is 2025, the multiple is 5, the one claim is `Lawsuit,100000,AP-7`, and the ledger begins like this:

    Reference,Date,Account,Vendor,Memo,Amount
    R-1,2024-01-05,Rent,Landlord,Rent,1000
    R-2,2025-12-05,Rent,Landlord,Rent,1000
    AP-1,2024-06-01,Legal,Hale,Contract lawsuit,50000
    AP-7,2025-03-10,Legal,Hale,Patent lawsuit,100000

With nothing added, a usual year is $50,000 and the suggestion is $50,000, which is right.

### Bugs, worst first

**1. A moved cost is added back, and is also said to be still in the profit.** Add this journal, and let the claim cite `JE-5#2`:

    JE-5,2025-12-31,Legal,,Reclass,-100000
    JE-5,2025-12-31,Exceptional,,Reclass,100000

- Right: $50,000, as it is if the claim cites `JE-5#2;AP-7`. This is a move by README.md's rule, and 2025 has only one $100,000 of legal cost. Once that's added back, nothing is left to bear a usual year.
- Seen: AP-7 is listed as a similar cost of 2025, the page says "The profit already bears all $50,000 of a usual year", and it suggests **$100,000**. No reversal or move is shown. Following the evidence overpays by $250,000. It's the same if the two rows are JE-1 and JE-2. README.md's limit on citing only a journal is about evidence that's missed, and doesn't cover this.

**2. A cost that was reversed is said to bear a usual year.** Add an ordinary accrual and its reversal:

    JE-1,2025-01-31,Legal,Hale,Accrued legal fees,50000
    JE-2,2025-02-01,Legal,Hale,Accrued legal fees reversed,-50000

- Right: $50,000. The two rows add up to nothing, so the profit bears none of them. The page does give $50,000 if JE-2's memo is "Reverse JE-1", and for a cost and its refund in June and July.
- Seen: "The profit already bears all $50,000 of a usual year", and a suggestion of **$100,000**. JE-1 is listed, and JE-2 isn't shown with the claim at all. Following the evidence overpays by $250,000.

**3. One credit comes off one claim twice.** Add an invoice that no claim cites, and its refund:

    AP-8,2025-06-01,Legal,Hale,Lease advice,50000
    CR-1,2025-07-01,Legal,Hale,Refund of AP-8,-50000

- Right: $50,000, as it is with neither row, or if CR-1's memo is just "Refund". README.md says "No credit comes off one claim twice", and two tickets required it.
- Seen: "Came back later −$50,000", "Spent in a usual year −$50,000", and a suggestion of **$0**. Without CR-1 it's $100,000, so a $50,000 credit lowers it by $100,000. It happens within a bill too: if the claim cites B-1#1 ($80,000), a $5,000 "Refund of B-1#2" lowers the suggestion from $35,000 to $25,000.

**4. A large journal that's reversed line by line hangs the page for minutes.** In place of the rent, add these two rows for each i from 0 to n − 1, with the amount 1000 + i. No claim cites them.

    JE-0,2025-01-27,Wages,Worker i,Accrued pay,AMOUNT
    RV-0,2025-01-28,Wages,Worker i,Reversal of JE-0,-AMOUNT

- Right: a few seconds. With the memo "Reversal of accrual" and n = 10,000, the whole test takes 4 s.
- Seen: 23 s for n = 5,000, and **88 s** for 10,000. At 19,999, which makes 40,000 rows, the page hadn't answered after **450 s**. Twelve monthly journals of 1,600 lines take 28 s, and 20 s more for a reload. README.md says that this work grows, but gives only "a few seconds".

### For the owner to decide

README.md names these gaps. I saw each, and in all but the last the buyer can overpay.

- **A bill that's moved in one sum is added back twice.** B-1 has lines of $80,000 and $5,000. JE-5 credits each, and debits $85,000. Claims on B-1 and JE-5#3 can both be allowed, for $170,000. The first shows the credits and suggests $0, but its limit isn't lowered. Now that bills load whole, this will be a usual way to move one. A cost that's moved twice also keeps both limits.
- **A claim that cites only a move's journal can be "Nothing found".** Take bug 1's rows, and add a $90,000 "Payout for AP-7". The payout and last year's lawsuit are both missed, and $100,000 is suggested.
- **A payout that names a bill can come off the wrong line.** B-1#1 is a $90,000 retainer, and the claim cites B-1#2, an $80,000 lawsuit. An $80,000 "Payout for the patent lawsuit on B-1" is listed, but the limit and the suggestion stay $80,000.
- **A row that's exported twice doubles the bill,** with no warning. An $80,000 invoice then supports a claim of $160,000, as "Nothing found". A bill's own "Total" row, if it has the bill's reference and date, is a line too, and so is another vendor's invoice with the same number and date. Each of those bore a usual year, and lifted the suggestion by $50,000.
- **What's set aside goes with the place.** Set aside A-9#2, flights of $2,000, and load the ledger again with A-9's rows swapped. Its $30,000 lawsuit is now what's set aside, and the suggestion goes from $70,000 to $98,000.
- **A credit can be lost as the file is read,** with no warning. A $90,000 "Payout for AP-7" lowers nothing if its Cr is under the heading "Type". README.md doesn't name two more ways: the columns are "Debit" and "Credit Amount", with 0 for the debit, or the words are under "Description" beside an empty "Memo".
- **A stray row, or quarterly spending, lifts the suggestion.** A $40 taxi in January 2023 makes it $75,000. A quarterly retainer that grows from $10,000 to $25,000 makes it $100,000.
- **A real cost can be allowed nowhere.** Give bug 1's journal the memo "JE-5 reclass", and have one claim cite AP-7 and another JE-5#2. Both limits are $0, though $100,000 was paid.

One small thing, in the form for a claim: a search for B-1 doesn't offer the single row B-1 if 40 lines of B-10 come before it, and a search for B-2#2 offers an earlier AB-2#2 first.

## 2027-01-09, a second review, at 5970dda

I looked where the first review didn't, in Chromium, on the release build: some 20 layouts of the two files, two tabs at once, two claims that lean on one cost, part years, and the memo as a PDF on Letter paper. I found four more bugs. They're numbered on from the first review's, which are still open, and they start from its ledger and claim, with a reported profit of $1,000,000.

These held: the keys behind each dialog, the multiple as it's typed in four languages, editing a claim or the year after a decision, replacing a review and opening it again from its file, and loading the ledger again with its credits in another order. So did speed. With 200,000 rows, 60 claims on 40,000 rows, claims that cite 3,000 entries, or 300 overlapping claims, no step took much over 10 s.

### Bugs, worst first

**5. A form for the terms undoes another tab's correction.** Open "Edit the terms" in one tab. In a second, correct the reported profit to $800,000, and save. Back in the first, change only the multiple, to 6, and save.

- Right: a price of $4,800,000, or a word that the terms have changed. The first tab had heard of the correction, and showed $800,000 behind its form. other_tabs.tests has the rule that one tab must never erase another's work.
- Seen: the profit is $1,000,000 again in both tabs, and the price is **$6,000,000**, with no warning. Only the first tab can undo it.

**6. An amount that's split at its comma is accepted, if the other rows leave off their last cell.** Let the heading end `Debit,Credit` in place of `Amount`, and write AP-1's amount as `52,500`, without quotes. Change no other row.

- Right: the file is refused, and line 4 is named. README.md says so of a row "with a spare comma that other rows lack". With the amount in quotes, the same file is accepted, and the suggestion is $47,500.
- Seen: it's accepted, and last year's lawsuit is a **credit of $448**. The claim is "Nothing found", and **$100,000** is suggested. If the heading ends `Amount,Notes`, a cost of `50,000` is read as $50.

**7. A form for one claim replaces or removes a different one.** Add these rows, and a second claim, `Trip,5000,T-1`:

    F-1,2025-08-01,Repairs,Brandt,Flood repairs,40000
    T-1,2025-08-02,Travel,Air,Flights,5000

Open Trip's form in one tab. In a second, remove Trip, add a claim "Flood" that cites F-1, allow all of it, and write a note. Back in the first, press Save, or "Remove the claim".

- Right: Flood keeps its $40,000 and its note, since the form was never about it.
- Seen: either way, **Flood is gone** from both tabs, and the price falls from $5,200,000 to $5,000,000. After Save, Trip is back, with Flood's note, and is marked "Decide again".

**8. The printed memo cuts off the priced year.** Load a ledger of just six rows, `S-2020,2020-09-30,Wages,Paywell,Severance,129000.55` and the same for each year to 2025. Let the claim be `Severance,100000,S-2025` and the profit $2,840,000, and print the memo.

- Right: the claim's chart has every year whole, since paper can't scroll.
- Seen: it's printed with a scroll bar, and ends partway through 2025's column, at "$129,". With ten years of $1,290,000.55, the last four are missing, and so is the cost that's claimed. The lists below it are whole. On the same page, the labels of the bridge's axis are printed over each other, as "$2,820,000$2,840,000$2,860,000".

### For the owner to decide

I saw each of these, and in all but the last the buyer can overpay. None is among README.md's "limits that remain".

- **A payout that's dated before the invoice isn't shown.** Leave out AP-1, and add `CR-1,2025-03-01,Legal,Granite Mutual,Insurer payout for patent lawsuit,-90000`. The claim is "Nothing found", and $100,000 is suggested. Dated nine days later, the credit is a reversal, and the suggestion is $10,000. That's README.md's rule, but insurers do pay in advance.
- **Following the evidence gives a price that depends on the order.** Add F-1, as in bug 7 but for $50,000. Lawsuit cites `AP-7;F-1`, and a claim "Flood", for $50,000, cites F-1. From the top of the queue the price is $5,750,000, and with Flood first it's $5,500,000. F-1 bears Lawsuit's usual year, and is then added back. Only Lawsuit's own screen and its worksheet in the memo show that its suggestion has since fallen.
- **One cost bears two claims' usual years.** Add severances from Paywell, in Wages, of $50,000 in 2024 and $100,000 in 2025, and a claim for the second. Add an uncited $50,000 "Advice on severance" from Hale in 2025. Each claim says that the profit bears all $50,000 of its usual year, and both are supported in full. That leaves $50,000 in the profit for usual years of $100,000.
- **A cost that's still being paid every month is mostly supported.** Hosting is $10,000 a month from January 2025 to March 2026, and the seller claims 2025's $120,000. With no other rows, the page says "$30,000 in 3 months makes $30,000 in a usual year", and suggests $90,000. A test asks for this, but README.md calls a usual year the "average for twelve months", which would give $0. With monthly rent back to 2022, the suggestion is $110,769.
- **Of two columns that fit, one is taken without a word.** With "Net" of $100,000 and a gross "Amount" of $120,000, all $120,000 can be added back, though the tax may never have been a cost. "Date" wins over a "Posting date" in the next year. In the claims' file, an "Amount" of $100,000 wins over an "Amount claimed" of $30,000.
- **Three more ways to misread a ledger give no warning.** A row that lacks a comma takes its amount from a "Balance" column after it. Ditto marks (") for the vendor in two rows make them one entry, which lost AP-1's $50,000. Amounts in $ and in ₹ are taken for the same money.
- **Of several files that are dropped at once, only the first is read.** With a file for each year, the form turns green and gives that one's dates. It doesn't say that the others were left out.
- **Raising a claim refuses the rise.** Allow all $100,000, and then edit the claim to $140,000, with another invoice. The page says "$40,000 refused" and "$0 to decide", though nobody decided that.
