# Was It Really One Time

A business is priced at a multiple of its profit. So its seller wants "one-time" costs added back to that profit, since each dollar raises the price several times over. This page is for the buyer's analyst. It tests each such claim against several years of books, lets her allow all, part or none of it, and charts the steps from the reported profit to the figure that she can defend.

There's no server, and the files never leave the browser.

## Running it, and reviewing a deal

It's written in Stet, whose pages are experimental and have been tried mostly in Chromium.

    stet run --watch    # serves it at http://127.0.0.1:8080
    stet test           # runs the tests
    stet prove          # checks the proofs
    stet release        # writes the site to site/dist

The page opens on an invented deal. To try one of your own, save the company's expenses as `ledger.csv`:

    Reference,Date,Account,Vendor,Memo,Amount
    R-1,2024-01-05,Rent,Landlord,Rent,1000
    R-2,2025-12-05,Rent,Landlord,Rent,1000
    AP-1,2024-06-01,Legal,Hale,Contract lawsuit,50000
    AP-7,2025-03-10,Legal,Hale,Patent lawsuit,100000

Save the seller's claims as `claims.csv`:

    Claim,Amount,Entries,Reason
    Lawsuit,100000,AP-7,It has been settled

1. Press **Load a deal**. Drop `ledger.csv` on **The ledger**, and `claims.csv` on **The seller's claims**.
2. Enter `Tiny Ltd` for the company, `1000000` for the reported profit and `5` for the multiple. The form has already chosen dollars, and the year that ends in December 2025.
3. Press **Start the review**. If you've changed the invented deal, press **Replace it** too.
4. The page asks "Was it really one time?", and answers "No. There are similar costs in the one other year." It lists AP-1, last year's $50,000 lawsuit, so only half of the claim is unusual.
5. Press **Follow the evidence: $50,000**, and then **See the bridge**. It says "You can defend a price of $5,250,000, which is $250,000 less than the seller's."

There are four screens. **Claims** shows each claim with its evidence, and lets you add or edit one. **Bridge** charts the steps to the final figure. **Memo** has those steps with their evidence, as a printed memo or as a CSV file. **Ledger** searches all the expenses. Press `?` for the keyboard's shortcuts.

## The rules

The **ledger** is the company's expenses, and each of its rows is an **entry**. An entry is a **cost** if it's positive, and a **credit**, such as a refund, if it's negative. The **priced year** is the financial year whose profit sets the price. A **claim** asks for an amount to be added back to that profit, and **cites** the entries that it rests on.

The page gives each claim two figures. Its **limit** is the most that you can allow. Its **suggestion** is what the evidence supports, and is only advice, though the page says when you go beyond it. The reported profit plus all that you allow is exactly the final figure.

### The files

The ledger's file has columns for the reference, date, account, vendor, memo and amount, and each row needs a reference. It can have debits and credits in place of the amount. Or it can have marks beside a single amount column, under the heading Dr/Cr, Cr/Dr, D/C or Debit/Credit. Dr, D or Debit is then a cost, and Cr, C or Credit is a credit whatever its sign, in capitals or not. A row with nothing but amounts and a label that begins with "Total" is skipped.

Rows that have the same reference and date are the **lines** of one **bill**, whether or not they're next to each other. Each line is an entry of its own. It's known everywhere by its place among the bill's rows, as B-1#1 and B-1#2 are. A row whose reference is used only once keeps it, even if it has a #, and is no line of any bill.

Rows that are the same in every cell are **repeats**. Columns that the page doesn't read count too, but spaces and quotes around a cell don't, and a missing last cell is blank. The form counts the repeats and names the first five by line. It won't go on until you choose, once for that file, to keep them as lines or leave the later ones out.

If any row can't be read, the file is refused and the row's line is named. That includes a row that has:

- neither a debit nor a credit, any other mark, a blank mark or a negative Dr;
- a spare comma that pushes a cell past the heading's last;
- a reference that was first used on another date;
- a reference that's the name of another bill's line, as B-1#1 is beside two rows of B-1.

The claims' file has columns for the claim, amount, entries and reason. Each needs a title and an amount above zero. A row that cites nothing is skipped if its title is just Total or Totals, or if that's its first word and its amount is the sum of all the claims above it. Any other total, such as "Subtotal", becomes a claim.

A claim's entries are references, such as `AP-1; B-1#2`, in capitals or not. B-1 cites the whole bill, with any credits among its lines, and B-1#2 cites just that line. A line that's cited both ways counts once. A line that doesn't exist is a missing entry, and so is R-3#1 if R-3 has only one row. The form for a claim takes both kinds, and offers a whole bill by its reference or a vendor. A claim is saved as it was written, so if you load the ledger again, B-1 stands for the lines that it has then.

### Similar costs

Two vendors, or two accounts, are the **same** if they differ only in such things as capitals, punctuation and "Inc". A blank one is the same as no other. A **telling word** is an English word that says what a cost was for, unlike "invoice", "March" or anything with a digit. "Write off" and "write down" are each one word, whatever spaces or signs come between their halves, but "write it off" isn't. A claim's words are those of its title and its cited entries' memos.

An entry is **similar** to a claim if it has any of these:

- the same vendor as a cited entry;
- the same account as a cited entry, and either one of the claim's telling words or an amount within a factor of two of that entry's;
- two of the claim's telling words;
- a word for the same kind of cost, as "lawsuit" is for "litigation".

A claim is always shown with its similar costs in other years, including any that it cites, and with those of the priced year that no claim cites. Each says why it was picked. If you think that one is unrelated, you can **set it aside**, and it's then still listed but no longer counts.

### Routine spending

Each of those costs goes into exactly one **group**, with the others that have the same account and the same set of telling words, whoever was paid. Here blank accounts go together, and so do memos with no telling words.

A group is **routine** if it has costs in at least six months of the priced year, and in at least six of some one other year. It's never routine if a cost that the claim cites has the same set of telling words, in any account or year, or if it has a word for the same kind of cost as the claim. Any of a routine group's costs that are more than twice its largest of the priced year aren't routine. They form one group of their own, marked "Unusually large", and the rest stay routine however few are left. Setting entries aside never changes the groups, or which are routine.

### Credits

A credit **names** a cost if its memo has the whole reference, in capitals or not, and whatever punctuation is around it. So `Rev-AP-7` names AP-7, but `AP-70` and `AP-7-1` don't. If a longer reference in the ledger fits, such as AP-7/B, only that one is named, unless it's the credit's own or its bill's. So a credit numbered CR-AP-7 that quotes its own number names AP-7. A memo that has B-1 names each of that bill's costs in order, and B-1#2 names just that line, or the whole bill if there's no such line. A credit that quotes its own bill names that bill's costs after all the others.

A credit **comes off** a cost that it names if both are of the priced year, and the cost's reference has both a letter and a digit. A line goes by its bill's reference for this. Any other reference, such as 1042, can be in a memo by chance, so then the credit also needs the same vendor or account as the cost. Credits come off in the ledger's order, and each is used up on its costs in the order that it names them.

Two kinds of credit are listed with a claim, on its screen and in the printed memo:

- A **reversal** is a credit that names a cited cost, whatever its date, vendor or account, or a similar credit from the first cited cost's date on.
- An **earlier credit** is any other similar credit of the priced year that's dated before the first cited cost, such as the release of an accrual.

### Costs that were moved

A journal can move a cost to another account, and the ledger then has it twice. A **move** is a credit and a cost of the priced year with the same date and amount, in accounts that aren't the same. Its **original** is any cost of that year and amount in the credit's account, dated no later. Once any claim cites the move's cost, decided or not, each claim that cites an original **has the move's credit**, just as if it cited that.

A claim that cites a move's cost and none of its originals is tested as if it cited the original too. It gets the same evidence and the same suggestion, up to its limit, which goes by what's really cited. Of several originals it's the latest, and of one date, the last in the file. This goes for each such move, and again if the original is itself a move's cost. Such an original is among no claim's similar costs of the priced year.

The claim's screen and the printed memo say which entry a cost was moved to or from.

### The limit

A claim **holds** an entry once any of it is added back under that claim, and no other claim can then have any of it. A claim's **own credits** are those of the priced year that it cites or has from a move.

The limit is the cited costs of the priced year that no other claim holds, less the credits that came off them, and less the claim's own credits in full. It's kept between zero and what was asked. No part of a credit comes off one claim twice, however many of its costs, originals or moves the credit belongs to.

What's **left** of a listed credit is the part that has come off no cost, unless it's one of the claim's own, which have nothing left. Only that part can be set aside. The claim's screen says how much of each credit went where.

### The suggestion

A **usual year** is what the similar costs in other years come to for each twelve months. Fewer than twelve months aren't scaled up, so their total is taken as it is. Every year that has an entry counts twelve months, except that the ledger's first begins, and its last ends, with the month of its first or last entry. A year is **thin** if it has fewer than a tenth as many entries a month as the priced year. Its similar costs count but its months don't, and the claim's screen and the printed memo name it.

A claim's **excess** is what it cites beyond its amount, after credits, unless another claim holds that. The suggestion is worked out in three steps, which the page shows as a worksheet:

1. It starts from the limit. If citing an original would have lowered that, as when a payout names it or another claim holds it, the difference is taken off as "Already off the original", and can't be set aside.
2. What's left of the reversals is taken off as "Came back later". It's taken from the excess first, so that a seller who has netted a payout doesn't lose it again.
3. A usual year is taken off, down to zero, so far as the profit doesn't already **bear** it. The profit bears the rest of the excess. It also bears the priced year's similar costs, less the credits that came off them and what's left of the earlier credits, down to zero. The claim's own credits don't lower those costs.

The last step is done twice, with routine spending and as if that were set aside, and **the suggestion is the lower of the two figures.** So a rise in routine spending can't hide a cost, but a fall counts, since it can mean that the seller has relabeled some. "Spent in a usual year" is what the step takes off without routine spending, and "Routine spending below usual" is any more that it takes off with it. Both the screen and the printed memo say how much of a usual year the profit bears, without routine spending.

### Decisions

You can allow any amount from zero to the limit. It comes from the claim's originals first, then from its other entries, and last from the **shared** ones, which another claim cites too. But the claim's own credits use up the first of these.

A decision that doesn't fit counts for nothing, and is marked "Decide again". That happens if it adds back what the claim can no longer have, or is above its limit for any reason. One decision can do that to another in just one way, by taking a shared cost that the other claim needed to cover its own credits.

A decision from before a move's cost was cited may add back the original itself. It fits only if it's within its new limit without counting on a shared cost that it doesn't hold, apart from the originals. Otherwise two claims could each be leaving a credit to that one cost.

A marked decision counts again by itself once it fits, unless that would undo a decision that's been made since, by taking its cost or putting it over its limit. So it can stay marked while it's within its own limit, as it also can where several saved decisions each put another over. Deciding it again always counts.

### What the page shows

Each claim has an answer to the page's question, a chart of its years, and labels in the list of claims and the bridge, which lead to its screen. These go by the costs that aren't routine. If only routine ones count in other years, the label is "Routine costs only", and the answer is "It seems so. Only routine spending is like it." If routine spending has also lowered the suggestion, the answer is "Perhaps not. Routine spending is below its usual level." Earlier credits change none of the three. The part of a reversal that came off an uncited cost isn't in the chart's "Came back", though the credit is still listed and labeled. Any other claim that cites one of its entries is named as an overlap.

A table of groups comes above the lists if any group has two entries or more. A row gives the group's earliest memo, its account, its number of entries, whether it's routine or unusually large, and each year's total, set aside or not. Routine groups come last. Otherwise the largest total in other years comes first, and ties go by earliest date. A row's box counts or sets aside all its entries, as one step of undo. It shows when only some count, and pressing it then counts them all. Choosing a row narrows that claim's two lists of similar costs, and no others, until you clear it or load the page or the ledger again. In those lists, routine entries are marked and start out last.

The printed memo has room for 25 groups and 25 entries in each list, and the CSV for 200 similar costs. Each says how many more there are. The places go first to the entries that count and aren't routine, then to the routine ones that count, marked "(routine)", and then to those that are set aside. Within each of those three the largest get the places, and are printed in order of date. A credit counts if any part of it does, and one that names a cited cost is printed even if it gets no place.

### Saving

The browser keeps one deal at a time, and loading a deal asks before it replaces your work. **More** saves the review to a file, which **Load a deal** opens as it is, with no question about repeats. Reviews that older versions of the page saved still open, with their decisions. Removing a claim removes its decision and note too, whichever tab made them.

The browser's tabs share the deal, and saving a form never undoes another tab's work. Once another tab has changed or removed what a form is editing, the form closes without saving. That's the terms for their form, the claim for its form, and the claim or its decision for **Allow part**. Replacing the deal or its ledger closes them all, and other work leaves them open. A notice says why, until you dismiss it or open a form.

## What is proved, and what is only tested

The proofs start from the rows and claims that have been read, and end at the figures and lists that the page is given to draw. They take as given how text is understood: which vendors and accounts are the same, which words are telling and of what kind, which references a memo names, and whether a reference has a letter and a digit. They say nothing about a total that's too large for 64 bits, which stops with an error. Within those bounds, these are proved:

- **No entry is added back twice, or for more than was booked** less the credits that came off it, whatever decisions were saved. Each is a cost of the priced year that its claim cites, and no claim gets more than its limit. A cost that's in two rows can still be added back twice, unless that's by a move.
- **The reported profit plus the allowed amounts is the final figure,** to the cent, and that's never above the seller's. Each step starts where the last ended. A price is within half a cent of profit times multiple, and the steps' prices add up to the final price.
- **The limit follows its rule,** as do the credits that come off costs. However the memos are read, a limit is zero or else no more than the cited entries of the priced year add up to.
- **A moved cost counts once,** for one claim and one move at a time. Moves are found as the rule says, and once a move's cost is cited, a claim that cites its original gets no more than its other entries add up to. That the whole bridge stays within what was paid is only tested.
- **Any amount from zero to the limit counts exactly,** and any other changes nothing. A decision undoes another only in the one way that's given above, and reopening a claim undoes none. That needs each claim to have its own id, which is proved of every way to load, add, edit or remove one. A decision is marked only if counting it would break a rule for some claim. That the latest comes back first is only tested.
- **The search finds just the similar costs, reversals and earlier credits that the rules give.** Another year's cost is never missed if its vendor isn't blank and is spelled just as a cited entry's. A credit that names a cited cost stays in the printed memo's list.
- **Citing only a journal hides no cost in another year that's similar to its original,** where one original is later than the rest. The search is that of the claim with its originals added, and what's added is among no claim's similar costs of the priced year. Ties of date, a cost that's moved several times, adding no other entry and getting the same suggestion are only tested.
- **A claim's evidence and figures are its own,** and its overlaps are just the other claims that really cite one of its references.
- **Every similar cost is in exactly one group,** which is routine or unusually large just when the rule says.
- **The suggestion is from zero to the limit.** Unless it's zero, what it leaves in the profit covers the reversals and a usual year, both with routine spending and without it, and it's as high as that allows. Routine spending never lifts it above what it would be with every routine cost set aside. This is only arithmetic, for one claim at a time. The sizes of a usual year, of the credits and of what's left of each similar cost are only tested, and it isn't proved that those costs are really still in the profit.
- **No credit comes off a limit twice.** For each claim, a credit splits exactly into what's off the limit, what came off other costs and what's left. That the whole suggestion falls by no more than the credit is only tested.
- **Each row that's kept is exactly one entry of an accepted ledger,** in order, with its own cells and the name that the rule gives it. A bill's reference stands for all its lines, and any other for itself.

All the rest is only tested. That includes reading the files, thin years, the answer and the labels, the chart's sums, the worksheet's separate lines, the printed memo's places, which entries a partial amount comes from, saving, undo and several tabs. It also includes all that's drawn, and so that the similar costs which are found are shown. Generated memos, ledgers and runs of decisions are compared with plain models, and six ledgers of 40,000 rows go through the page.

## The limits

In these cases the buyer can overpay:

- Spending that's quarterly, variously worded or paid in only five months isn't routine, so if it grows it can hide a cost. A cost that's worded and filed like the routine ones can hide among them, and the search can miss a similar cost.
- A move of several invoices or a whole bill in one sum, of part of one, on two dates or from another year isn't caught. Both entries can then be added back, or one can seem to bear a usual year. A cost that was moved twice keeps both limits if only the invoice and the last journal are cited.
- One uncited cost can bear two claims' usual years. A shared cost can bear one claim's and then be added back under another, so the price can depend on the order of the decisions.
- A payout that's dated before the invoice, and doesn't name it, is at most an earlier credit, so the claim can still be supported in full as "Nothing found".
- A usual year can be too low, since a few months aren't scaled up and a new cost is averaged with the years before it. So a monthly cost that's still being paid can be mostly supported. A stray row lowers it too, by adding months, if it stretches a real first or last year, or if its own year isn't found to be thin.
- A row can be misread with no warning. An unquoted 52,500 is split if the other rows leave off their last cell, a row that lacks a comma can take its amount from the next column, ditto marks (") can join two rows, and all currency signs are taken for the same money.
- A column or a file can be missed with no warning. Dr and Cr are read only under their four headings, and credits only under "Credit". "Amount" wins over "Net" or "Amount claimed", "Date" over "Posting date", and even an empty "Memo" over "Description". Of several files that are dropped at once, only the first is read.
- Any row with a bill's reference and date is a line, even its total, another vendor's invoice or a second export that differs in one cell. If its rows are loaded again in another order, your work on B-1#2 goes with the place. A credit that names just the bill comes off its first lines, whichever it was for.

In these the figures can mislead, or be unfair to the seller:

- If twelve fees of $10,000 are moved line by line at the year's end, a claim for $120,000 that cites only the journal's cost lines is suggested $10,000, since every line is followed back to the same fee. Citing the invoices too gives $120,000.
- The chart counts both a moved cost and its original, and shows the move's credit as money that came back.
- A claim that cites only a moved invoice can have the journal's credit taken for money that came back, until that's set aside.
- A credit and a cost that match by chance are taken for a move, and can't be set aside. A journal's credit line that quotes only the journal's own number comes off its cost lines, so a moved cost may be allowed nowhere.
- A real year that was very quiet is taken to be thin, which raises a usual year.
- Raising a claim that's been decided shows the rise as refused.
- A negative figure in a credit column is always a credit, though some books mean the opposite by it. A cited сч-9 is reported missing if the ledger has СЧ-9.

The page itself has these faults:

- A large bill that many credits name can hang it. A journal of 10,000 lines that's reversed line by line, each quoting its number, took about 90 seconds, and one of 20,000 hadn't loaded after seven minutes.
- With some six years of long amounts, the printed memo cuts off the chart's last years, even the priced one. The labels of the bridge's axis can print over each other.
- The search in the form for a claim can offer B-10's lines in place of a single row B-1, and AB-2#2 before B-2#2.
- The CSV has no credits or moves, and above some 2,000 entries its cell of add-backs is longer than a spreadsheet holds.
- Stet's guide says that a browser that's killed can lose the last minute of saves, and that of two tabs which save within a few milliseconds, one can lose its change.

## A map of the code

It's all in site/src. Tests are beside the code, and share their page steps in helpers.tests, their files in ledgers.tests and their books in rules/fixtures.tests.

| Where | What it does |
|-|-|
| app.stet, commands.stet, views/ | They draw the page, and take the keyboard's shortcuts. |
| deal.stet | It keeps the open deal, saves it, and works out all that follows from it. |
| place.stet | It knows which screen, claim and group the analyst is looking at. |
| forms.stet, new_deal.stet | The first saves each form for the open deal, unless rules/conflicts.stet says that another tab has outdated it. The second replaces the deal. |
| files/, sample/ | They read the two CSV files, write the CSV, save and open a review, and hold the invented deal. |
| rules/ | It has the rules as plain functions, with what's proved of each. The longer proofs are in rules/proofs. |

In rules/, the work goes through five stages:

1. `books` prepares the ledger, with `bills`, `mentions` and `credits`.
2. `inquiry` does the slow work that no decision changes. It gets each claim's `citations` and `moves`, follows them back in `originals`, searches in `evidence` by the test in `likeness`, forms the `groups`, and adds up a `history` by the `weights`.
3. `review` records the decisions. `settlement` says which count, within the limits that `allowance` gives, and `bridge` adds them up.
4. `advice` works out each suggestion.
5. `dossier` puts together all that the views show of one claim, and `shortlists` cuts its lists for the printed memo and the CSV.

| In this file | In the code |
|-|-|
| a claim | `Request`, since `claim` is Stet's word for a statement that it proves |
| the limit | `ceiling`, which is proved equal to the spec function `limit` |
| the suggestion | `Advice.supported` |
| a decision, and what it comes to | `Ruling` and `Outcome` |
| "Decide again" | `lapsed`, and `sent_back` if it was so at the last decision |
| a cost that another claim holds | `is_taken` |
| a cost less the credits that came off it | `booked` |
| a bill's lines in place of its reference | `itemize`, whereas a `Line` is any entry that's ready to be compared |
| what a claim really cites | `Citations` |
| a claim with its originals added | `traced` |
| similar costs in other years, and in the priced year | `recurrences` and `neighbors` |
| a reversal or an earlier credit | `CreditMatch` |
| what's left of a credit | `Split.advisory` |
| a kind of cost | `Topic` |
| the answer, and the labels | `headline` and `Flags` |
| the CSV | `schedule` |

A spec function or a slow model in a test says a rule a second time on purpose, so never merge one with the code that it checks.

The page uses Stet's look, data table, dialogs, tabs, menus, tooltips, toasts, combobox, shortcuts, uploads and undo. It leaves out extra/panes, since the columns fold into one on a narrow screen and have no need of dragging. The printed memo's entries are a plain list and not a data table, since paper can't sort or page, but its groups are the screen's own table. The charts are its own, as there's no part for them.
