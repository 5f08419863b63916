# Was It Really One Time

A business is priced at a multiple of its profit, so its seller wants "one-time" costs added back to that profit. This page is for the buyer's analyst. It tests each such claim against several years of books, and shows what her decision does to the price.

It's written in Stet, whose pages are experimental and have been tried mostly in Chromium. There's no server, and the files never leave the browser.

    stet run --watch    # serves it at http://127.0.0.1:8080
    stet test           # runs the tests
    stet prove          # proves the claims
    stet release        # writes the site to site/dist

## The limits that remain

The rules are given below. This is where they stop, with all that's still open from the two reviews in REVIEWS.md. In the first eight the buyer can overpay.

- **Quarterly or variously worded spending isn't routine, and can still hide a cost.** If it grows, the profit seems to bear a usual year of everything that's similar, as it does of a payroll that ran in only five months of the priced year. The table of groups shows it, and its box sets it aside. A cost that's worded and filed just as the routine ones are can hide among them too, unless it's unusually large.
- **Other moves aren't caught,** such as of several invoices or a whole bill in one sum, of part of one, on two dates, or from another year. Both entries can then be added back. A cost that's been moved twice keeps both limits too, if only the invoice and the last journal are cited.
- **Each claim's suggestion is worked out by itself.** One uncited cost can bear the usual years of two claims. A shared cost can bear one claim's, and then be added back under another, so following the evidence can give a price that depends on the order.
- **A payout that's dated before the invoice, and doesn't name it, isn't a reversal.** If it's similar and of the priced year, it's listed as an earlier credit, but it doesn't come off the claim's own cost, and the label can still be "Nothing found".
- **A usual year can be too low.** Fewer than twelve months of other years aren't scaled up, and a cost that began lately is averaged with the years before it, so a monthly cost that's still being paid can be mostly supported. A stray row doesn't make a thin year if the priced year has few entries too, or if it's so late in the ledger's first year, or so early in its last, that the year has few months. Those months then lower the usual cost. So do the months that a stray row adds to a real first or last year: if the books begin in July 2024, a row dated January 2024, or any time in 2023, makes 2024 count as twelve months.
- **A row can be misread with no warning.** An unquoted 52,500 is split at its comma if the other rows leave off their last cell, and a row that lacks a comma can take its amount from the next column. Ditto marks (") can join two rows into one. All currency signs are taken for the same money.
- **A column or a file can be missed with no warning.** A mark of Cr is read only under the four headings below, and a credit column only under "Credit". Of two columns that fit, one is taken: "Amount" over "Net" or "Amount claimed", "Date" over "Posting date", and even an empty "Memo" over "Description". Of several files that are dropped at once, only the first is read.
- **A bill's lines are known only by their places.** Any row with its reference and date is a line, even the bill's own total, another vendor's invoice, or a second export that differs in one cell. If the ledger is loaded again with a bill's rows in another order, what was cited, allowed or set aside as B-1#2 goes with the place, and not with the row. A credit that names just the bill comes off its first lines, whichever it was really for.
- **The rules can also catch too much.** A credit and a cost that match by chance are taken for a move, and can't be set aside. Two moves of one amount from one account can be followed back to the same original, which lowers the suggestion. A journal's credit line that only quotes the journal's own number comes off its cost lines, so a moved cost may be allowed nowhere. A real year that was very quiet is taken to be thin, which raises the usual cost.
- **Editing.** Raising a claim that's been decided shows the rise as refused. The claim form's search can offer B-10's lines in place of a single row B-1, and AB-2#2 before B-2#2.
- **Printing.** With some six years of long amounts, the printed memo cuts off the chart's last years, even the priced one. The labels of the bridge's axis can print over each other.
- **Files.** A negative figure in a credit column is always a credit, though some books mean the opposite by it. A cited сч-9 is reported missing if the ledger has СЧ-9. The CSV has no credits or moves, and above some 2,000 entries its cell of add-backs is longer than a spreadsheet holds.
- **Speed.** The work for a bill grows with its lines times the credits that name it, and can hang the page for minutes. A journal of 10,000 lines that's reversed line by line, each quoting its number, took about 90 seconds, and one of 20,000 hadn't loaded after seven minutes.
- **Storage.** Stet's guide says that a browser that's killed can lose the last minute of saves, and that of two tabs which save within a few milliseconds, one can lose its change.

## Using it

It opens on an invented deal. For your own, press **Load a deal**, and give it the reported profit, the multiple and two CSV files. There are examples of both in site/src/sample.

- **The ledger** has the columns reference, date, account, vendor, memo and amount (or debit and credit). Costs are positive, and each row needs a reference, which it shares only with the other lines of its bill (below). If any row can't be read, the file is refused and the line is named. That includes a row with neither a debit nor a credit, and one with a spare comma that pushes a cell past the heading's last. Other slips can get through, as the limits above say. A row with nothing but amounts and a label that begins with "Total" is skipped.
- **A column of marks** is read beside a single amount column, if it's headed Dr/Cr, Cr/Dr, D/C or Debit/Credit. Dr, D or Debit is a cost, and Cr, C or Credit is a credit, whatever its sign. Capitals don't matter. Any other mark, a blank or a negative Dr has the file refused, with its line.
- **The claims** have the columns claim, amount, entries and reason, where entries are references such as `AP-1; AP-2`, or lines such as `B-1#2`. A row that cites nothing is skipped if it's titled just Total or Totals, or if that's its first word and its amount is the sum of all the claims above it. Any other total, such as "Subtotal" or that of a second section, becomes a claim. Claims can also be added by hand.

**Claims** shows each one with its similar costs, in groups and one by one, and with its reversals, earlier credits and overlapping claims. Allow all, part or none. **Bridge** charts the steps from reported to defensible profit, **Memo** prints them with their evidence or downloads them as CSV, and **Ledger** searches everything. Press `?` for the keys. The browser keeps one deal at a time, and **More** saves it to a file.

**Saving a form never undoes another tab's work.** The browser's tabs share the deal. Once another tab has changed or removed what a form is editing, the form closes without saving, and a notice says why until it's dismissed or a form is opened. That's the terms for their form, the claim for its form, and the claim or its decision for **Allow part**. Replacing the deal or its ledger closes them all. Other work, such as a decision, leaves a form open. Removing a claim removes its decision and note too, whichever tab made them, and loading a deal asks before it replaces one.

## The rules, and how far they're proved

A claim's **limit** is the most that can be allowed, and its **suggestion** is what the evidence supports. A **credit** is a negative entry, such as a refund, and a **reversal** is a credit that may have undone a claim's cost. A claim **holds** an entry once any of it is added back under that claim. The later sections give the rules in full.

The proofs start from the rows and claims that have been read from the files, and end at the figures and lists that the page is given to draw. They all take as given how text is understood: whether two vendors or accounts are the same, which words of a memo are telling and what kind of cost they stand for, which references a memo names, and whether a reference has a letter and a digit. Those are only tested.

### What can be added back

**No expense is added back twice, or for more than was booked.** This is proved for any books and any saved decisions. Each entry is added back under at most one claim, which cites it. It's a cost of the priced year, and no more is added back than its amount, less the credits that came off it. No claim gets more than the seller asked, or than its limit. Every decision is checked each time that the bridge is worked out, and one that doesn't fit counts for nothing and is marked "Decide again". An expense here is one row of the ledger. So a cost that's in two rows can still be added back twice, unless that's by a move, as defined below.

**Reported profit plus the allowed adjustments equals the final figure exactly.** That's proved, to the cent. So is that each step starts where the last ended, and that the final figure is never above the seller's. A price is proved to be within half a cent of profit times multiple, and the steps' prices to add up to the final price.

**The limit is what the rule gives.** It's proved to be the cited costs of the priced year that no other claim holds, less the credits that came off them, and less what remains of that year's credits that the claim cites or has from a move. It's kept between zero and what was asked. However the memos are read, it's proved to be zero or else no more than the cited entries of that year add up to in the ledger.

**A cost that's been moved raises the profit only once.** This covers only a move as defined below: one whole cost, moved on one day. It's proved that a claim's moves are found just as that rule says. Once any claim cites the entry that a cost was moved to, it's proved that a claim which cites the original gets no more than its other cited entries add up to. That's for one claim and one move at a time. That the whole bridge stays within what was paid is only tested, as is which entry the page says that the cost was moved to.

**Credits come off the costs that they name.** It's proved that each credit in the ledger comes off just the costs that the rule below says, in that order and by those amounts, and has money left over only once they're used up.

### Decisions

**A fair decision stands, and leaves the others alone.** It's proved that any amount from zero to the limit counts exactly, and that any other amount changes nothing. A new decision can undo another in only one way: by taking a shared expense that the other claim needed to cover a credit, which that claim cites or has from a move. Reopening a claim undoes no other decision. These proofs need each claim to have an id of its own, which is proved of every way to load, add, edit or remove one.

**A decision counts for nothing only if it doesn't fit.** It's proved that counting a decision that's marked "Decide again" would break a rule for its own claim or for another. Those rules are the ones for what can be added back, and the one below for a decision from before a move. Where decisions conflict, the proofs don't always say which gives way, and it's only tested that the latest comes back first.

### The evidence

**A claim with similar costs in other years is always shown with them.** It's proved that the search finds every cost in another year that's cited or is similar by the rule below, and no other entry. That always includes a cost whose vendor isn't blank and is spelled just as a cited entry's. Showing them is only tested. The claim's own screen lists them all, even those that are set aside, unless you've narrowed it to one group. The memo lists 25 and the CSV 200, and each says how many more there are. The queue and the bridge label the claim, and lead to its screen.

**A claim that cites only a move's journal is always shown with the costs in other years that are similar to its original.** It's proved that the search finds them, where one original is later than the rest. It's proved that the whole search is that of the claim with its originals added, which is what "cited" means in this section and the next, and that nothing is added unless it cites a move's cost without an original. What's added is proved to be among no claim's similar costs of the priced year. Choosing among originals of one date, following a cost through several moves, adding no other entry, and that the suggestion is the one for citing the original too, are only tested.

**A credit that names a cited cost is always shown with that claim.** It's proved to be among the claim's reversals, whatever its date, vendor or account, and to stay in the memo's shortened list. The other reversals are proved to be just the similar credits, from the first cited cost's date on, and the earlier credits to be just the priced year's similar ones from before it.

**The evidence shown with a claim is its own.** It's proved that each claim comes with its own search, groups, set-aside entries, yearly totals, limit, suggestion and step of the bridge. Its overlaps are proved to be just the other claims that cite one of its references, with no originals added.

**Every similar cost is in exactly one group.** That's proved, and so is that a group has nothing else. It's proved that costs share a group just when they have the same account, wording and mark, and that the suggestion treats as routine just those that the rule below marks so. A row's memo, its totals and the order of the rows are only tested.

### The suggestion

**The suggestion leaves a usual year's cost in the profit.** Only the arithmetic is proved, for one claim at a time, and the rule doesn't always hold.

- It's proved that the suggestion is from zero to the limit. Unless it's zero, what it leaves is proved to cover a usual year, both with routine spending and without it, and to cover the reversals that count. It's as high as that allows.
- "What it leaves" is the rest of the cited costs that no other claim holds, and the priced year's similar costs that no claim cites and you haven't set aside, less the earlier credits that count, down to zero.
- It isn't proved that those similar costs are really still in the profit. One that was moved in a way that isn't caught still counts, and **the suggestion is then too high.**
- The size of a usual year, which years are thin and the size of the reversals are only tested. So are the size of the earlier credits, what's left of each similar cost after its refunds, the worksheet's separate lines, and how much the profit is said to bear.

**No credit comes off one claim twice.** That's proved for the limit, and in part for the suggestion. It's proved that, for each claim, a credit splits exactly into what's off the limit, what came off other costs and what lowers the suggestion, that nothing which came off a cost is in the third part, and that a move's credit which is off the limit has no third part. That the suggestion as a whole falls by no more than the credit is only tested, on generated ledgers.

**Routine spending never lifts a suggestion above what it would be with every routine cost set aside.** That's proved, for any books, any other decisions and whatever else is set aside.

### Bills

**Every row of a bill is in the ledger as exactly one entry, with its own amount.** It's proved that an accepted ledger has one entry for each row that was read and not left out as a repeat, in order, with that row's date, account, vendor, memo and amount, and named as the next section says. Which rows are repeats, which files with a repeated reference are accepted, and which line a refusal names, are only tested.

**A claim cites just what it gives.** It's proved that a bill's reference stands for all its lines, and any other reference for itself. The rules above go by those lines, so a line is never added back both with its bill and by itself.

**A ledger that repeats no reference is as it was before bills had lines.** It's proved that its rows become its entries unchanged, with none refused for its name, and that its claims are taken just as they were written. That its memos name the same costs, and that an older saved review opens, are only tested.

### Only tested

Besides what's named above: reading files; the answer and the label; the reason that's given for each match, and that none is listed twice; the sums in the yearly totals; which entries get the places in the memo and the CSV; which of a claim's entries a partial amount comes from; that editing or removing a claim leaves the others as they were; saving, undo and several tabs, including that a form never undoes another's work; that the page hands the rules the deal that's open; and all that's drawn. Generated memos, ledgers and runs of decisions are compared with plain models, and six ledgers of 40,000 rows go through the page from their files to the memo. The proofs say nothing about a total that's too large for 64 bits, which stops with an error.

## Bills that have several lines

Rows that have the same reference and the same date are the **lines** of one bill, whether or not they're next to each other. Each line is an entry of its own, with its own account, vendor, memo and amount. It's known by the reference, a # and its place among the bill's rows in the file, as B-1#1 and B-1#2 are, on the screen, in the memo and in the CSV. Each is found to be similar, put in a group and set aside by itself. A reference that only one row has stays as it is, even if it has a # of its own, and is no line of any bill.

**Rows that are the same in every cell** may be one row that was exported twice, or identical lines of a bill. The form counts these **repeats**, names the first five by line, and won't go on until you choose, once for that file, to leave them out or keep them as lines. Leaving them out is just as if the later rows weren't in the file. Columns that the page doesn't read count too, but spaces and quotes around a cell don't, and a missing last cell is blank. A saved review opens as it is, with no question.

**A claim** that cites B-1 cites the whole bill, with any credits among its lines, and one that cites B-1#2 cites just that line. Both can be given in the claims' file and in the form for a claim, in capitals or not. The form offers a whole bill by its reference or a vendor. A line that's cited both ways counts once. A line that doesn't exist is a missing entry, and so is R-3#1 if R-3 has only one row. A claim is saved as it was written, so if the ledger is loaded again, B-1 stands for the lines that the bill has then.

**A credit's memo** that has B-1 names each of the bill's costs, in their order, and one that has B-1#2 names just that line, or the whole bill if there's no such line. Whether a line's reference has both a letter and a digit goes by the bill's, without the # and the place. A credit that's a line itself, and quotes its own bill's reference, names that bill's costs after all the others that it names, and that reference never hides a shorter one.

**The file is refused** if a reference is used on two different dates, and each line that differs from the reference's first date is named. It's also refused if a row's reference is the name of another bill's line, as B-1#1 is beside two rows of B-1, since a claim couldn't tell them apart.

Reviews that were saved before bills had lines still open, with their decisions.

## Money that came back

**The limit** is the most that can be allowed, and **the suggestion** is what the evidence supports.

A credit whose memo names a cited cost is always listed as that claim's **reversal**, whoever paid it and whichever account it's in. The printed memo has it too, even if it gets none of the 25 places. What it lowers goes by one rule:

- If the credit and the cost are both of the priced year, and the reference has both a letter and a digit, it lowers the limit.
- Any other reference, such as 1042, can be in a memo by chance. Within the priced year, it lowers the limit only if the credit also has the cost's vendor or account, compared as they are for similar costs.
- Otherwise it lowers only the suggestion, and can be set aside.

A memo **names** a cost if it has the whole reference, in capitals or not, and whatever punctuation is around it. So `Rev-AP-7` names AP-7, but `AP-70` and `AP-7-1` don't. If a longer reference in the ledger fits, such as AP-7/B, only that one is named. The credit's own reference never hides a shorter one, so REV-AP-7 with the memo `Rev-AP-7` names AP-7. So does a credit numbered CR-AP-7 that only quotes its own number, even if it's no refund of AP-7.

Credits come off costs in the ledger's order, and each is used up on its costs in the order that it names them. What's left of it then lowers the suggestion of a claim that cites one of them, and only that part can be set aside. A credit of the priced year that the seller cites comes off that claim's limit in full, whatever it names, but what has already come off the claim's own costs doesn't come off again. The claim's screen says how much of each credit went where.

A credit that's only similar, from the first cited cost's date on, is a reversal too. It lowers only the suggestion, unless the claim cites it or has it from a move.

A similar credit of the priced year that's dated before the first cited cost, and names none, is an **earlier credit**, such as the release of an accrual. It has a list of its own, on the screen and in the memo, and can be set aside. Whatever of it hasn't already come off a cost or this claim's limit comes off the similar costs that the profit bears, down to zero, both with routine spending and without it. It lowers nothing else, and doesn't change the answer, the label or the chart.

**A credit comes off a claim only once.** What it has already taken off a cost that the claim doesn't cite isn't money that came back to the claim, in the suggestion or in the chart. The credit is still listed and labeled, and only what's left of it counts, or can be set aside. If it's off the claim's limit in full, because the claim cites it or has it from a move, it doesn't also lower the similar costs that the profit bears for that claim.

## Costs that were moved

A **move** is a credit and a cost of the priced year with the same date and amount, in different accounts. Its **original** is any cost of that year and amount in the credit's account, dated no later. Accounts are compared as they are for similar costs, so a blank one is the same as no other.

Once any claim cites the move's cost, decided or not, the credit comes off the limit of each claim that cites an original, just as if that claim cited the credit. It comes off a claim once, however many originals or moves it belongs to, and can't be set aside. The claim's screen and the memo say which entry the cost was moved to.

**A claim that cites a move's cost and none of its originals is tested as if it cited the original too.** It gets the same similar costs, credits, groups, answer, chart and suggestion. Of several originals it's the latest, and of one date, the last in the file. This goes for each such move, and again if the original is itself a move's cost. That original bears no claim's usual year. Every limit goes by what's really cited, and still caps the suggestion. The screen and the memo say which entry the cost was moved from. If citing it would have lowered the limit, as when a payout names it or another claim holds it, the worksheet takes that off the suggestion as "Already off the original", and it can't be set aside.

A decision from before the move's cost was cited may add back the original itself. It stands if it's within its new limit without counting on an expense that it doesn't hold and that another claim cites, apart from the originals. Otherwise it's marked "Decide again", since two claims could each be leaving a credit to that one expense.

## Routine spending

A claim's similar costs, from other years and the priced one, go into **groups** that have the same account and the same set of telling words in their memos, whoever was paid. Accounts are compared as they are for similar costs, except that blank ones go together. Every similar cost is in exactly one group.

A group is **routine** if it has costs in at least six different months of the priced year, and in at least six of some one other year. It's never routine if a cost that the claim cites has the same set of telling words, in any account or year, or if it has a word for the same kind of cost as the claim. Two memos with no telling words have the same set. A cost in a routine group that's more than twice the group's largest of the priced year isn't routine. Each routine group's such costs form one group of their own, marked "Unusually large", and the rest stay routine however few are left. Setting entries aside never changes the groups, or which are routine.

**The suggestion is the lower of two figures,** each worked out as "The evidence supports" says below. The first is from all the similar costs that count, and the second is as if the routine ones were set aside too. So routine spending never lifts a suggestion above what it would be with every routine cost set aside. The first is there because a fall in routine spending can mean that the seller has relabeled some. In the worksheet, "Spent in a usual year" is what the second takes off, and "Routine spending below usual" is any more that the first does. The screen and the memo say how much of the second's usual year the profit already bears, if any.

**The answer, the label and the chart** go by the costs that aren't routine. If only routine ones count in other years, the label is "Routine costs only", and the answer is "It seems so. Only routine spending is like it." If routine spending has also lowered the suggestion, the answer is "Perhaps not. Routine spending is below its usual level."

**A table of groups** comes above the lists if any group has two entries or more. A row gives the group's earliest memo, its account, its number of entries, its total for each year, set aside or not, and its mark. Routine groups come last. Otherwise the largest total in other years comes first, and ties go by earliest date. A row's box counts or sets aside all its entries, as one step of undo. It shows when only some count, and pressing it then counts them all. Choosing a row narrows that claim's two lists of similar costs to the group, until it's cleared or the page or the ledger is loaded again. Credits and cited entries are never narrowed. In the lists, routine entries are marked and start out last. The memo prints the first 25 groups, and says how many more there are.

## Other rules, where the brief is silent

- An expense belongs to the first claim that's allowed from it, even if only part of it was used. A partial amount comes from a claim's unshared entries first, so far as the credits that come off the claim haven't used them up. The originals of a move come before even those, so that its credit uses them up. A decision that's above its limit, for whatever reason, counts for nothing and is marked "Decide again". One decision can do that to another in just one way: by taking a shared expense that was bearing a credit which the other claim cites, or has from a move.
- A decision that's marked "Decide again" counts again by itself once it fits. It doesn't fit if it would undo a decision that's been made since, by taking its expense or putting it over its limit. So it can stay marked while it's within its own limit, as it also can where several saved decisions each put another over, or if it's from before a move. Deciding it again always counts.
- A cost is **similar** if it has the same vendor; the same account, with a telling word in common or an amount within a factor of two; two telling words in common; or a word for the same kind of cost, such as "lawsuit" and "litigation". The words are English. "Write off" and "write down" match as "write-off" and "write-down" do, whatever spaces or signs come between the two words, though "write it off" doesn't. This can miss things and can catch too much, so each match says why, and can be set aside.
- **The evidence supports** the most that can be allowed, less the reversals that lower only the suggestion, and less a usual year's similar costs so far as the profit doesn't already bear them. A claim's **excess** is what it cites beyond its amount, unless another claim holds that. Those reversals come off the excess first, so a seller who has netted a payout doesn't lose it again. A usual year is the other years' average for twelve months, but fewer than twelve months aren't scaled up: their total is taken as it is. The profit bears the similar costs that no claim cites, less the earlier credits, and what's left of the excess. It's worked out with routine spending and without it, as above. It's advice, and the page says when a decision goes beyond it.
- A year is **thin** if it has fewer than a tenth as many entries a month as the priced year. Every year that has an entry counts twelve months, except that the ledger's first begins, and its last ends, with the month of its first or last entry. A thin year's months don't go into a usual year's average, but its similar costs do, and are still shown. The claim's screen and the memo name each thin year.
- In each of the memo's lists and in the CSV, the entries that count and aren't routine get their places first, then the routine ones that count, marked "(routine)", and then those that are set aside. Within each of those three, the largest get the places, and they're printed in order of date. A credit counts if any part of it does.

## The code

In site/src, rules/ has the rules and their claims, with the longer proofs in rules/proofs, files/ reads and writes files, deal.stet and place.stet hold the state, and views/ draws it. `claim` is a word of Stet's, so in the code a seller's claim is a `Request`.

It uses Stet's look, data table, dialogs, tabs, menus, tooltips, toasts, combobox, shortcuts, uploads and undo. It leaves out extra/panes, since the columns fold into one on a narrow screen and have no need of dragging. The memo's entries are a plain list and not a data table, since paper can't sort or page, but its groups are the screen's own table. The charts are its own, as there's no part for them.
