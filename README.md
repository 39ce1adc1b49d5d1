# Auto Part Warranty Claim

This page is for a garage that has replaced a part which failed under warranty. It writes the garage's claim on the distributor that sold the part, Falkenrath Autoteile GmbH, and keeps track of it until it's paid. Falkenrath, the cars and the catalog are all invented.

The page follows old part numbers to their successors, checks that each part suits the car, removes labor that's claimed twice, and gives a reason for every reduction. It keeps the claims in the browser and transmits nothing, so the garage prints a claim or copies it into an e-mail. Falkenrath pays by sending credit notes.

## Starting it

The page is written in Stet, whose pages are experimental. It has only been tried in Chromium. Run these from this folder.

    stet run --watch    # serves it at http://127.0.0.1:8080
    stet prove          # proves the rules
    stet test           # runs the tests, some of them in Chromium
    stet release        # writes the site to site/dist

It opens on an example, and **Examples** has three more. To have your customer number and IBAN on your claims, enter them once under **Garage details**.

## One claim, from start to finish

1. Press **New claim**, and enter the car and the visit.

   | Field | Entry |
   |-|-|
   | Registration | K-AB 123 |
   | Model | Havelwerk Kranich estate |
   | Engine | D20 · 2.0 diesel |
   | Build date | 12 Apr 2016 |
   | Garage | Auto Lenz |
   | Repair date | 25 Nov 2026 |

2. Enter the water pump as repair 1. Then press **Add another repair from this visit**, and enter the thermostat.

   | Field | Repair 1 | Repair 2 |
   |-|-|-|
   | Failed part | WP-2041 | TH-3105 |
   | New part | WP-2186 | TH-3220 |
   | Fitted on | 17 Jun 2025 | 17 Jun 2025 |
   | Mileage at fitting | 118400 | 118400 |
   | Failed on | 23 Nov 2026 | Already filled in |
   | Mileage at failure | 152900 | Already filled in |
   | Time booked | 225 | 100 |

3. The summary now says that Falkenrath pays **€468.50** of €611.00 claimed. That's €123.50 for the parts, and 3 h 50 min of labor. The pump loses €37.50 for 25 minutes over the standard time. The thermostat loses €105.00 for 70 minutes of steps that the pump already has, such as draining the coolant.
4. Open **Statement**, and press **Mark as sent**. The claim is locked and gets a number, which is 2027-001 if it's the first in 2027. Press **Print** or **Copy as text**, and send it to Falkenrath yourself.
5. When a credit note comes, record it above the statement. Enter the number G-1 and the amount 400, leave today's date, and press **Record credit note**. The page shows **€68.50** outstanding, and so does **All claims**.
6. Record G-2 for 68,50. Nothing is outstanding, and the claim is "Paid". Had that second note never come, **Write off the rest** would have closed the claim.

## What's proved, and what's only tested

A proof holds for every input, and a test only for those that it tries. The proofs run from the saved claims to each one's amount due and what's outstanding. They don't cover the browser's storage, or what's drawn, printed or copied. The rules that they speak of are in the next section, and the files are in site/src/rules/.

### Proved

- **The form is read as it was typed.** A repair is ruled on with its own entries, and just when they're complete and possible, its mileages agree with the other repairs', the car is a possible one, and the visit has no earlier claim. Nothing is due for a repair whose mileages disagree. A claim is complete just when the rules say so (`review.stet`).
- **Cover and fit follow the rules.** If a failure is covered, so is one that came no later and at no higher mileage. A chain of successors is followed to its end. The parts on offer are that chain and the others of its kind that fit, and the recommended one is the newest in the chain that fits, if any does (`cover.stet`, `fit.stet`).
- **A repair is accepted just when nothing speaks against it.** A refusal holds every reason that applies, and no other (`ruling.stet`).
- **No step is paid twice.** No repair gets more time than it booked, or time for a step that it didn't do. No other way of sharing out the steps would pay more in all, and the search for it always ends (`ledger.stet`, `sharing.stet`).
- **Labor is only cut for a reason.** An accepted repair gets less than it booked only if each of its steps has been paid in full. Time beyond the standard is cut as that, and the rest of the cut is never more than other repairs got for those steps. A step counts as "already paid" just when other repairs got all of it (`settlement.stet`, `labor_sheet.stet`).
- **The amount due is the accepted repairs' new parts and allowed time.** It's never negative, never more than was claimed, and never has two parts of one kind. The reductions add up to the whole difference, to the cent and the minute, and each has a reason (`settlement.stet`, `reasons.stet`).
- **Only the claim that stands for a visit can have an amount due,** unchanged examples aside. The others are drafts that point to it. If nothing has been sent for its car, it gets the figures that it would get alone. A repair is refused as already sent just when a sent claim has its failed part (`visits.stet`).
- **A claim is sent just when the rules allow it.** It keeps its amount due and its accepted parts, and gets the day's date and a number for that year that isn't on record. A number never leaves the record (`drawer.stet`, `numbers.stet`).
- **Nothing is sent twice.** Whatever was sent before, no claim is sent for a visit or a failed part that a sent claim has, or without a registration and a repair date to compare. Two sent claims never have one number, unless what was saved already had two with the same number, visit or failed part (`drawer.stet`).
- **A sent claim's form, number, date and statement never change.** Only withdrawing that very claim undoes them, and never while it has a credit note or a write-off (`drawer.stet`).
- **What's credited, written off and outstanding is right to the cent.** A credit note is recorded just when it's within the rules, and otherwise a field is marked. Removing one leaves the write-off as it was. A sent claim's state follows the rules, and the two totals are the sums of what's outstanding on all sent claims and on the overdue ones (`sent.stet`, `state.stet`).
- **A withdrawal, a write-off or a credit note's removal only follows a yes** to the question for that claim, amount or note (site/src/app.stet). A write-off goes through just when that's the amount outstanding, and a removal just when the claim has that note (`sent.stet`).
- **The garage's details are accepted just when both are within the rules,** and otherwise each wrong field is marked with a reason. A statement has the lines for them that the rules give, and sending saves those lines. They don't affect its totals, whether it's a draft, or whether it can be sent (`details.stet`, `statement.stet`).

### Only tested

- **Turning one field's text into a value.** The proofs trust `find_part`, `read_km`, `read_minutes`, `read_euros`, `compact_iban` and `in_fours`. Tests read back every part number, every time, and generated mileages, amounts and IBANs.
- **Which claims are for one visit, and which came first.** The proofs trust the list of examples and `plate_key`, which is tested on every assigned character outside Unicode's private use. They take the lowest id for the first. A new claim is proved to have the latest id, but it's only tested that no two have the same one. Generated lists of claims are compared with a plain model.
- **The catalog and the labor guide.** The proofs take them as given. Tests compare them with a second copy, so a real change has to be made in both. Both copies are ours.
- **Which repair gets a shared step,** and that the order of the repairs doesn't change the time paid. Both are compared with plain models. The proofs also trust `Account.paid_for` to read a step's minutes, though its answers are proved to add up to the account's total.
- **Following a claim.** Plain models check that no claim is lost or mixed up with another, that a withdrawal goes through when it may, and that a credit note or a write-off reaches the right claim and stays there. Page tests check that a saved statement says what the page showed, and is drawn without the catalog.
- **Saving.** Generated runs of two tabs, while storage fills and empties, check that a tab shows what's saved or warns. Other tests cover a frozen tab, damaged data, the keys that data is saved under, and that only accepted details are saved and reach a statement. A wrong detail can't be held at all, since its type is checked when it's made or read. Nothing tests a crash, or a full storage for the spare record of numbers alone.
- **What earlier releases saved.** Tests open data from several of them. They didn't save a sent part's day of failure, which is now found from the claim's form and statement.
- **A statement's tables and its list of reductions.** Its amount due, its time allowed, whether it's a draft and the garage's details are proved, but not that the rest has the figures that were worked out.
- **Words.** That covers which field is marked and what it says, each reason and question, how amounts and dates are written, and whether an unsent claim is listed as "Draft", "Nothing due" or "Complete".
- **All that the page draws, prints and copies,** and that each control changes its own field. Page tests read back the figures, tables and charts, follow the example above, and try unfinished dates, Undo, two tabs and a phone's screen.
- **That the page never panics.** The proofs are about calls that return. Sums and indexes that the compiler can't show to be safe are checked as the page runs.

## The rules

Where these go beyond the brief in SPEC.md, they were decided for this page, and a real distributor might choose otherwise.

### Filling in a claim

- A claim is complete when it has a garage, a registration, a repair date that has come and at least one repair, and every repair has been accepted or refused. Otherwise it's a draft, and its statement says so.
- A repair with a blank or impossible entry counts for nothing. Without a possible car, no repair counts. Without the garage, the registration or a repair date that has come, the figures are still worked out.
- The car is built, the part is fitted, it fails and it's replaced, in that order, and one day can have them all. A model's first and last years are included.
- A date that's unfinished or doesn't exist, such as 31 November, counts as blank. So does one whose year isn't written in full.
- A mileage is in whole kilometers, with one kind of separator for thousands. One that might be a fraction, such as 84.2, 0,500 or 1.084,200, is turned down.
- Unticked steps stay unticked when the failed part is changed.

### A car has one odometer

- A reading is a date with its mileage, at fitting or at failure. Two readings from different repairs on a claim disagree if the later day has the lower mileage, or if they differ by more than 2,000 km for each day, counting both days.
- Both mileages are then marked, and both repairs count for nothing. A mileage that disagrees with several names the first. There's no chart of cover beside a marked mileage.
- Readings are only compared between repairs that have no blank or impossible entry of their own. That includes a repair that would be refused.

### Cover and fit

- Cover runs from the failed part's fitting to its failure, and ends at the time limit or the distance limit, whichever comes first. The last day and the last kilometer are included. If it would end on a day that the month lacks, it ends on the month's last day.
- Each part has its own listing of engines and build months, so a successor is never assumed to fit. The new part needn't be a successor, so long as it's of the same kind and is listed.
- A repair is refused, part and labor, if its cover had ended, if the failed part or the new one isn't listed for the car, or if an earlier repair of the same kind on the visit was accepted.

### What's paid

- Labor is €90 an hour, and the new part is paid at its catalog price. There's no VAT, and nothing for coolant.
- A repair is paid no more time than it booked, nor more than the standard time of the steps that were done. A blank time claims the standard time.
- A step that repairs share on one visit is paid once. It goes to the first accepted repair, unless giving it to another lets more of the booked time be paid. So a garage that has already left the overlap out of one repair isn't cut for it again.
- Where a repair gets nothing for a step that it did, the table of steps says "already paid" if other repairs were paid the whole step, and otherwise "not booked".

### A visit has one claim, and a failed part is paid once

- Registrations are compared by their letters and digits alone, in any case. Ö isn't O, and an invisible character never counts, even if Unicode calls it a letter. A registration with no letter or digit is marked, and is otherwise treated as a blank one.
- Claims are for the same visit if they have the same registration and repair date. A sent one stands, and otherwise the one that was started first, even while it's a draft. Each of the others keeps what was typed, but is a draft in which no repair counts. Its form and its statement say why, and the form offers to open the one that stands.
- A repair is refused, part and labor, if a sent claim for that registration accepted the same failed part, whichever release sent it. Two parts of one kind are the same if each was fitted before the other's repair date, or if both were fitted on the same day and failed on the same day. So a replacement that was fitted before a sent claim's repair date counts as that claim's part, whenever it failed.
- That refusal gives the sent claim's number. If several have the part, it names the one that was started first.
- A claim with a blank registration or repair date isn't compared with any other. Nor is an example that nobody has changed, so picking one always shows its own figures. An example whose fields are typed back to just what they were counts as unchanged.
- Claims that an earlier release let through against these rules stay as they are, and can still be credited.

### Sending and withdrawing

- A complete claim with an amount due can be marked as sent, unless it's an unchanged example. There's no deadline. It gets today's date and that year's next number, and no number is given twice.
- A sent claim can't be changed or deleted. Its statement stays word for word, whatever happens to other claims, the catalog, the labor rate or the garage's details. It opens on that statement, and its form isn't shown, since that would use today's catalog.
- A sent claim can be withdrawn while it has no credit note or write-off. It's then an ordinary unsent claim, and only then can Undo bring back a repair that was removed before sending.
- A claim that's sent again gets a new number, and its statement names the one that it replaces. The third time, it names just its second number.
- A claim's state is the first that applies. A sent one is "Paid" if it's wholly credited, "Written off" if nothing else is outstanding, "Overdue" once more than 30 days have passed since sending, or "Sent". An unsent one is "Draft", "Nothing due" or "Complete".

### Credit notes and write-offs

- What's credited, written off and outstanding adds up to the amount due, and none is negative.
- A credit note has a number that isn't blank or already on the claim, whatever its case or the spaces around it. Its date is from the day of sending to today.
- Its amount is above zero and no more than is outstanding. That's in euros before VAT, with at most two decimals after a comma or a point. It may have a euro sign, but no thousands separator.
- A credit note can be removed, and a write-off can be taken back. A write-off keeps its amount when a credit note is removed, so the removed amount is outstanding again until that's credited or written off too.
- Writing off and removing a credit note both ask first, naming the amount and the credit note's number. Declining changes nothing. If another tab has changed what the question named, nothing is done, and the page says so.

### The garage's details

- Both details are optional, and they're saved together or not at all. Saving a blank one clears it, and closing Garage details without saving drops what was typed.
- A customer number is 4 to 10 digits, and keeps its leading zeros but not the spaces around it. An IBAN is DE and 20 digits whose check digits are right (modulo 97, from 02 to 98), in any case and with any spaces. No statement shows a detail that was turned down.
- An unsent claim's statement shows the details that are saved now, after the garage's name. That holds for a draft too, and whatever garage the claim names, since the details are this browser's. A blank detail is left off, and an unchanged example shows neither.
- A sent claim keeps the details that it was sent with, or none if it was sent without them. The details never change a claim's figures or its state.
- If the browser can't save them, the page says so, and statements keep the ones from before. If the saved ones are damaged, unsent statements show none, and Garage details says so.

### Saving, and several tabs

- Whatever a tab shows is either saved, or under a warning that it isn't.
- Sending, a withdrawal, a credit note, a write-off, or taking either back, happens only if it's saved. Otherwise the page says so each time, the claim stays as it was, and no number is given.
- Other changes that can't be saved stay in the tab, and every screen warns of them, though a printout doesn't. The next change that can be saved saves them too, and so does saving the garage's details or opening another claim.
- Opening another claim counts as a save for the other tabs. If only that can't be saved, there's no warning.
- When another tab saves, what's saved wins. A tab that drops its unsaved changes for that says so, until the notice is dismissed. Any Undo that was on offer goes with them, and a claim that was never saved is closed. A tab that was frozen finds out at its next change, which is dropped too, unless it starts a new claim.
- Each tab starts its own claims, and starting the same one twice in a row files it once. Tabs that have the same claim open edit it together. A tab that's opened or reloaded shows the claim that was last opened in any of them.

## Limits

The first four kinds could cost a garage money.

### A claim that's refused, though it's owed

- **Two cars can count as one.** K-MS 2041 and KM-S 2041 are different cars with the same letters and digits, so the second's visit or parts may be taken for the first's.
- **Two parts of one kind can count as one.** If a part fails on the day that it's fitted, and its replacement fails that day too, the replacement isn't paid.
- **A replaced odometer's readings may disagree with the old one's.** Enter the car's true total distance, and not what the new one shows.

### A claim that asks for too much, which Falkenrath may turn down or take back

- **Only the claims in this browser can be compared.** A second claim for a visit or a part isn't caught if the first is in another browser, or has been deleted. Each browser also has its own numbers, which start again if its data is cleared.
- **A part under a second repair date isn't caught until one of the two claims is marked as sent.**
- **A look-alike letter from another alphabet makes another car,** such as a Cyrillic К for a K. The visit and its parts can then be sent again.
- **A visit that's split over two repair dates is paid its shared labor twice.** Sent under two dates, the pump and the thermostat above come to €573.50 in place of €468.50. A wrong date can also get in unnoticed, since for a minute after a computer wakes, New claim can have the date on which it went to sleep.
- **Mileages aren't compared between claims.** A car that had 152,900 km on one claim can have 500 km on a later one.
- **Only the withdrawn claim itself names its old number.** If the visit is entered afresh and sent on another claim, Falkenrath has two for it, and neither says "Replaces".
- **An example counts as changed once a repair has been added and removed.** It can then be sent, with this garage's IBAN under another garage's name.

### A payment that goes wrong

- **A new IBAN doesn't reach a claim that's been sent,** unless that's withdrawn and sent again. If it has a credit note or a write-off, Falkenrath has to be told of the new bank separately.
- **A claim can be sent with the wrong IBAN or with none, so check it first.** If two tabs have Garage details open, the later Save replaces both details, which can bring an old IBAN back. And nothing stops a claim from being sent while the saved details are damaged.
- **The copied statement doesn't say that its amounts are before VAT,** as the screen and the printout do. It also lacks the table of steps.

### Records that are lost

- **A browser that crashes can lose its last minute of changes, and the page can't tell.** That includes a sending, a credit note or a new IBAN. If the claim is then sent again, it has a new number and no "Replaces".
- **If two tabs save at nearly the same moment, one change may be lost without a warning.** That was seen with saves 5 ms apart and 5 sent claims, and with saves 200 ms apart and 1,100.
- **Unsaved changes go when their tab is closed or reloaded,** or when another tab saves. So make room from the tab that has them.
- **If any of the saved claims is damaged, none is shown, and there's no backup or export.** The next change puts the damaged text under the storage key `claims.unread`, which the page can't open. If there's no room for that, nothing can be saved. The last numbers are also kept apart from the claims, so that they aren't given again.
- **There's room for about 1,200 sent claims.** Each keeps its statement, at about 4 KB with two repairs, and even a paid one can't be deleted or archived. Once storage is full and the drafts are gone, no claim can be sent, and no credit note recorded.
- **Going back to an older release can lose newer data.** The older one drops whatever it doesn't know when it next saves, and nothing keeps a copy of what the later one saved. A release from before sending was added would treat sent claims as unsent.

### Speed and layout

- **Typing slows as sent claims pile up.** A keystroke has been measured at 20 to 40 ms with 200 of them, and at 80 to 220 ms with 1,200.
- **All claims fits a window 900 px wide,** and its rows are cards below about 770 px. In between, wide rows can still make it scroll sideways, and so can a very long job card in a wide window.

## The code

Everything is under site/src/.

| Where | What's there |
|-|-|
| rules/ | The catalog and the rules, with no state or views. `review.stet` works a claim out, and `drawer.stet` holds all the claims. |
| rules/proofs/, rules/*_terms.stet | The longer lemmas, and the terms in which the proved rules are stated. |
| desk.stet | The page's state, and what a user can do to it. |
| store.stet | All the saving, and what can come of a change. |
| questions.stet | What the page asks before it changes a sent claim. |
| app.stet, views/ | The screens. |
| page_tests/ | The tests that span several screens, by subject. Its saved_before/ has data from earlier releases. |

Every other test is beside the file that it tests, and the page tests share views/helpers.tests. Some spec functions and test models look just like the code that they check. Keep them apart, or one slip would change both.

The page uses Stet's look, icons, tabs, menus, combobox, toasts, dialog and data tables. It has no tooltips, since every figure is written out. The two charts are drawn by hand, because Stet has no part for charts here. store.stet says why the claims aren't in a `storage.slot`.
