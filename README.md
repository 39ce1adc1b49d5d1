# Auto Part Warranty Claim

A garage's claim on a German parts distributor, for a part that failed under warranty. The page follows replaced part numbers, checks that each part suits the car, removes labor that's claimed twice, and gives a reason for every reduction. The distributor, the cars and the catalog are invented.

It opens on an example, and **Examples** has three more. For your own, press **New claim**, enter the car, and add each repair from the visit. The total follows as you type. **Statement** is the finished claim, to print or to copy into an e-mail. There you also mark it as sent, and record Falkenrath's credit notes. **All claims** shows what's outstanding and overdue. Enter your customer number and IBAN once, under **Garage details**. Claims are kept in the browser, and the page transmits nothing.

It's written in Stet, whose pages are experimental. It has only been tried in Chromium.

    stet run --watch    # serves it at http://127.0.0.1:8080
    stet prove          # proves the claims
    stet test           # runs the tests, some of them in Chromium
    stet release        # writes the site to site/dist

## The rules

- **A step that repairs share on one visit is paid once.**
- **Cover ends at the time limit or the distance limit, whichever comes first.**
- **A successor is never assumed to fit.** Each part has its own listing of engines and build months.
- **A visit has one claim.** Saved claims are for the same visit if they have the same repair date and the same registration. A sent one stands, and otherwise the one that was started first, even while it's a draft. Each of the others keeps what was typed, but is a draft in which no repair counts. Its form and its statement say why, and the form offers to open the one that stands.
- **Registrations are compared by their letters and digits alone,** in any case, for visits and for failed parts. Ö isn't O. One with no letter or digit is marked, and makes the claim a draft, as a blank one does.
- **A car has one odometer.** A reading is a date with its mileage, at fitting or at failure. Two readings from different repairs on a claim disagree if the later day has the lower mileage, or if they differ by more than 2,000 km for each day, counting both days. Both mileages are marked, and both repairs count for nothing. There's no chart of cover beside a marked mileage.
- **A sent claim is fixed.** A complete claim with an amount due can be marked as sent, unless it's an unchanged example. It gets today's date and that year's next number, such as 2027-001, and no number is given twice. It can't then be changed or deleted, and its statement stays word for word, whatever happens to other claims, the catalog, the labor rate or the garage's details.
- **No claim is sent for a visit or a failed part that a sent claim already has.** Claims that an earlier release let through stay as they are, and can still be credited.
- **A sent claim can be withdrawn** while it has no credit note or write-off. It's then an ordinary unsent claim. Sent again, it gets a new number, and its statement names the one that it replaces.
- **A failed part is paid once.** A repair is refused, part and labor, if a sent claim for that registration accepted one of the same kind, and either each failed part was fitted before the other's repair date, or both were fitted on the same day and failed on the same day. That includes claims that an earlier release sent. The reason gives that claim's number. Without a repair date nothing is compared.
- **What's credited, written off and outstanding adds up to the amount due,** and none is negative. A credit note has a number that isn't blank or already on the claim, a date from the day of sending to today, and an amount above zero and no more than is outstanding. That's in euros before VAT, with at most two decimals after a comma or a point, and no thousands separator. A credit note can be removed, and a write-off taken back.
- **Nothing is written off, and no credit note is removed, but what the user agreed to.** Both ask first, naming the amount, and the credit note's number. Declining changes nothing. If another tab has changed what the question named, nothing is done, and the page says so.
- **A write-off keeps its amount when a credit note is removed.** The removed amount is outstanding again, until that's credited or written off too.
- **A claim's state is the first that applies.** A sent one is "Paid" if it's wholly credited, "Written off", "Overdue" once more than 30 days have passed since sending, or "Sent". An unsent one is "Draft", "Nothing due" or "Complete".
- **The garage's details are saved together, or not at all.** Both are optional, and saving a blank one clears it. A customer number is 4 to 10 digits, with its leading zeros and without the spaces around it. An IBAN is DE and 20 digits, whose check digits are right (modulo 97, from 02 to 98), in any case and with any spaces. No statement shows one that was turned down.
- **An unsent claim's statement shows the details that are saved now,** after the garage's name, even if it's a draft. A blank detail is left off, and an unchanged example shows neither.
- **A sent claim keeps the details that it was sent with,** or none if it was sent without them.
- **The garage's details never change a claim's figures or its state.**
- **Whatever a tab shows is either saved, or under a warning that it isn't.** Sending, a withdrawal, a credit note, a write-off, or taking either back, happens only if it's saved. Otherwise the page says so, each time, and the claim stays as it was. Other unsaved changes stay in the tab, and every screen warns of them until the next change that can be saved saves them too.
- **When another tab saves, what's saved wins.** A tab that drops its unsaved changes for that says so.

The brief leaves the rest open, so these were decided here. A real distributor might choose otherwise.

- Cover runs from the failed part's fitting to its failure, and the last day and the last kilometer are included. A warranty that would end on a day that the month lacks ends on the month's last day. There's no deadline for sending a claim.
- A repair is refused, part and labor, if its cover had ended, if the failed part or the new one isn't listed for the car, or if an earlier repair of the same kind on the visit was accepted. The new part needn't be a successor, so long as it's of the same kind and is listed.
- A repair is paid no more than it booked, nor more than the standard time of the steps that were done. A blank time claims the standard time.
- A shared step goes to the first accepted repair, unless giving it to another lets more of the booked time be paid. So a garage that has already left the overlap out of one repair isn't cut for it again.
- Where a repair gets nothing for a step that it did, the table of steps says "already paid" if other repairs were paid the whole step, and otherwise "not booked".
- Labor is €90 an hour, and the new part is paid at its catalog price. There's no VAT, and nothing for coolant.
- A repair with a blank or impossible entry counts for nothing, and the statement is marked as a draft. Without a possible car, no repair counts. Without the garage, the registration or a repair date that has come, the figures are still worked out, as a draft.
- Unticked steps stay unticked when the failed part is changed.
- The car is built, the part is fitted, it fails and it's replaced, in that order, and one day can have them all. A model's first and last years are included.
- A date that's unfinished or doesn't exist, such as 31 November, counts as blank. So does one whose year isn't written in full.
- A mileage is in whole kilometers, with one kind of separator for thousands. One that might be a fraction, such as 84.2, 0,500 or 1.084,200, is turned down.
- A blank repair date or registration matches no other claim's, and nor does a registration with no letter or digit. A character that's invisible never counts, even if Unicode calls it a letter.
- An example that nobody has changed is left out of the comparison, so picking one always shows its own figures. One whose fields are typed back to just what they were counts as unchanged.
- Readings are only compared between repairs that have no blank or impossible entry of their own. That includes a repair that would be refused. A mileage that disagrees with several names the first.
- A sent claim opens on its statement. Its form isn't shown, since that would use today's catalog. A repair that was removed before sending can only come back after a withdrawal.
- A claim that's sent a third time names just its second number. A part that several sent claims have names the one that was started first.
- A replacement that was fitted before a sent claim's repair date counts as that claim's part, whenever it failed.
- Credit notes' numbers are compared without their case or the spaces around them. An amount may have a euro sign.
- A claim that can't be saved as sent gets no number.
- Saving the garage's details, or opening another claim, saves a tab's unsaved changes too. Opening another claim also counts as a save for the other tabs. If only that can't be saved, there's no warning, and the warning is never printed.
- The notice of dropped changes stays until it's dismissed. Any Undo that was on offer goes with them, and a claim that was never saved is closed. A tab that was frozen finds out at its next change, which is dropped too, unless it starts a new claim.
- If the browser can't save the garage's details, it says so, and statements keep the ones from before. Closing Garage details without saving drops what was typed.
- The details go on a claim whatever garage it names, since they're this browser's. If two tabs have Garage details open, the later Save replaces both.
- If the saved details are damaged, unsent statements show none, and Garage details says so.
- Each tab starts its own claims. Starting the same one twice in a row files it once. Tabs that have the same claim open edit it together, and a tab that's opened or reloaded shows the claim that was last opened in any of them.

## Limits

These could cost a garage money. REVIEWS.md has steps for most of them.

**A claim that's refused, though it's owed**

- **Two cars can count as one,** since K-MS 2041 and KM-S 2041 have the same letters and digits. The second's visit or parts may then be taken for the first's.
- **Two parts of one kind, fitted and failed on the same days, count as one.** So a replacement that fails on the very day that both were fitted isn't paid.
- **For a replaced odometer, enter the car's true total distance,** and not what the new one shows. Otherwise its readings may disagree.

**A claim that asks for too much, which Falkenrath may turn down or take back**

- **Only the claims in this browser can be compared.** A second claim for a visit or a part isn't caught if the first is in another browser, or has been deleted. Nor is a part under a second repair date, until one of the claims is marked as sent. Each browser has its own numbers, which start again if its data is cleared.
- **A look-alike letter from another alphabet makes another car,** such as a Cyrillic К for a K. The visit and its parts can then be sent again.
- **A visit that's split over two repair dates is paid its shared labor twice.** For a minute after a computer wakes, New claim can also have the date on which it went to sleep.
- **Mileages aren't compared between claims.**
- **Only the withdrawn claim itself names its old number.** If the visit is sent on another one, Falkenrath has two claims for it, and neither says "Replaces".
- **An example counts as changed once a repair has been added and removed.** It can then be sent, with this garage's IBAN under another garage's name.

**A payment that goes wrong**

- **A sent claim keeps an old IBAN,** unless it's withdrawn and sent again. That can't be done while it has a credit note or a write-off, so Falkenrath then has to be told of a new bank separately.
- **Check the IBAN before sending.** Saving Garage details that were opened before another tab changed them brings the old ones back. If the saved details are damaged, a claim is sent without them, and only Garage details warns of that.
- **The copied statement doesn't say that its amounts are before VAT,** as the screen and the printout do. It also lacks the table of steps.

**Records that are lost**

- **A browser that crashes can lose its last minute of changes, and the page can't tell.** That includes a sending, a credit note or a new IBAN. Sent again, the claim has a new number and no "Replaces".
- **If two tabs save at nearly the same moment, one change may be lost without a warning.** That was seen 5 ms apart with 5 sent claims, and 200 ms apart with 1,100.
- **Unsaved changes go when their tab is closed or reloaded,** or when another tab saves. So make room from the tab that has them.
- **If any of what's saved is damaged, no claim is shown, and there's no backup or export.** The next change puts the damaged text under `claims.unread`, which the page can't open. If there's no room for that, nothing can be saved. The last numbers are also kept apart from the claims, so that they aren't given again.
- **There's room for about 1,200 sent claims,** since each keeps its statement, at about 4 KB with two repairs, and even a paid one can't be deleted or archived. Once storage is full and the drafts are gone, no claim can be sent, and no credit note recorded.

These are the other limits.

- **A key takes about 20 ms with 200 sent claims,** and 80 ms near the limit.
- **All claims fits a window 900 px wide,** and its rows are cards below about 770 px. In between, wide rows can still make it scroll sideways, and so can a very long job card in a wide window.
- **Don't go back to a release from before sending was added.** It would treat sent claims as unsent.

## What's proved

The proofs run from the saved claims to each one's amount due, and what's outstanding. They don't cover the browser's storage, so nothing here promises that a change is saved, or that a tab has the latest claims. They also stop short of what's drawn, printed or copied. The files are in site/src/rules/.

**Reading the form** (`review.stet`, in the terms of `form_terms.stet`)

- The repair that's ruled on has the car, the parts, the dates, the mileages, the steps and the time that were entered for it.
- A repair is held up just when it has a blank or impossible entry, or one of its mileages disagrees with that of another, fully entered repair on the claim. Nothing is paid for it if they disagree (`odometer.stet`).
- A repair is ruled on, which means accepted or refused, just when it isn't held up, the car is a possible one, and the visit has no earlier claim.
- A claim is complete just when it has a garage, a registration with a letter or a digit, a repair date that has come and at least one repair, and every repair was ruled on.

**One claim for a visit** (`visits.stet`)

- Only a visit's first claim can have an amount due, unchanged examples aside. That's the sent one, or else the one that was started first.
- Each of the others is a draft with nothing due, and points to the first.
- A repair that's ruled on is refused as paid just when a sent claim for its registration has its failed part. That goes by its kind and its days of fitting, failure and repair.
- A visit's first claim, if nothing has been sent for its car, gets just the figures that it would if nothing else were saved.

**Sent claims** (`drawer.stet`, in the terms of `drawer_terms.stet`)

- An unsent claim is sent just when it's complete, has an amount due and isn't an unchanged example. It keeps that amount and the parts that were accepted, and gets the day's date and a number for that year that isn't on record. A number never leaves the record (`numbers.stet`).
- Starting, editing, deleting, sending or crediting claims never changes or removes a sent one's form, number, date or saved statement. Only withdrawing that very claim does, and never while it has a credit note or a write-off.
- None of these sends a claim for a visit or a failed part that a sent claim has, or one without a registration and a repair date to compare. That holds whatever was sent before.
- None leads to two sent claims with the same number, unless what was saved already had two with the same number, visit or failed part.

**Credit notes and what's outstanding** (`sent.stet`, `state.stet`)

- What's credited, written off and outstanding adds up to the amount due, to the cent, and none is negative.
- A credit note is recorded just when its number, date and amount are within the rules. Otherwise a field is marked, and nothing is recorded.
- Removing a credit note leaves the write-off as it was.
- The page only writes off an amount, or removes a credit note, after a yes to the question for that amount and that note's number (site/src/app.stet). A write-off goes through just when that's the amount outstanding, and a removal just when the claim has that note. The question's wording is only tested.
- A sent claim's state follows the rule above, and one with anything outstanding is never "Paid" or "Written off".
- The two totals are the sums of what's outstanding on all sent claims, and on those that are over 30 days old.

**The garage's details** (`details.stet`, `statement.stet`)

- The details are accepted just when each is blank or within its rule, including the IBAN's check digits. Otherwise each wrong field is marked with a reason, and neither is accepted.
- An unsent claim's statement has a line for each detail that isn't blank, straight after the garage's name, or none on an unchanged example. Sending saves those lines (`drawer.stet`), and they're then as fixed as the rest.
- The details don't affect a statement's totals, whether it's a draft, or whether it can be sent.

**Cover and fit**

- A failure is covered just when it's within both limits. If it's covered, so is one that came no later and at no higher mileage (`cover.stet`).
- A part fits just when the catalog lists that very part for the car's engine and build month. A chain of successors is followed to its end (`fit.stet`).
- The recommended part is the newest in the failed part's line that fits, and there's none only if none fits. The parts on offer are that line, and the others of its kind that fit (`fit.stet`).
- A complete repair is accepted just when it's covered, both parts fit, no earlier one of its kind was accepted, and no sent claim has its failed part. A refusal holds every reason that applies, and no other (`ruling.stet`).

**Labor**

- However many repairs on a claim share a step, they get no more than its standard time between them. No repair is paid more time than it booked, or for a step that it didn't do (`ledger.stet`).
- No other way of sharing out the steps within those limits would pay more in all, and the search for it always ends (`sharing.stet`).
- An accepted repair is paid less than it booked only if each of its steps has been paid in full, to it or to another repair (`settlement.stet`).
- What an accepted repair booked beyond the standard time of its steps is cut as "over the standard time". The rest of its cut is "claimed twice", and is never more than other repairs were paid for those steps (`settlement.stet`).
- A repair's step counts as "already paid" just when other repairs were paid all of it (`labor_sheet.stet`).

**The amount due**

- It's the price of each accepted repair's new part, and the allowed time at €90 an hour. That time counts a step once at most, and only if an accepted repair did it (`settlement.stet`).
- It's never negative, never more than was claimed, and never has two parts of one kind (`settlement.stet`).
- The reductions add up to the whole difference, to the cent and the minute, and each has at least one reason (`reasons.stet`).

## Where the proofs stop, and what's only tested

- **One field's text.** The proofs rely on `find_part`, `read_km`, `read_minutes` and `read_euros` to turn it into a part or a number. Tests read back every part number, every time, and generated mileages and amounts.
- **Which claims are for one visit, and which came first.** The claims share with the code the list of examples, and `bare`, which picks out a registration's letters and digits, and is tested on every assigned character outside Unicode's private use. They take the lowest id for the first. It's proved that a claim has the latest id when it's started, but only tested that no two have the same one. Drawn lists of claims are compared with a plain model.
- **Parts that an earlier release sent** were saved without their day of failure, which is now found from the claim's form and statement. That it's the right day is only tested.
- **Following a sent claim.** It's only tested, against a plain model, that a withdrawal goes through when it may, and that a credit note or a write-off reaches the right claim and stays there. That a saved statement says what the page showed, and is drawn without the catalog, is tested on the page. So are the question before a withdrawal, and sending when storage is full or damaged. Nothing tests a crash.
- **Saving.** That a tab shows what's saved or warns, and follows the others, is tested on drawn runs of two tabs while storage fills and empties. Page tests also cover a frozen tab, damaged claims, and claims that the last release saved. Nothing tests a full storage for the spare record of numbers alone.
- **The garage's details.** The claims share with the code how an IBAN's case and spaces are taken out, and how it's put in fours. Those are tested. So is that the page saves only what was accepted, passes it to the statement and to sending, and follows another tab. A wrong detail can't be held at all, since its type is checked when it's made or read from storage.
- **The catalog and the labor guide.** The proofs take the listings, successors, prices, warranty limits, models and steps as given. Tests compare them with a second copy, so a real change has to be made in both. Both copies are ours, since the distributor is invented.
- **Reading a step's minutes from an account.** The claims share `Account.paid_for` with the code. It's proved that its answers add up to the account's total.
- **Which repair gets a shared step,** and that the order of the accepted repairs doesn't change the time paid. Both are compared with plain models.
- **The rest of the statement.** Its amount due, its time allowed, whether it's a draft and the garage's details are proved. That its tables and its list of reductions have the figures that were worked out is only tested.
- **Words.** Which field is marked and what it says, the wording of each reason, whether an unsent claim is listed as "Draft", "Nothing due" or "Complete", and how amounts and dates are written.
- **All that the page draws, saves, prints and copies,** and that each control changes its own field. Page tests read back the figures, tables and charts, and try unfinished dates, Undo, two tabs and a phone's screen. The list of saved claims is compared with a model.
- **Panics.** The claims are about calls that return. Sums and indexes that the compiler can't show to be safe are checked as the page runs, and only tests say that those checks never fail.

## The code

site/src/rules/ has the catalog and the rules, with no state or views, and its proofs/ has the longer lemmas. site/src/desk.stet has the state, site/src/store.stet saves the claims, and site/src/views/ draws them.

The page uses Stet's look, icons, tabs, menus, combobox, toasts, dialog and data tables. It has no tooltips, since every figure is written out. The two charts are drawn by hand, because Stet has no part for charts here. The claims aren't in a `storage.slot`, because one whose save has failed stops following the other tabs, and one that's only read makes typing twice as slow.
