# Auto Part Warranty Claim

A garage's claim on a German parts distributor, for a part that failed under warranty. The page follows replaced part numbers, checks that each part suits the car, removes labor that's claimed twice, and gives a reason for every reduction. The distributor, the cars and the catalog are invented.

It opens on an example, and **Examples** has three more. For your own, press **New claim**, enter the car, and add each repair from the visit. The total follows as you type. **Statement** is the finished claim, to print or to copy into an e-mail. Claims are kept in the browser, and nothing is sent anywhere.

It's written in Stet, whose pages are experimental. It has only been tried in Chromium.

    stet run --watch    # serves it at http://127.0.0.1:8080
    stet prove          # proves the claims
    stet test           # runs the tests, some of them in Chromium
    stet release        # writes the site to site/dist

## The rules

- **A step that repairs share on one visit is paid once.**
- **Cover ends at the time limit or the distance limit, whichever comes first.**
- **A successor is never assumed to fit.** Each part has its own listing of engines and build months.

The brief leaves the rest open, so these were decided here. A real distributor might choose otherwise.

- Cover runs from the failed part's fitting to its failure, and the last day and the last kilometer are included. A warranty that would end on a day that the month lacks ends on the month's last day. There's no deadline for sending a claim.
- A repair is refused, part and labor, if its cover had ended, if the failed part or the new one isn't listed for the car, or if an earlier repair of the same kind on the visit was accepted. The new part needn't be a successor, so long as it's of the same kind and is listed.
- A repair is paid no more than it booked, nor more than the standard time of the steps that were done. A blank time claims the standard time.
- A shared step goes to the first accepted repair, unless giving it to another lets more of the booked time be paid. So a garage that has already left the overlap out of one repair isn't cut for it again.
- Labor is €90 an hour, and the new part is paid at its catalog price. There's no VAT, and nothing for coolant.
- A repair with a blank or impossible entry counts for nothing, and the statement is marked as a draft.
- One claim is one visit. Claims aren't compared with each other.

## What's proved

These hold for any repairs, once the form has been read into dates, mileages, parts and steps.

- However many repairs share a step, they get no more than its standard time between them. No repair is paid more time than it booked, or for a step that it didn't do (`ledger.stet`).
- An accepted repair is paid less than it booked only if each of its steps has been paid in full, to it or to another repair (`settlement.stet`).
- A failure is covered just when it's within both limits. If it's covered, so is one that came no later and at no higher mileage (`cover.stet`).
- A part fits just when the catalog lists that very part for the car's engine and build month. The successor that the page recommends is so listed, and a chain of successors is followed to its end (`fit.stet`).
- A complete repair is accepted just when it's covered, both parts fit, and no earlier one of its kind was accepted. A refusal holds every reason that applies, and no other (`ruling.stet`).
- Only an accepted repair is paid for its part or its labor (`settlement.stet`).

## What's only tested

- Reading the form: part numbers, mileages, the order of the dates, and which steps a job has.
- That the labor paid is the most that the rules allow, in whichever order the repairs come, and that the search for it ends. It's compared with a brute-force model.
- Telling that an earlier repair was of the same kind, and reading a step's minutes from an account. The proofs share those two helpers with the code.
- That the recommended successor is the newest one that fits.
- How a cut divides between "over the standard time" and "claimed twice", the sums in euros, and the words of each reason.
- All that the page draws, saves and prints. Page tests read back the figures, tables and charts, and try Undo, two tabs and a phone's screen.

## The code

site/src/rules/ has the catalog and the rules, with no state or views. site/src/desk.stet has the state, and site/src/views/ draws it.

The page uses Stet's look, icons, tabs, menus, combobox, toasts and data tables. It has no dialog, since deleting is undone from a toast, and no tooltips, since every figure is written out. The two charts are drawn by hand, because Stet has no part for charts here.
