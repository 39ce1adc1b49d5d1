# Reviews

## 9 Jan 2027, at 2bac73c

I tried the released page in Chromium: double presses, odd text, amounts, dates and IBANs, another time zone, printing in dark mode, two tabs, a frozen tab, Back, and storage that was damaged, or filled with about 1,290 sent claims. The amounts claimed and due on 226 drawn claims, with up to eight repairs at the edges of cover and fit, all matched a separate model. I didn't try a crash, two saves in the same instant, or another browser.

"A" is the first example with its job card changed to B-1.

### Bugs

Both begin with a save that fails. I saw each with storage that was really full, and the steps here use a page test's `set_storage_full`.

**1. Once the notice of a failed save is dismissed, later work looks saved and is lost without a warning.**

- Input: send A, and fill the storage. Record G-1 for 100, and press Dismiss on "Your changes couldn't be saved on this device." Record G-2 for 368,50, and reload.
- Right: the page turns G-2 down, or says that it isn't saved, as it does for sending and for the garage's details. It's the garage's record of what has been paid, and the notice was about an earlier change.
- Seen: G-2 is listed and the claim is "Paid", with no warning anywhere. After the reload it's "Sent", with €468.50 outstanding and no credit note. A new claim that was started over a minute after Dismiss was lost just as silently.

**2. After a failed save, a tab can stop saving and following other tabs, even when there's room again.**

- Input: open A in two tabs, and fill the storage. In the first, change the job card to B-1234, which can't be saved. Make room. In the second, send A and record G-1 for 400. In the first, start a claim for K-N 1, look at All claims, and reload.
- Right: the first tab shows A as sent and locked, with €68.50 outstanding, and K-N 1 is saved. README.md says that a sent claim can't be changed, and that tabs edit a claim together. At the least, the tab should say that it's out of date and has to be reloaded.
- Seen: it lists A as "Complete" with no number, shows €0.00 outstanding, and offers to edit and send it. K-N 1 is gone after the reload. It shows only the notice from bug 1, or nothing if that was dismissed. The second tab's work isn't harmed. With real storage, deleting drafts in the second tab to make room is enough to cause this, and deleting twelve in the first didn't end it.

### For the owner to decide

These follow the rules as they're written, or are gaps that README.md names. Each could hurt a user.

1. **A sent claim keeps an old IBAN.** Save the details, send A, record G-1 for 400, and save a new IBAN. The statement still has the old account, with €68.50 to come. The ticket says that every statement shows the new one. This is the question in README.md.
2. **Two cars can count as one.** K-MS 2041 and KM-S 2041 are different German registrations. Send A, and enter the same repairs for KM-S 2041 on 1 Dec 2026. Both are refused as "already on claim 2027-001", and €0.00 of €611.00 is due.
3. **A part that's replaced on the day it was fitted can be paid twice.** Keep just A's pump, fitted at 152,890 km and failed at 152,900 km, with all three dates 25 Nov 2026, and send it. The same entries with the repair date 26 Nov can be sent too, and €769.20 is outstanding for one pump.
4. **Mileages aren't compared between claims.** Send A, which has 152,900 km on 23 Nov 2026. A pump on that car, fitted on 25 Nov at 10 km and failed on 7 Jan at 500 km, is paid €384.60.
5. **A paid claim can't be archived to make room,** short of removing its credit notes, withdrawing it and deleting it. Once storage is full and the drafts are gone, no claim can be sent, and credit notes for those that are outstanding soon can't be saved.
6. **One lost character hides every claim,** with all that's outstanding, and the page has no backup or export. With 1,286 sent claims, the damaged text also wasn't copied to `claims.unread`, and the warning didn't go as README.md says it does. The text stayed under `claims`, and the next change couldn't be saved.
7. **Adding a repair to an example and removing it counts as a change,** though every field is as it was. The example can then be sent, with this garage's IBAN under another garage's name.

## 9 Jan 2027, a second review, at 448a060

The code is the same as above, so that review's bugs and points still stand. I tried the released page in Chromium where it hadn't looked: killing the browser, two saves at nearly the same instant, blocked storage, claims saved by the last release, typing and Undo by keyboard, double clicks and taps by position, six repairs printed on A4, and All claims with 1,005 sent claims and at widths from 320 to 1,440 px. On 250 drawn claims with two to seven repairs, the statement's tables, reductions and reasons for shared labor all agreed with each other, and were the same after sending and a reload. No number was given again after a crash. I didn't try another make of browser, or a real phone.

"A" is again the first example with its job card changed to B-1.

### Bug

**1. An invisible character in a pasted registration lets one visit be paid twice.**

- Input: send A. Make A again, and paste `K-MS\u{200b} 2041` as its registration, which has a zero-width space. Text copied from an e-mail or a web page can have one. Mark it as sent.
- Right: the second is a draft with nothing due, or its registration is marked. README.md says that a visit has one claim, whatever the registration's spaces, and nobody can see a difference between these two. A no-break space, a soft hyphen and a byte order mark are all ignored already.
- Seen: it's sent as 2027-002, with no warning. All claims has two rows for K-MS 2041 on 25 Nov 2026 that look alike but for their numbers, and €937.00 is outstanding in place of €468.50. With the repair date 26 Nov, the two failed parts are paid again too. Marks of text direction do the same, as in `K-MS 2041\u{200e}` and `\u{202a}K-MS 2041\u{202c}`.

### For the owner to decide

These follow the rules as they're written, or are gaps that README.md names. Each could hurt a user.

1. **A crash can undo a sending and a new IBAN, and the page doesn't say so.** Type in A for 12 seconds, save a new IBAN, send A as 2027-001, and kill the browser 20 seconds later. A is then "Complete", with nothing outstanding, though its statement may have gone to Falkenrath. Sent again, it's 2027-002, has the old IBAN, and doesn't say that it replaces 2027-001.
2. **A visit that's split over two dates is paid its shared labor twice.** Send A's pump alone, and then its thermostat alone with the repair date 26 Nov. The job card, the day of failure and the mileage are the same on both, and €573.50 is due in place of €468.50.
3. **A stray click changes what's been paid, without a question.** At widths of 900, 1,280 and 1,920 px, "Write off the rest" appears just where "Mark as sent" was. A double click is ignored, but a second click 0.6 seconds later writes off all €468.50, which then never shows as overdue unless it's taken back. One click also removes a credit note, and that has no Undo.
4. **A claim can be fixed with the wrong IBAN, or with none.** Open Garage details in one tab, and save a new IBAN in another. Saving just a new customer number in the first brings the old IBAN back, and the next claim is sent with it. If the saved details are damaged, a claim is sent without them, and only Garage details has a warning.
5. **A visit can be sent again without naming its withdrawn number.** Send A, withdraw it, delete it, and enter it afresh. It goes as 2027-002 with no "Replaces", so Falkenrath has two claims for the visit. The same happens without deleting, if an older draft for the visit takes over at the withdrawal.
6. **Some second claims aren't caught.** After A is sent, the same claim for K:MS 2041 or K.MS 2041 is due another €468.50. If A isn't marked as sent, a copy dated 26 Nov is "Complete" too, and its statement has no warning. Two browsers in one garage each give out 2027-001.
7. **Two tabs' saves can collide for longer than README.md's "few milliseconds".** Of two claims that a script sent from two tabs, one went back to unsent without a warning. That happened 5 ms apart with 5 sent claims saved, 50 ms apart with 300, and 200 ms apart with 1,100, but never 400 ms apart. One person would hardly be that quick.
8. **Just after a computer wakes, New claim can have an old repair date.** I put the page's clock forward three days, in place of a weekend's sleep. New claims still got 9 Jan, until a minute later. That date decides which visit a claim is for.
9. **The copied statement doesn't say that its amounts are before VAT,** as the screen and the printout do. It also lacks the table of steps.
