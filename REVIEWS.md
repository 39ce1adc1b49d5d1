# Reviews

## 9 Jan 2027, at 2bac73c

I tried the released page in Chromium: double presses, odd text, amounts, dates and IBANs, another time zone, printing in dark mode, two tabs, a frozen tab, Back, and storage that was damaged, or filled with about 1,290 sent claims. The amounts claimed and due on 226 drawn claims, with up to eight repairs at the edges of cover and fit, all matched a separate model. I didn't try a crash, two saves in the same instant, or another browser.

"A" is the first example with its job card changed to B-1.

### Bugs

Both begin with a save that fails. I saw each with storage that was really full, and the steps here use a page test's `set_storage_full`.

**1. Once the notice of a failed save is dismissed, later work looks saved and is lost without a warning.**

- Input: send A, and fill the storage. Record G-1 for 100, and press Dismiss on "Your changes couldn't be saved on this device." Record G-2 for 368,50, and reload.
- Right: the page turns G-2 down, or says that it isn't saved, as it does for sending and for the garage's details. It's the garage's record of what has been paid, and the notice was about an earlier change.
- Seen: G-2 is listed and the claim is "Paid", with no warning anywhere. After the reload it's "Sent", with €468.50 outstanding and no credit note. A new claim that was started over a minute after Dismiss was lost just as silently.

**2. After a failed save, a tab can stop saving and following other tabs, even when there's room again.**

- Input: open A in two tabs, and fill the storage. In the first, change the job card to B-1234, which can't be saved. Make room. In the second, send A and record G-1 for 400. In the first, start a claim for K-N 1, look at All claims, and reload.
- Right: the first tab shows A as sent and locked, with €68.50 outstanding, and K-N 1 is saved. README.md says that a sent claim can't be changed, and that tabs edit a claim together. At the least, the tab should say that it's out of date and has to be reloaded.
- Seen: it lists A as "Complete" with no number, shows €0.00 outstanding, and offers to edit and send it. K-N 1 is gone after the reload. It shows only the notice from bug 1, or nothing if that was dismissed. The second tab's work isn't harmed. With real storage, deleting drafts in the second tab to make room is enough to cause this, and deleting twelve in the first didn't end it.

### For the owner to decide

These follow the rules as they're written, or are gaps that README.md names. Each could hurt a user.

1. **A sent claim keeps an old IBAN.** Save the details, send A, record G-1 for 400, and save a new IBAN. The statement still has the old account, with €68.50 to come. The ticket says that every statement shows the new one. This is the question in README.md.
2. **Two cars can count as one.** K-MS 2041 and KM-S 2041 are different German registrations. Send A, and enter the same repairs for KM-S 2041 on 1 Dec 2026. Both are refused as "already on claim 2027-001", and €0.00 of €611.00 is due.
3. **A part that's replaced on the day it was fitted can be paid twice.** Keep just A's pump, fitted at 152,890 km and failed at 152,900 km, with all three dates 25 Nov 2026, and send it. The same entries with the repair date 26 Nov can be sent too, and €769.20 is outstanding for one pump.
4. **Mileages aren't compared between claims.** Send A, which has 152,900 km on 23 Nov 2026. A pump on that car, fitted on 25 Nov at 10 km and failed on 7 Jan at 500 km, is paid €384.60.
5. **A paid claim can't be archived to make room,** short of removing its credit notes, withdrawing it and deleting it. Once storage is full and the drafts are gone, no claim can be sent, and credit notes for those that are outstanding soon can't be saved.
6. **One lost character hides every claim,** with all that's outstanding, and the page has no backup or export. With 1,286 sent claims, the damaged text also wasn't copied to `claims.unread`, and the warning didn't go as README.md says it does. The text stayed under `claims`, and the next change couldn't be saved.
7. **Adding a repair to an example and removing it counts as a change,** though every field is as it was. The example can then be sent, with this garage's IBAN under another garage's name.
