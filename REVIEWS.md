# Reviews

## 2027-01-09, of commit cade09c

One small bug, in how a timeline is labeled. I found no way to ship a held pallet, lose a saved
change, or get a wrong recall list.

### What I tried
- **A separate model,** minute by minute, against the built server: 150 lines with 40 random steps
  each, full of ties, stops, voidings, corrections and changed travel times. The periods, holds,
  counts, recall lists and the board's list of failures all agreed. Two failures with one period had
  separate screens only where a pass divided them, or shared the minute of one. That seems fair.
- **The server:** a stranger, a disabled account, invitations to taken names and addresses, and 60
  pallets that were each shipped twice at once while a failure came in. Then I killed and restarted it.
- **The page,** in scenes and in Chromium: half-typed dates, decimal commas, odd addresses, two people
  correcting one pallet, Back or a reload with a dialog open, going offline, both clock changes, a
  phone's width, and the bytes of a recall list with odd labels and notes.
- **Size:** up to 1,872 pallets that were each held by 624 failures.

### Bug
1. **A timeline loses its dates after the clocks change.**
   - Input: on a device in Rome, at 02:50 on 2027-11-02, open the board and choose "3 days".
   - Right answer: the axis marks Oct 31, Nov 1 and Nov 2, as it marks each midnight in any other
     week. It's how someone tells which day a pallet or a period is on.
   - What it did: the axis reads "12:00 PM, Oct 31, 11:00 AM, 11:00 PM, 11:00 AM, 11:00 PM". So the
     last date before "Now" is two days old. On 2027-03-30 it reads "12:00 PM, Mar 28, 1:00 PM,
     1:00 AM, 1:00 PM, 1:00 AM". No hold is affected.

### For the owner to decide
The first three can let pasta that's at risk ship.

1. **A pallet that's logged inside a stop gets no question.** With 4 h of travel, checks pass at 08:00
   and 10:00, and one fails at 09:00. Someone logs a stop from 10:30 to 16:00, by mistake. Then P is
   logged, packed from 12:30 to 13:30. It "is clear", counts as checked, and ships. Had P been logged
   first, it would be held, and the stop would have needed confirming. Should P need that too?
2. **A time in the hour that repeats is taken as the first, with no warning** (README.md names this).
   In Rome on 2027-10-31, with 2 h of travel, checks pass at both 02:00s and at 03:00. A failure from
   the second 02:30 is typed in. A pallet that was packed from 04:15 to 04:45 stays clear, and counts
   as checked. Should the form ask which 02:30 is meant?
3. **A very large voiding can't be made at all** (NOTES.md names this). One pass stood between 1,000
   pallets and 1,000 later failures. Voiding it was refused with "ask for less at once", which nobody
   can do, and all of the pallets stayed clear.
4. **An operator's recall list has no email addresses** (NOTES.md, question 1). The ticket wants
   whoever is on shift to be able to reach the shipper, and a standing rule forbids it.
5. **A spreadsheet may change a recall list's cells.** The labels 0412 and 1E5 are written bare, so it
   may read them as 412 and 100000. The note `Dock 2;=1+1` gets no apostrophe, which matters if it
   splits at semicolons. Both follow the ticket. I checked the bytes, and had no spreadsheet.
6. **The board slows down as a long run of failures is voided,** as it might be after mistyped limits.
   With 624 failures over 1,872 held pallets, its list of failures took 0.2 s. That became 3.6 s after
   100 voidings, and the board took 22 s to open after all of them. A weekend's run, of 144 failures
   over 432 pallets, stayed at 0.1 s.
7. **Two accounts can have names that look the same.** "Ann Lee" can be invited again with two spaces,
   or with a no-break space, and "quinn" with an invisible character. A history shows only the name.
8. **Old data that lacks a hold stops the server from starting** (README.md names this). The log names
   the rule but not the pallet. It also says how to start anyway, which skips the check that the proof
   of complete holds rests on.

## 2027-01-09, a second review, of commit 98aa8f7

Two bugs, both in the page. The first loses a failing check, though only after a rare network fault.
The code hasn't changed since the review above, so its bug and its questions stand.

### What I tried
- **Lost replies and outages,** in scenes and in Chromium, and what's entered afterwards in that tab.
- **A failure's screen in Chromium,** with 32 to 6,000 pallets and up to 300 failures.
- **Accounts:** inviting again across ranks, withdrawn and disabled invitations, two admins demoting
  each other at once, a second ADMIN_EMAIL, a demotion with a dialog open, and two people in one browser.
- **Input:** odd numbers in four languages, odd searches, pages and sorts, checks back to the year 1,
  and a label that's typed as a scanner would.
- **The machine:** data files that were cut short, damaged, missing or behind a link, two servers on one
  folder, a clock that's set back, and a restart while the mail relay was down. I didn't try a backup.

### Bugs
1. **After a lost reply, a later check with the same reading isn't saved, and its pallets can ship.**
   - Input: the travel time is 0, and check 1 passes at 08:00. At 09:00 Olga logs 13.1 with the time
     left blank. It's saved as check 2, but that call's replies are lost for a minute while other calls
     get through (`:lost_reply(100)` in a scene). The form says "This may or may not have been saved",
     and she cancels it. At 09:30 Quinn logs a pass. At 10:02, in the same tab, Olga opens a new form and
     logs a new sample, also 13.1 with the time left blank. Then P is logged, packed from 09:40 to 10:00.
   - Right answer: check 4 fails at 10:02, since a blank time is now. The line is failing, and P is held.
     Or at least the form stays open, and asks whether this is a new sample.
   - What it did: it saved nothing, and closed the form. It said "Check 2 failed" and "That was the same
     as your earlier try, so it's been saved only once". The line stayed "Passing", and P was clear and
     shipped.
   - A stop with blank times is lost in the same way, once someone else has ended the first. The page
     says "The stop is logged".
   - It still happens if Olga logs a pallet in between. It doesn't if she logs a different reading in
     between, or if the whole connection was down.
2. **"Tick them" ticks only the pallets on the table's present page, which may be none.**
   - Input: with 4 h of travel, a check passes at 08:00 and one fails at 09:00. P1 to P32 are packed for
     15 minutes each from 12:00. Then a pass from 15:00 is logged. Quinn opens the failure's screen, which
     says that 4 held pallets are outside the period, and presses "Tick them".
   - Right answer: P29 to P32 are ticked, and "Release 4" is offered, since those are the pallets that the
     button is about.
   - What it did: nothing, with no message. The table shows 25 rows, and those four are on page 2.
   - With the pass at 13:00 instead, it says 12 and ticks 5. Pressing it again on page 2 ticks the other
     7 and unticks those 5, and the dialog doesn't name them as left out. With 993 outside, it ticked 18.
     The rest stay held, so nothing ships wrongly.

### For the owner to decide
1. **A scanned label is added to the suggested one.** The pallet form suggests P8, with the cursor after
   it. Typing SG-9 and Enter, as a scanner does, saved the pallet as P8SG-9. A label can't be changed, so
   it has to be scrapped and logged again. Will anyone use a scanner?
2. **Disabling an admin leaves their invitations working.** Bea invited a spare address as an admin, and
   was then disabled. The link still gave a working admin's account. People lists the invitation, but not
   who sent it. Should it end with her access?
3. **Data that's cut short after a crash opens with only a line in the log.** I killed the server and cut
   60 bytes off its journal. It started without the last failure, so 30 held pallets were clear. A journal
   that was cut after a clean stop was refused. This is how Stet's store starts, and it takes a faulty
   disk or copy. Should the board warn of it?
