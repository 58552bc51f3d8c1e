# Notes

## Open questions
The brief leaves these open. Each says what the app does today.

1. **What if a period shrinks after its holds were placed?** A passing check that's logged late (as
   when a shift's checks are typed in afterward), a voided failure or a corrected packing time can
   leave a held pallet outside the period. The brief asks for exactly the pallets at risk, but also
   says that only quality staff lift a hold. The hold stays, marked "outside the period", until
   quality staff release it.
2. **Does a pallet that only touches a period overlap it?** No. One that ended at the very minute
   that the period starts isn't held, since that minute's pasta is the sample that passed. There's no
   safety margin on either side.
3. **Is an admin quality staff?** No. An admin manages people and lines, and decides nothing about a
   pallet.
4. **May a pallet ship before any check has covered it?** Yes, since it has no hold. The operator is
   warned first.
5. **Does a release still count if more of the pallet turns out to be at risk?** Yes. A pallet that
   was released while it was inside a failure's period stays released from that failure, even if a
   voided pass then widens the period, or its packing times are corrected. So a pallet that was
   released for one minute's overlap can be corrected by an operator to lie wholly inside, and then
   shipped. The alternative is to hold it again whenever more of it comes inside.
6. **Which travel time counts if it changes between a pass and a failure?** The failure's, for both
   ends of its period. If a check passes at 02:00, the travel time goes from 2 to 4 hours, and one
   fails at 03:00, the period starts at 06:00. A pallet packed from 04:00 to 05:00 stays clear, and
   is no longer marked as unchecked. That's right if the old time was a mistake, but not if the line
   was slowed. The alternative is to use whichever time gives the wider period.
7. **Should quality staff confirm a time that's over 14 days old?** They aren't asked. A failure
   that's typed with last year's date is saved, and misses today's pallets. Only the year that's
   shown beside it gives it away.
8. **What does a typed time mean in the hour that repeats when the clocks go back?** The first of
   the two. So a failure from the second is saved an hour early, and may miss pallets. A time that's
   left blank, or as the form filled it in, is right. The alternative is to ask which is meant.
9. **May one person both release and ship?** Not from one account. But quality staff can invite an
   operator at a second address of their own, and under any name, even a colleague's. The history
   shows only names. The alternative is that only admins invite, and that names are unique.

## Rules that must always hold

| Who | May |
|-|-|
| A visitor | See nothing. People join by invitation only |
| Everyone who is signed in | See every line, check, pallet and decision |
| An operator | Log checks and pallets, correct a pallet's details, and ship clear pallets |
| Quality staff | Log and void checks, correct a pallet's details, release, scrap, take a shipped pallet back into stock, set up lines, and invite or disable operators |
| An admin | Set up lines, invite or disable anyone, and give roles |

- A failure's period runs from the last passing check before it to the first one after it, on the
  same line, shifted by the travel time to packing. It stays open until a later check passes.
- A failure holds every pallet that overlaps its period, whichever of the two was logged first, and
  puts no hold on any other.
- Only quality staff can lift a hold, or scrap a pallet.
- A pallet never ships while any hold remains, even from an old screen.
- A scrapped pallet stays scrapped, and never ships.
- Nobody decides about a pallet that has changed since they saw it. Losing the passing check that
  covered it counts as a change, but gaining one doesn't.
- Nothing is logged for a time that hasn't come yet.
- No check or pallet is ever deleted, and no check's reading is ever changed.
- Every change to a pallet is in its history, under the name of whoever made it. The history has
  nothing that didn't happen, and is never rewritten.
- Only quality staff and admins can see people's email addresses.

## Other rules
- A check passes if its moisture is within the line's limits, which count as within.
- A check keeps the limits and the travel time that its line had when it was logged. To apply a
  corrected travel time to a failure, log the check again and void the first.
- A failure with no passing check before it holds everything that its line packed earlier.
- A check that passed in the same minute as a failure neither starts nor ends its period.
- Each failure puts its own hold on a pallet, so a new failure holds a released pallet again.
- A pallet that was released while it was outside a period is held again if it comes back inside.
- A failure also holds a pallet that has already shipped, which then shows as "To recall". Quality
  staff release it, or take it back into stock, where they can scrap it.
- A decision about several pallets is made for all of them or for none.
- On the Pallets screen, a tick goes when its pallet leaves the page, and the next decision's dialog
  names that pallet as left out.
- A release of many hundreds of thousands of holds is refused as too large, and has to be made in parts.
- Releasing, scrapping, taking back and voiding each need a reason.
- A failure stays on the board while it holds a pallet, or its pasta is still to reach packing.
  Failures that have the same period are shown together.
- Times are kept to the minute, and are typed and shown in the device's time zone. A time that's left
  blank is now, by the server's clock. A date is shown with its year unless that's this year.
- An operator can't enter a time that's over 14 days old, since that's usually a mistyped date.
  Quality staff can.
- A pallet's label is unique, is kept in capitals, and can't be changed. Quality staff scrap one that
  was logged by mistake.
- Quality staff can scrap any pallet that's in stock, even a clear one.
- Packing a pallet takes from a minute to 7 days, and a travel time is at most 4 days.
