# Notes

## Open questions
None.

## Rules that must always hold

| Who | May |
|-|-|
| A visitor | See nothing. People join by invitation only |
| Everyone who is signed in | See every line, check, stop, pallet and decision, and download a recall list |
| An operator | Log checks and pallets, log and end stops, correct a pallet's details, and ship clear pallets |
| Quality staff | Log and void checks, log, end and void stops, correct a pallet's details, release, scrap, take a shipped pallet back into stock, set up lines, and invite or disable operators |
| An admin | Set up lines, invite or disable anyone, and give roles |

- A failure's period runs from the last passing check before it to the first one after it, on the
  same line, shifted by the travel time to packing. It stays open until a later check passes.
- Where travel times differ, the period is the wider one. Its start is shifted by the shorter of that
  pass's travel time and the failure's, and its end by the longer of that pass's and the failure's.
  Of passes in the same minute, the one that gives the wider period counts.
- Travel time counts only the minutes that the line runs. Each end of a period comes once the line
  has run for that end's travel time since its pass. A stop that begins in that very minute doesn't
  delay it.
- A stop with no end yet doesn't delay a period's start. If it delays the end, the period is open
  until the restart.
- A pass that's sampled during a stop, including the minutes of its start and end, bounds no period
  and makes no pallet checked. A failure during a stop counts as usual.
- A failure holds every pallet that overlaps its period as the stops move it, in whatever order the
  checks, pallets and stops were entered, and puts no hold on any other.
- A clear pallet has no minute inside a failure's period, unless quality staff released it from that
  failure while that minute was inside.
- Only quality staff can lift a hold, or scrap a pallet.
- Nothing that's done to a stop ever lifts a hold.
- No two unvoided stops on a line overlap, though they may touch. A stop with no end overlaps
  everything after its start.
- No pallet comes to lie wholly within a stop unless someone confirms it, whichever was entered
  first.
- A stop is never deleted, and never changes except to be ended once or voided once, in the name of
  whoever did it.
- A pallet never ships while any hold remains, even from an old screen.
- A scrapped pallet stays scrapped, and never ships.
- Nobody decides about a pallet that has changed since they saw it. Losing the passing check that
  covered it counts as a change, but gaining one doesn't.
- A release is refused if any failure that holds the pallet now has a minute of it inside that
  wasn't when the screen was drawn, whatever the cause.
- A form that closes as saved has saved what was entered in it, exactly once.
- "Tick them" ticks every pallet that its message counts, and no other, whatever the table shows.
- Nothing is logged for a time that hasn't come yet.
- No check or pallet is ever deleted, and no check's reading is ever changed.
- Every change to a pallet is in its history, under the name of whoever made it. The history has
  nothing that didn't happen, and is never rewritten.
- Only quality staff and admins can see people's email addresses, so an operator's recall list has
  none.
- A recall list has every pallet that its failures have to recall, once each, and no other.
- Downloading a recall list changes nothing.

## Other rules
- A check passes if its moisture is within the line's limits, which count as within.
- A check keeps the limits and the travel time that its line had when it was logged. To apply a
  corrected travel time to a period, log its failure and the passes on either side again, and void
  the first ones.
- A pallet that only touches a period doesn't overlap it. There's no safety margin on either side.
- If a period shrinks or a pallet is corrected out of it, the hold stays, marked "outside the
  period", until quality staff release it.
- A pallet counts as checked only if it ended by its line's latest pass, plus the shorter of that
  pass's travel time and the line's present one. Of passes in the same minute, the shortest counts.
  Stops delay that time just as they do a period's start.
- A clear pallet may ship before it counts as checked. The operator is warned first.
- An admin isn't quality staff, and decides nothing about a pallet.
- A failure with no passing check before it holds everything that its line packed earlier.
- A check that passed in the same minute as a failure neither starts nor ends its period.
- Each failure puts its own hold on a pallet, so a new failure holds a released pallet again.
- A failure holds a released pallet again whenever a change brings inside its period a minute of the
  pallet that wasn't inside just before, unless the pallet is scrapped. Minutes go by the clock, so
  correcting a pallet to other minutes of the same period holds it again. Any other change leaves
  the release standing.
- A release that was saved before releases were limited to the pasta at risk covers whatever was
  inside the period when a version with that limit first opened the data.
- A failure also holds a pallet that has already shipped, which then shows as "To recall". Quality
  staff release it, or take it back into stock, where they can scrap it.
- Whatever is entered in a newly opened form is a new entry, even if it matches one that may or may
  not have been saved. Trying again in a form that was never closed saves only once.
- A decision about several pallets is made for all of them or for none.
- A tick goes when its pallet leaves the list, or when the search or the filter changes. On the
  Pallets screen it also goes when its pallet leaves the page. The next decision's dialog names that
  pallet as left out, unless it has been ticked again.
- A release of many hundreds of thousands of holds is refused as too large, and has to be made in parts.
  A voiding or a stop that would place that many is refused too, and saves nothing.
- Releasing, scrapping, taking back and voiding each need a reason.
- A failure stays on the board while it holds a pallet, or its pasta is still to reach packing.
  Failures that have the same period are shown together.
- A line isn't failing if a check has passed since its failure, even while a stop keeps the period
  open. It shows as stopped and passing, and the failure as "Open until the line restarts".
- A failure's screen offers a recall list whenever it has a pallet to recall. The file is
  recall-check-N.csv, where N is the first failure on that screen. It has each shipped pallet that
  any failure on that screen holds at the moment of the download, even outside the period.
- The list's columns are Pallet, Product, Line, Packing began, Packing ended, Shipped, Delivery,
  Shipped by and Email. The last four are the time and the note of the pallet's latest shipping, and
  the name and address of whoever shipped it, even if they've been disabled.
- An operator's file has every row and name. Its Email cells are empty, and the page says why.
- Its times look like 2027-03-01 15:00, in the device's time zone. Its rows go by the minute of
  shipping, earliest first, and then by label, a character at a time.
- It opens in a spreadsheet with commas, quotes and accents intact. A cell that begins with =, +, -
  or @ gets an apostrophe in front, even if it's a number.
- In the table on a failure's screen, a pallet that those failures no longer hold says "Released by
  NAME", for its latest release from them, unless it's scrapped. It says so even if another failure
  holds it.
- A failure's screen says which travel time each end of its period used, if they differ. It lists
  the stops that delayed the period, and gives each end's delay apart from its travel time.
- A stop lasts at least a minute, with no upper limit. Its times follow the rules for a check's, so a
  start or a restart that's left blank is now. A new stop whose end is left blank has no end.
- If a pallet on the line was packed wholly within a stop, even a scrapped one, it's named, and
  nothing is saved until that's confirmed. That goes for a new stop, a restart and a replacement. A
  stop with no end takes in every pallet that was begun since its start.
- Likewise, if a pallet was packed wholly within one unvoided stop on its line, that stop is named
  with its times, and nothing is saved until that's confirmed. That goes for a new pallet, and for a
  correction that changes its line or times. It goes by the stops at the moment of saving, and a
  confirmation covers only the stop that was named, even if that has been ended since. It has no
  effect on the pallet's holds.
- Logging, ending or voiding a stop places at once the holds that it calls for, and says how many.
- A voided stop counts for nothing. A replacement that's entered in the same step is on the same
  line, and only the final periods place holds. If it's refused, the stop isn't voided.
- A voiding is refused if the stop has been ended since the screen was drawn.
- Stops are listed by when they began, newest first.
- Times are kept to the minute, and are typed and shown in the device's time zone. A time that's left
  blank is now, by the server's clock. A date is shown with its year unless that's this year.
- A timeline's marks are at round times on the device's clock, with dates at its midnights, on both
  sides of a clock change. A time that repeats is marked again only if every hour is. One that's
  skipped has no mark, except that a day with no midnight has its date as it begins.
- A time that's typed in the hour that repeats when the clocks go back is the first of the two.
- An operator can't enter a time that's over 14 days old, since that's usually a mistyped date.
  Quality staff can, for a check, a stop or a correction, once they've confirmed it. They're shown
  its full date, and how many days ago that was by the calendar.
- An invitation is refused if another account has that name, even a disabled or invited one. Names of
  people and of lines are compared without regard to case, or to spaces around them. Accounts that
  already share a name keep it, even if their invitation is sent again.
- A pallet's label is unique, is kept in capitals, and can't be changed. Quality staff scrap one that
  was logged by mistake.
- Typing as soon as the pallet form opens replaces the suggested label, which can also be kept or
  edited.
- Quality staff can scrap any pallet that's in stock, even a clear one.
- Packing a pallet takes from a minute to 7 days, and a travel time is at most 4 days.
