# Notes

## Open questions
None.

## Rules that must always hold

### Who may do what

| Who | May |
|-|-|
| A visitor | See nothing. An account comes only by invitation |
| Everyone who is signed in | See every line, check, stop, pallet and decision, and download a recall list |
| An operator | Log checks and pallets, log and end stops, correct a pallet's details, and ship clear pallets |
| Quality staff | Log and void checks, log, end and void stops, correct a pallet's details, release, scrap, take a shipped pallet back into stock, set up lines, and invite or disable operators |
| An admin | Set up lines, invite or disable anyone, and give roles |

- Only quality staff can lift a hold, or scrap a pallet. An admin isn't quality staff.
- Only quality staff and admins can see people's email addresses. So an operator's recall list has
  every row and name, but its Email cells are empty, and the page says why.

### Periods
- A failure's period runs from the last passing check before it to the first one after it, on the
  same line, shifted by the travel time to packing. It stays open until a later check passes. With no
  pass before it, it has everything that its line packed earlier. A pass in the failure's own minute
  neither starts nor ends it.
- Where travel times differ, the period is the wider one. Its start is shifted by the shorter of that
  pass's travel time and the failure's, and its end by the longer of that pass's and the failure's.
  Of passes in the same minute, the one that gives the wider period counts.
- Travel time counts only the minutes that the line runs. Each end of a period comes once the line
  has run for that end's travel time since its pass. A stop that begins in that very minute doesn't
  delay it.
- A stop with no end yet doesn't delay a period's start. If it delays the end, the period is open
  until the restart.
- A pass that's sampled during a stop, including the minutes of its start and end, bounds no period
  and makes no pallet checked. A failure counts whenever it was sampled.

### Holds and decisions
- Each failure puts its own hold on every pallet that overlaps its period, in whatever order the
  checks, pallets and stops were entered, and puts none on any other. A pallet that only touches the
  period doesn't overlap it, and there's no safety margin.
- A release covers one failure, and only the minutes of the pallet that were inside its period both
  when the screen was drawn and when the release was saved. A clear pallet has no other minute inside
  any period.
  - A release is refused if any failure that holds the pallet has a minute of it inside that wasn't
    when the screen was drawn, whatever the cause.
  - The failure holds the pallet again, unless it's scrapped, whenever a change brings inside a minute
    of it that wasn't inside just before. Minutes go by the clock, so correcting a pallet to other
    minutes of the same period holds it again. Any other change leaves the release standing.
  - A release from a version that had no such limit covers whatever was inside when a version with it
    first opened the data.
- A pallet never ships while any hold remains, even from an old screen.
- A scrapped pallet stays scrapped, and never ships.
- Nobody decides about a pallet that has changed since they saw it. Losing the passing check that
  covered it counts as a change, but gaining one doesn't.
- "Tick them" ticks every pallet that its message counts, and no other, whatever the table shows.
- A recall list has each shipped pallet that any failure on its screen holds at the moment of the
  download, even outside the period. It has each once, and no other. Downloading it changes nothing.

### Stops
- Nothing that's done to a stop ever lifts a hold.
- No two unvoided stops on a line overlap, though they may touch. A stop with no end overlaps
  everything after its start.
- A stop is never deleted, and never changes except to be ended once or voided once, in the name of
  whoever did it.
- No pallet, even a scrapped one, comes to lie wholly within one unvoided stop on its line unless
  someone confirms it, whichever was entered first. A stop with no end takes in every pallet that was
  begun since its start. This goes by the rows at the moment of saving, and a confirmation covers only
  what was named.
  - A new stop, a restart or a replacement names the pallets.
  - A new pallet, or a correction to its line or times, names the stop with its times. The
    confirmation still counts if that stop has been ended since.

### Records
- A form that closes as saved has saved what was entered in it, exactly once. Trying again in the same
  form saves nothing more, and whatever is entered in a newly opened one is a new entry, even if it
  matches one that may or may not have been saved.
- Nothing is logged for a time that hasn't come yet.
- No check or pallet is ever deleted, and no check's reading is ever changed.
- Every change to a pallet is in its history, under the name of whoever made it. The history has
  nothing that didn't happen, and is never rewritten.

## Other rules

### Checks and lines
- A check passes if its moisture is within the line's limits, which count as within.
- A check keeps the limits and the travel time that its line had when it was logged. To apply a
  corrected travel time to a period, log its failure and the passes on either side again, and void
  the first ones.
- A travel time is at most 4 days.
- A line isn't failing if a check has passed since its failure, even while a stop keeps the period
  open. It shows as stopped and passing, and the failure as "Open until the line restarts".

### Pallets
- A pallet's label is unique, is kept in capitals, and can't be changed. Typing as soon as the pallet
  form opens replaces the suggested one.
- Packing a pallet takes from a minute to 7 days.
- If a period shrinks or a pallet is corrected out of it, the hold stays, marked "outside the
  period", until quality staff release it.
- A pallet counts as checked only if it ended by its line's latest pass, plus the shorter of that
  pass's travel time and the line's present one. Of passes in the same minute, the shortest counts.
  Stops delay that time just as they do a period's start.
- A clear pallet may ship before it counts as checked. The operator is warned first.
- A failure also holds a pallet that has already shipped, which then shows as "To recall". Quality
  staff release it, or take it back into stock, where they can scrap it.
- Quality staff can scrap any pallet that's in stock, even a clear one that was logged by mistake.
- A decision about several pallets is made for all of them or for none.
- Releasing, scrapping, taking back and voiding each need a reason.
- A tick goes when its pallet leaves the list, or when the search or the filter changes. On the
  Pallets screen it also goes when its pallet leaves the page. The next decision's dialog names that
  pallet as left out, unless it has been ticked again.

### Failures and recall lists
- A failure stays on the board while it holds a pallet, or its pasta is still to reach packing.
  Failures that have the same period are shown together.
- A failure's screen says which travel time each end of its period used, if they differ. It lists
  the stops that delayed the period, and gives each end's delay apart from its travel time.
- In the table on a failure's screen, a pallet that those failures no longer hold says "Released by
  NAME", for its latest release from them, unless it's scrapped. It says so even if another failure
  holds it.
- That screen offers a recall list whenever it has a pallet to recall. The file is recall-check-N.csv,
  where N is the first failure on the screen.
- The list's columns are Pallet, Product, Line, Packing began, Packing ended, Shipped, Delivery,
  Shipped by and Email. The last four are the time and the note of the pallet's latest shipping, and
  the name and address of whoever shipped it, even if they've been disabled.
- Its times look like 2027-03-01 15:00, in the device's time zone. Its rows go by the minute of
  shipping, earliest first, and then by label, a character at a time.
- It opens in a spreadsheet with commas, quotes and accents intact. A cell that begins with =, +, -
  or @ gets an apostrophe in front, even if it's a number.

### Stops
- A stop lasts at least a minute, with no upper limit. A new stop whose end is left blank has no end.
- Logging, ending or voiding a stop places at once the holds that it calls for, and says how many.
- A voided stop counts for nothing. A replacement that's entered in the same step is on the same
  line, and only the final periods place holds. If it's refused, the stop isn't voided.
- A voiding is refused if the stop has been ended since the screen was drawn.
- Stops are listed by when they began, newest first.

### Times
- Times are kept to the minute, and are typed and shown in the device's time zone. Apart from a new
  stop's end, a time that's left blank is now, by the server's clock. A date is shown with its year
  unless that's this year.
- An operator can't enter a time that's over 14 days old, since that's usually a mistyped date.
  Quality staff can, for a check, a stop or a correction, once they've confirmed it. They're shown
  its full date, and how many days ago that was by the calendar.
- A timeline's marks are at round times on the device's clock, with dates at its midnights, on both
  sides of a clock change. A time that repeats is marked again only if every hour is. One that's
  skipped has no mark, except that a day with no midnight has its date as it begins.

### Names
- An invitation is refused if another account has that name, even a disabled or invited one. Names of
  people and of lines are compared without regard to case, or to spaces around them. Accounts that
  already share a name keep it, even if their invitation is sent again.
