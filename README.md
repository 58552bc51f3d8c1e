# Pasta Hold and Release

A pasta factory's quality board, written in Stet. Operators log moisture checks and pallets. When a check fails, the app takes the period between the passing checks around it, shifts that by the line's travel time, or by whichever gives the wider period if that has changed, and holds each pallet that overlaps it. People also log when a line stops, since travel time counts only the minutes that it runs. A timeline shows why. Quality staff release or scrap the held pallets, and operators ship the clear ones. If pallets had already shipped, the failure's screen has a recall list to download.

NOTES.md has the open questions, who may do what, and the rules.

## Limits
- A time that's typed in the hour that repeats when the clocks go back is taken as the first of the two. So a failure from the second is saved an hour early, and may miss pallets. A time that's left blank, or as the form filled it in, is right.
- A disabled person's invitations still work until they're withdrawn.
- Data that's cut short after a crash can open without its last changes.
- A spreadsheet may change a recall list's cells unless they're imported as text.
- Names that differ only by inner spaces or invisible characters count as different.
- Voiding hundreds of failures that still hold pallets slows the board.
- A voiding or a stop that would place many hundreds of thousands of holds is refused as too large, and saves nothing. So is a release of that many, which has to be made in parts.
- A second scan adds to the label that's already in the field, since the label is only selected as the pallet form opens.

## Starting it

    ADMIN_EMAIL=you@example.com ADMIN_PASSWORD=a-long-password stet run --watch

That needs Node 22.15 or later. Open http://127.0.0.1:8081 and sign in as that admin. Add a line under Lines, and invite an operator and someone from quality under People, since an admin can't log or release anything. `stet run` prints their invitations in place of mailing them, and so does a built server with SMTP=log. Admins can demote or disable each other.

The server also starts with no settings, but nobody can sign in until there's an admin.

    stet prove --thorough && stet test --thorough --scripts    # some of the tests need Chromium and Python 3

## How sure it is

The proofs are about what the server saves, given what it's sent and the sender's role. These are only tested, for every rule below:
- That the page shows what the server knows, asks its questions, and sends what was typed, ticked and shown. That includes reading a time in the device's zone.
- That only an admin can give a role.
- That allowed actions go through. A server that refused everything would meet the proofs.

**Proved of every change,** even a kind that's added later, and checked again each time (`State.rules` and `State.invariants`):
- A failure holds every pallet that overlaps its period, in whatever order the checks, pallets and stops were entered. The exceptions are a scrapped pallet, and one that quality staff released from that failure while it was inside the period. It puts a new hold on no other pallet.
- A released pallet is held again whenever a change brings more of it inside the period, unless it's scrapped. That goes too for one that was released while wholly outside. Any other change leaves the release standing, which is proved but not checked again.
- So if a clear pallet has any pasta inside a failure's period, quality staff released it from that failure while that pasta was inside. For a release that an earlier version saved, see NOTES.md.
- A pallet never ships while it has a hold.
- Only quality staff lift a hold, scrap a pallet or take one back, and a scrapped pallet stays scrapped. Only operators log or ship a pallet. An admin changes no check or pallet, and an operator changes no line.
- A new check has its line's limits and travel time, and says who logged it and when. It never changes, except that quality staff may void it, in their own name.
- No two unvoided stops on a line overlap. A stop is never deleted, and never changes except to be ended once or voided once, in the name of whoever did it. Only quality staff void one, and an admin changes none.
- Nothing that's done to a stop lifts a hold.
- No line, check or pallet is removed, and no check, stop or pallet is saved with a future time.
- Every change to a pallet adds an entry to its history, with the time and the account that made it. No entry is made up, changed or removed. That an entry has the reason or note that was typed, and that it isn't repeated, are only tested.

A period here is just as NOTES.md describes it. It runs between the nearest passes that weren't sampled in a stop, each end takes the travel time that widens it, and stops delay each end. It's also proved that the very pasta that failed is inside its period when it reaches packing, however many logged stops it stood in. On a line with no stops, a period goes by the clock. The proofs' own definitions are in src/danger.stet and src/stopped.stet.

**Proved of today's actions,** but not of one that's added later:
- Shipping, releasing, scrapping and taking back are refused if a pallet has changed since it was shown. They're also refused if it has moved into or out of the period of one of its holds, or if it was shown as clear and checked, and no longer counts as checked.
- A release is also refused if a failure that holds the pallet has pasta inside its period that wasn't when the pallet was shown.
- A decision is made for all of the chosen pallets, and changes no other. A release lifts just the holds of the chosen failures.
- A check is saved with the line, moisture and time that were sent, and a new or corrected pallet with its line and times. A stop, a restart or a replacement is saved with the times that were sent. Times are kept to the minute.
- Only quality staff can enter a time that's over 14 days old, and they have to confirm that very time. That's proved for checks, stops and corrections, but not for a new pallet.
- A stop, a restart or a replacement is saved only if each pallet that was packed wholly within it is confirmed.
- A new pallet, or a correction to a pallet's line or times, is saved wholly within an unvoided stop only if that very stop is confirmed. That no other pallet is asked about is only tested.
- Voiding a check changes no other check, and ending or voiding a stop changes no other stop that was already logged. A stop isn't voided if it has been ended since it was shown.

**Proved of a recall list:**
- The search for it finds each shipped pallet that any of the failures holds, once, and no other. That all of those reach the file, and the rows' cells and order, are only tested.
- Looking up a shipper's email address gives an operator none. That no address reaches them another way is only tested.

**Only checked at run time:**
- An operator can't set someone else's name.
- The proof that no hold is missing begins from rows in which none is. So a server that finds data from a release that checked its holds differently looks at every pallet first, and doesn't start if one lacks a hold. That includes data from before periods were widened, if a wider one finds such a pallet. Nor does it start if two stops overlap. The log names the rule, and no row is changed. If you start it anyway, as the log offers, a pallet at risk may be clear.

**Only tested:** everything else, including all of the page, the figures that queries give (such as a period's delays, and the mark on a pass in a stop), the number of holds that someone is told of, and that an invitation's name is free.
- Holds, decisions, history and the pallets to recall are compared with a plain model over random steps, each of which also has to get past `State.rules`. The steps log, void and correct, log, end, void and replace stops, change a line's limits and travel time, and make each kind of decision about one pallet, about several, from an old screen, and while something else changes. A pallet that comes inside a stop is tried with no confirmation, a wrong one and the right one.
- Each rule in `State.rules` is broken on purpose, to see that it's the one that refuses the change.
- No reply to an operator or a visitor depends on another member's email address, even if that member shipped a pallet that's being recalled.
- Scenes cover old screens, two people at once, lost replies, crashes, and the routes that each role is refused.
- Each form for a check, a pallet, a stop, a decision or a line is tried again after its replies were lost, and opened again while its answer is on its way. Those that can take the same entry twice, and invitations, are also given it in a new form. That's to see that a form which closes as saved has saved its entry exactly once.
- Page tests read back the figures, the tables, the positions on the timeline and the recall list's file. Downloading that changes no pallet or history.
- Ticks are mixed with searches, filters, sorts and page turns, to see that a decision's dialog names every pallet that was ticked, and that "Tick them" ticks just those that it counts.
- A timeline's marks are compared with the clocks of eleven time zones, around each of a year's changes.
- test/old_data.py starts the built server on two folders of data that an earlier build saved. One is refused for a missing hold, and the other opens.
- test/real_size.py runs the built server with about 4,900 pallets, 400 of which are each held by a run of 1,000 failures, with five years of daily stops, and with 1,000 pallets to recall. By hand, 75,000 pallets took 130 MB, and each list came in under 0.1 s. A stop that placed 200,000 holds took 1 s, or 2 s with 200 other stops within one travel time. The server sent a recall list of 50,000 pallets in 0.25 s.

The proofs assume that Stet's store works as documented, which includes saving nothing of a mutation that fails. No change skips them.

## Where things are
- src/risk.stet finds the pallets at risk, with the index walks in src/searches.stet, and src/running.stet follows pasta through the stops. src/danger.stet and src/stopped.stet say what their claims mean, and src/decided.stet does the same for decisions.
- src/state.stet has the tables and the rules, whose conditions are in the four src/*_rules.stet files. src/rows/ has the rows, and src/access.stet says who may do what. No table is private, since everyone who can sign in may see all of them.
- site/src/ is the page, and share/ has what both sides use.

The page uses Stet's look, data table, dialogs, tabs, toasts, tooltips, relative times, avatars and icons. The timeline is drawn by hand, since there's no part for charts. It leaves out extra/zoomable, which would stretch the labels and couldn't fetch other hours, and the combobox, since a pallet's product is filled in from the one before. The page writes the recall list with `csv`, and not server/sheets, since its times are in the device's zone.

## Putting it online
Stet's pages are experimental. The server keeps every row in memory, and never deletes one. A build from before stops can't open data that this one has saved.

For a hosting service, run `stet release --verify --target x86_64-linux-gnu` and then `stet deploy docker`, which adds a Dockerfile and out/backup. Ship everything in out/, and give it these settings. `stet doc DEPLOY BACKUPS` has the rest.
- HOST=0.0.0.0 serves other machines, and PORT is 8080 by default. HOSTS lists the names that people call it by, separated by commas, such as quality.example.com or a router's nas.lan or nas.fritz.box. The server refuses any other, apart from an address or a local name such as localhost.
- STET_BEHIND_PROXY=https says that a proxy in front of it handles TLS. With no proxy, as on a local network, set it to `none`. Passwords and cookies then travel unencrypted.
- DATA is the folder that it saves in, which has to be on a disk that lasts. After the first start, set DATA_THERE=1, so that it won't start empty if that disk is missing. Back it up with `out/backup --from FOLDER --to NEW_FOLDER`, and never with cp.
- ADMIN_EMAIL and ADMIN_PASSWORD add an admin. Use an address that's yours, since its mail can reset the password. If no admin can sign in, a new address adds another.
- SMTP is the mail relay's HOST:PORT, and SMTP_LOGIN is user:password@HOST if it needs a login. MAIL_FROM is the sender's address, and SITE_URL is where a mail's links lead.
