# Pasta Hold and Release

This is a pasta factory's quality board. When a moisture check fails, it puts a hold on exactly the pallets at risk, and none of those can ship until quality staff release it.

Pasta spends hours in a dryer before it's packed, so a failed check rarely points to one pallet. The app takes the time between the passing checks around the failure, and shifts that by the line's travel time to packing. It then holds each pallet whose packing overlaps that period. People also log when a line stops, since travel time counts only the minutes that it runs. If a pallet has already shipped, the failure's screen offers a recall list.

Operators log checks and pallets, and ship the clear ones. Quality staff release or scrap the held ones. An admin sets up lines and accounts. NOTES.md has all of the rules.

## From a failed check to shipping

You need Stet, and Node 22.15 or later. Start an empty server from this folder:

    ADMIN_EMAIL=you@example.com ADMIN_PASSWORD=a-long-password stet run

Open http://127.0.0.1:8080, and sign in with that address and password. Give each time below **yesterday's date**, since nothing can be logged for a time that hasn't come yet.

1. **Add a line.** Under Lines, press "Add a line". Name it Short goods, give it a travel time of 120 minutes and a moisture of 11 to 12.5%, and save it.
2. **Invite two people,** since an admin can't log or release anything. Under People, invite Olga at olga@example.com as an operator, and Quinn at quinn@example.com as quality. The server prints each invitation in place of mailing it. Open each one's link, choose a password, and press "Sign in with it".
3. **Log two pallets.** Sign in as Olga, and press "Log pallet" on the board. Enter P1, of Penne, packed from 09:00 to 10:00. Do the same for P2, from 10:00 to 11:00. Both are clear.
4. **Log three checks.** Press "Log check" for each: 12% sampled at 08:00, 13.1% at 09:00, and 12% at 10:00. The second gets the answer "Check 2 failed. It holds 1 pallet so far."
5. **See what's held.** Press "Short goods: failed check 2" on the board. The passes at 08:00 and 10:00, shifted by two hours, put at risk whatever was packed from 10:00 to 12:00. So P2 is on hold, and Olga can't ship it. P1 only touches that period, and stays clear.
6. **Release it.** Sign out, and sign in as Quinn. Under Pallets, open P2 and press "Release". Give a reason, such as "Retested at 12.1%", and press "Release P2".
7. **Ship it.** Sign in as Olga again, open P2, and press "Ship" and then "Ship P2". Its history now shows that it was logged, held, released and shipped.

The server keeps all of this in the folder data/. To start again from nothing, stop it and delete that folder.

## How sure it is

The proofs are about what the server saves, given what it's sent and the sender's role. They assume that Stet's store works as documented. That the page shows and sends the right things, that only an admin can give a role, and that allowed actions go through are only tested. A server that refused everything would meet the proofs.

**These are proved of every change,** even a kind that's added later:
- A failure holds every pallet that overlaps its period, in whatever order the checks, pallets and stops were entered. The exceptions are a scrapped pallet, and one that was released from that failure while it was inside the period. It puts a new hold on no other pallet.
- A released pallet is held again whenever a change brings more of it inside the period, unless it's scrapped. Any other change leaves the release standing. NOTES.md says what a release from an earlier version covers.
- A pallet never ships while it has a hold, and a scrapped pallet stays scrapped.
- Only quality staff lift a hold, scrap a pallet, take one back, or void a check or a stop. Only operators log or ship a pallet.
- A check never changes except to be voided, and a stop never changes except to be ended once or voided once. No two unvoided stops on a line overlap, and nothing that's done to a stop lifts a hold.
- No line, check, stop or pallet is removed, and no check, stop or pallet is saved with a future time.
- Every change to a pallet is in its history, with its time and the account that made it. No entry is made up, changed or removed. That an entry has the reason or note that was typed, and isn't repeated, are only tested.

**These are proved of today's actions,** but not of one that's added later:
- A decision is refused if a pallet has changed since it was shown, and a release also if more of it has come inside the period of a failure that holds it. A decision is made for all of the chosen pallets, and changes no other.
- A check is saved with the line, moisture and time that were sent, a pallet with its line and times, and a stop with its times, all to the minute.
- Only quality staff can give a check, a stop or a correction a time that's over 14 days old, and they have to confirm it. For a new pallet, that isn't proved.
- A pallet comes to lie wholly within an unvoided stop only if that's confirmed, whichever was entered first. That nothing else is asked about is only tested.
- The search for a recall list finds each shipped pallet that the failures hold, once, and no other. The file that's made from it is only tested.
- Looking up a shipper's email address gives an operator none. That no address reaches them another way is only tested.

**These are only checked as the server runs:**
- An operator can't set someone else's name.
- The proofs begin from data in which no hold is missing and no stops overlap. A server that finds data from a version that checked this differently looks at all of it first. If it isn't so, the server doesn't start, and its log names the rule. If you start it anyway, as the log offers, a pallet at risk may be clear.

**Everything else is only tested,** including all of the page, accounts, and the figures that the screens show. Holds, decisions and history are compared with a plain model over random steps, and each of the store's rules is broken on purpose. Scenes cover old screens, two people at once, lost replies, crashes, the routes that each role is refused, and the example above. Two scripts run the built server on an earlier build's data, and with about 4,900 pallets and a run of 1,000 failures.

    stet prove --thorough && stet test --thorough --scripts    # some of the tests need Chromium and Python 3

## Limits
- A time that's typed in the hour that repeats when the clocks go back is taken as the first of the two. So a failure from the second is saved an hour early, and may miss pallets. A time that's left blank, or as the form filled it in, is right.
- A disabled person's invitations still work until they're withdrawn.
- Data that's cut short after a crash can open without its last changes.
- A spreadsheet may change a recall list's cells unless they're imported as text.
- Names that differ only by inner spaces or invisible characters count as different.
- Voiding hundreds of failures that still hold pallets slows the board.
- A voiding or a stop that would place many hundreds of thousands of holds is refused as too large, and saves nothing. So is a release of that many, which has to be made in parts.
- A second scan adds to the label that's already in the field, since the label is only selected as the pallet form opens.

## Where things are
- src/state.stet has the tables and the rules that every change has to pass, whose conditions are in the four src/*_rules.stet files. src/rows/ has the rows, and src/access.stet says who may do what. No table is private, since everyone who can sign in may see all of them.
- src/periods.stet works out a failure's period, and src/running.stet follows its pasta through the stops. src/risk.stet finds the failures and pallets that overlap, and src/missing_holds.stet finds the holds that a change calls for. Their index walks are in src/searches.stet.
- src/danger.stet, src/stopped.stet and src/decided.stet say what the claims mean, and src/sound.stet names what every change has to keep.
- site/src/ is the page, and share/ has what both sides use. `stet run --watch` serves the page at http://127.0.0.1:8081, and rebuilds it as you edit.

The page uses Stet's look, data table, dialogs, tabs, toasts, tooltips, relative times, avatars and icons. The timeline is drawn by hand, since there's no part for charts. It leaves out extra/zoomable, which would stretch the labels and couldn't fetch other hours, and the combobox, since a pallet's product is filled in from the one before. The page writes the recall list with `csv`, and not server/sheets, since its times are in the device's zone.

## Putting it online
Stet's pages are experimental. The server keeps every row in memory, and never deletes one. A build from before stops can't open data that this one has saved.

For a hosting service, run `stet release --verify --target x86_64-linux-gnu` and then `stet deploy docker`, which adds a Dockerfile and out/backup. Ship everything in out/, and give it these settings. `stet doc DEPLOY BACKUPS` has the rest.
- HOST=0.0.0.0 serves other machines, and PORT is 8080 by default. HOSTS lists the names that people call it by, separated by commas, such as quality.example.com or a router's nas.lan or nas.fritz.box. The server refuses any other, apart from an address or a local name such as localhost.
- STET_BEHIND_PROXY=https says that a proxy in front of it handles TLS. With no proxy, as on a local network, set it to `none`. Passwords and cookies then travel unencrypted.
- DATA is the folder that it saves in, which has to be on a disk that lasts. After the first start, set DATA_THERE=1, so that it won't start empty if that disk is missing. Back it up with `out/backup --from FOLDER --to NEW_FOLDER`, and never with cp.
- ADMIN_EMAIL and ADMIN_PASSWORD add an admin. Use an address that's yours, since its mail can reset the password. Nobody can sign in until there's an admin, and if none can, a new address adds another. Admins can demote or disable each other.
- SMTP is the mail relay's HOST:PORT, and SMTP_LOGIN is user:password@HOST if it needs a login. MAIL_FROM is the sender's address, and SITE_URL is where a mail's links lead. With SMTP=log, the server prints each mail in place of sending it.
