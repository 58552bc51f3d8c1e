# Pasta Hold and Release

A pasta factory's quality board, written in Stet. Operators log moisture checks and pallets. When a check fails, the app takes the period between the passing checks around it, shifts that by the line's travel time, and holds each pallet that overlaps it. A timeline shows why. Quality staff release or scrap the held pallets, and operators ship the clear ones.

NOTES.md has the open questions, who may do what, and the rules.

## Starting it

    ADMIN_EMAIL=you@example.com ADMIN_PASSWORD=a-long-password stet run --watch

That needs Node 22.15 or later. Open http://127.0.0.1:8081 and sign in as that admin. Add a line under Lines, and invite an operator and someone from quality under People, since an admin can't log or release anything. `stet run` prints their invitations in place of mailing them, and so does a built server with SMTP=log. Admins can demote or disable each other.

The server also starts with no settings, but nobody can sign in until there's an admin.

    stet prove --thorough && stet test --thorough --scripts    # some of the tests need Chromium and Python 3

## How sure it is

**Proved for every mutation,** and checked again on every change (`State.rules`):
- A pallet never ships while it has a hold.
- Only quality staff lift a hold, scrap a pallet or take one back. Only operators ship, and a scrapped pallet stays scrapped.
- No check or pallet is removed, or saved with a future time. A check never changes, except that quality staff may void it.
- Each change to a pallet adds to its history, in the name of whoever made it, and no entry is changed or removed. That an entry describes its change correctly is only tested.

**Checked on every change, but not proved of the mutations:** a failure holds every pallet that overlaps its period, and puts a new hold on no other. Part of that check is proved. Whenever a pallet is saved, as when it's logged or shipped, the search finds every failure that has no passing check between it and some of the pallet's pasta, unless the pallet is scrapped or is already held or released for that failure. Finding a new failure's pallets, and that a period is no wider than it should be, are only tested.

**Only tested:** everything else, including that allowed actions go through, and all of the page.
- The holds are compared with a plain model over random checks, voidings, corrections and decisions.
- Scenes cover old screens, two people at once, lost replies, crashes, and the routes that each role is refused.
- Page tests read back the figures, the tables and the positions on the timeline.
- test/real_size.py runs the built server with about 3,500 pallets. Years of data haven't been tried.

The proofs assume that Stet's store works as documented.

## Where things are
- src/risk.stet finds the pallets at risk, and src/danger.stet says what its claims mean.
- src/state.stet has the tables and the rules, src/rows/ has the rows, and src/access.stet says who may do what. No table is private, since everyone who can sign in may see all of them.
- site/src/ is the page, and share/ has what both sides use.

The page uses Stet's look, data table, dialogs, tabs, toasts, tooltips, relative times, avatars and icons. The timeline is drawn by hand, since there's no part for charts. It leaves out extra/zoomable, which would stretch the labels and couldn't fetch other hours, and the combobox, since a pallet's product is filled in from the one before.

## Putting it online
Stet's pages are experimental. The server keeps every row in memory, and never deletes one.

For a hosting service, run `stet release --verify --target x86_64-linux-gnu` and then `stet deploy docker`, which adds a Dockerfile and out/backup. Ship everything in out/, and give it these settings. `stet doc DEPLOY BACKUPS` has the rest.
- HOST=0.0.0.0 serves other machines, and PORT is 8080 by default. HOSTS lists the names that people call it by, separated by commas, such as quality.example.com or a router's nas.lan or nas.fritz.box. The server refuses any other, apart from an address or a local name such as localhost.
- STET_BEHIND_PROXY=https says that a proxy in front of it handles TLS. With no proxy, as on a local network, set it to `none`. Passwords and cookies then travel unencrypted.
- DATA is the folder that it saves in, which has to be on a disk that lasts. After the first start, set DATA_THERE=1, so that it won't start empty if that disk is missing. Back it up with `out/backup --from FOLDER --to NEW_FOLDER`, and never with cp.
- ADMIN_EMAIL and ADMIN_PASSWORD add an admin. Use an address that's yours, since its mail can reset the password. If no admin can sign in, a new address adds another.
- SMTP is the mail relay's HOST:PORT, and SMTP_LOGIN is user:password@HOST if it needs a login. MAIL_FROM is the sender's address, and SITE_URL is where a mail's links lead.
