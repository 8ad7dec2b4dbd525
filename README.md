# When Customers Would Notice

A web app for a water tasting panel. It finds each person's threshold for a mineral taste, and estimates how many people would notice if a new source were blended into the supply.

1. A **technician** plans a ladder of blends and chooses a panel. Each panelist gets a numbered tray with its own random order of cups, and a printable sheet says what to mix and where to pour it.
2. Once the session is open, each **panelist** picks the odd cup of three in every round, on their own phone. The technician sees how far they've got, but not what they picked.
3. When the technician closes it, the panel sees everyone's picks and thresholds, and a chart of the share who would notice any blend. The picks can be downloaded as CSV.

NOTES.md has the rules, and the questions that the brief left open.

## Starting it
It's written in Stet, and its tests and `stet run --watch` need Node 22.15 or later.

    ADMIN_EMAIL=you@example.com ADMIN_PASSWORD=a-long-password stet run --watch

Open http://127.0.0.1:8081 and sign in. An admin can do all that a technician can, and makes other people technicians under People. Admins can demote or disable each other. Panelists are invited there, or create their own accounts, and `stet run` prints the mail that it would send them. It also starts with no settings, but then has no admin.

    stet test     # checks the code and runs its tests
    stet prove    # proves its claims
    stet accept   # records the saved types, after they change

Start reading at share/threshold.stet, which finds a threshold. src/state.stet has the saved data, src/rules.stet the rules about it, and src/access.stet who may see and do what. The page is in site/.

## What's proved
- **Thresholds.** Given a ladder, the correct cups and someone's picks, their threshold is the weakest blend that they got right along with every stronger one. There's none just when they missed the strongest, or didn't finish. Fetching the right person's cups and picks is only tested.
- **The share.** It counts those whose threshold is at or below a blend, out of those who finished, and never falls as the blend gets stronger.
- **Secrets.** Only two functions can read a saved cup or pick. Until a session is closed, one gives its correct cups only to people who run it and aren't on its panel, and the other gives a person's picks only to that person. Afterward they also answer its panel and technicians. That each reply passes them the real caller, and gives nothing away in some other way, is only tested.
- **Every change to a session.** No mutation can break these, and they're checked again at each save:
  - Only the technicians who run a session change it, its panel or its cups. Another technician can add themselves to them. None of them can leave, or be on its panel.
  - A session is prepared, opened and closed in that order. Once it's open, its ladder is fixed, and so are the cups of everyone who stays on the panel. Once it's closed, its plan, panel, cups and picks never change.
  - Only you make your picks, in order, while you're on the panel of an open session. A pick is never changed or removed.
- **Fair picks aren't refused.** The check before a pick passes exactly when it's that panelist's next round of an open session. That the pick is then saved is only tested.

## What's only tested
Everything on the page, including the chart, the rounded percentages, the likely range, the recipes and the CSV. So are accounts and roles, and that the cups are shuffled. The tests play several people at once, with stale screens, lost replies, races, crashes and restarts. Others play a session twice with different cups or picks, and compare what outsiders are sent.

## Stet's parts
It uses the starter's look, extra/data_table, icons, avatar, and the widgets dialog, toasts and combobox. The chart is drawn by hand, since there's no part for one. The panel and the people are the look's plain lists and not data tables, since each row is a person with buttons. widgets/tabs was left, since the pouring sheet needs an address of its own to be printed and kept out of sight.

## Putting it online
Stet's pages are experimental, and `stet doc KNOWN.pages` lists their known bugs.

For a hosting service, run `stet release --verify --target x86_64-linux-gnu` and then `stet deploy docker`, which adds a Dockerfile and out/backup. Ship everything in out/, and give it these settings. `stet doc DEPLOY BACKUPS` has the rest.
- HOST=0.0.0.0 serves other machines, and PORT is 8080 by default. HOSTS lists the names that people call it by, separated by commas, such as notes.example.com or a router's nas.lan or nas.fritz.box. The server refuses any other, apart from an address or a local name such as localhost.
- STET_BEHIND_PROXY=https says that a proxy in front of it handles TLS. With no proxy, as on a local network, set it to `none`. Passwords and cookies then travel unencrypted.
- DATA is the folder that it saves in, which has to be on a disk that lasts. After the first start, set DATA_THERE=1, so that it won't start empty if that disk is missing. Back it up with `out/backup --from FOLDER --to NEW_FOLDER`, and never with cp.
- ADMIN_EMAIL and ADMIN_PASSWORD add an admin. Use an address that's yours, since its mail can reset the password. If no admin can sign in, a new address adds another.
- SMTP is the mail relay's HOST:PORT, and SMTP_LOGIN is user:password@HOST if it needs a login. MAIL_FROM is the sender's address, and SITE_URL is where a mail's links lead.
