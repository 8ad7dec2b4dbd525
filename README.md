# When Customers Would Notice

A web app for a water tasting panel. It finds each person's threshold for a mineral taste, and estimates how many people would notice if a new source were blended into the supply.

1. A **technician** plans a ladder of blends and chooses a panel. Each panelist gets a numbered tray with its own random order of cups, and a printable sheet says what to mix and where to pour it.
2. Once the session is open, each **panelist** picks the odd cup of three in every round, on their own phone. The technician sees how far they've got, but not what they picked.
3. When the technician closes it, the panel sees everyone's picks and thresholds, and a chart of the share who would notice any blend. The picks can be downloaded as CSV.
4. Technicians can combine closed sessions into a **study**, which gives each person one threshold and says how strong a blend can be. They start one from a session's results.
5. For the next sitting, any technician presses **Run it again** on a closed session's results. That makes a new session with the same plan and panel, today's date and new cups.

NOTES.md has the rules. These limits are worth knowing:
- **A session can join a study only if it's closed, and has the study's ladder, usual water and new source.** Names are compared ignoring capitals, so a water that's spelt another way keeps its session out.
- **A study of many sessions has a table that's too wide to print.** Its CSV has every column.
- **A misspelt water stays so once the session is open.** The app can't tell a corrected spelling from another source. Before then, changing a name makes a new version of the pouring sheet.
- **A technician who runs a session again can't taste in it,** since they'll see its cups. If they were on the old panel, they're left off and told so.
- **A panel that sits again can know the ladder,** from the old session's results. Those tell them nothing about the new cups.
- **Admins are trusted.** One who is on a panel could make a second account a technician, join the crew with it, and see the cups.

## Starting it
It's written in Stet, and its tests and `stet run --watch` need Node 22.15 or later.

    ADMIN_EMAIL=you@example.com ADMIN_PASSWORD=a-long-password stet run --watch

Open http://127.0.0.1:8081 and sign in. An admin can do all that a technician can, and makes other people technicians under People. Admins can demote or disable each other. Panelists are invited there, or create their own accounts, and `stet run` prints the mail that it would send them. It also starts with no settings, but then has no admin.

    stet test     # checks the code and runs its tests
    stet prove    # proves its claims
    stet accept   # records the saved types, after they change

Start reading at share/threshold.stet, which finds a threshold. share/combining.stet and share/advice.stet do a study's sums. src/state.stet has the saved data, src/rules.stet and src/invariants.stet the rules about it, and src/access.stet who may see and do what. The page is in site/.

## What's proved
These proofs stop at the server's replies, and say nothing of a call that panics. They trust Stet's libraries to say who is calling, to store rows and to give fair random numbers.

- **Thresholds.** Each threshold that the server sends, in the results or in someone's own list, is worked out from that person's own saved cups and picks. It's the weakest blend that they got right along with every stronger one. There's none just when they missed the strongest, or didn't finish. The results have everyone on the panel once, and the pouring sheet gives each tray the cups that its panelist will be scored against.
- **The share.** Given a panel's thresholds, it counts those at or below a blend, out of those who finished. Its percentage is the nearest whole one, and neither falls as the blend gets stronger. That the page passes it the right panel and blend is only tested.
- **The customers' range.** Given a ladder and a panel's thresholds, a tasted blend gets the interval of its own count. One between two gets the bottom of the weaker one's and the top of the stronger one's, and one below the weakest gets 0% to the top of that one's. There's none just at 0% and beyond the ladder. If the interval rises with the count, then an untasted blend's range covers its neighbors', and neither end falls as the blend gets stronger. The interval itself is only tested: against published ones, and that it rises on every panel of up to 2,000.
- **The draw.** Each round of each tray has its own draw of one cup in three, when someone is seated and at a reshuffle, and each tray is saved with a draw that was made for it.
- **Secrets.** Until a session is closed, its correct cups make no difference to what anyone but the technicians who run it is sent, and nor does a person's pick to what anyone else is sent. That's proved, refusals included, for the four queries that can read a cup, the three that can read a pick, and the reply to a pick (src/privacy.stet). The compiler keeps every other export from reading either, and those in other files from calling these queries. Any export could still compare two of a person's picks, or two trays, with `==`. That none compares picks is only tested. Nothing covers how long a reply takes.
- **Who sees a session.** Its screen answers just its panel and technicians, and gives them the results just when it's closed.
- **Every change to a session.** No mutation can break these, and they're checked again at each save:
  - Only the technicians who run a session change it, its panel or its cups. Another technician can add themselves to them, but nobody can add someone else. None of them can leave, or be on its panel.
  - A session is prepared, opened and closed in that order. Once it's open, its ladder and its waters' names are fixed, and so are the cups of everyone who stays on the panel. Once it's closed, its plan, panel, cups and picks never change.
  - A tray keeps its number, and a newcomer's has never been used in that session.
  - Changing a tray's cups, the ladder or a water's name makes a later version of the pouring sheet, and the version never goes back. So two sheets of a session with the same version name the same waters, unless one is from a release before this rule.
  - Only you make your picks, in order, while you're on the panel of an open session. A pick is never changed or removed.
  - Only a technician sets someone else's name.
- **Saving a plan.** A save that's accepted makes exactly one new version if it changes the ladder or a water's name, and otherwise none. That the cups stay the same is only tested.
- **The saved rows.** Everyone on a panel has cups, and a tray that nobody shares, in a session that exists. No mutation can break that. It's checked again at each save, and a release won't start on rows that break it. The rules about changes, above, aren't checked on rows that another release saved.
- **Stale screens.** Whoever is told that they've opened a session had its sheet's current version, and taking someone off removes no tray but the one that was named. That the page sends what it showed is only tested.
- **Picks.** One is accepted exactly when it's that panelist's next round of an open session, and the tray that it names is still theirs. The cup that they picked is what's put in the store. That the page names the tray that was tasted, and that a pick survives a crash, are only tested.
- **Running a session again.** The change is accepted just if the old session is closed. It adds one session, and changes no other session, no pick and no study. The new one is being prepared, is run by the caller alone, and has version 1 of the sheet and the old plan with the date that was sent. Its panel is the old one, less the caller and anyone whose account is disabled or gone, and the reply tells of each who is left off. Trays are numbered from 1 in the old order, and each has a new draw of its own. That a closed session gets as far as that change, with enough draws, is only tested. So is that the page sends the technician's own date and shows who was left off, and that one press makes one whole session or none through lost replies and crashes.
- **A study's thresholds.** It has one row for each account that's on any of its sessions' panels, and no others. Each cell is from that person's own cups and picks, and is blank just if they weren't on that panel. Their threshold in the study is one of those, and they count as noticing a blend just if they did in more than half of the sittings that they finished. With one sitting, it's that sitting's. Two studies with the same sessions save the same list of them, so nothing can depend on the order in which they were added.
- **The advice.** Given a ladder, a panel's thresholds and a limit, it's a tasted blend, and no blend up to it, tasted or not, has a range whose top is above the limit. There's none just when the weakest blend's top is above the limit. If the interval rises with the count, no stronger tasted blend is within the limit. The number of people that it takes is the fewest whose range would keep within the limit if none noticed. That the page passes the right ladder, panel and limit, and words the answer rightly, is only tested.
- **Keeping a study.** Only technicians change one, and that changes no session. One is started just from a closed session. Sessions are added just when they're all closed and have its ladder and waters, and one is removed just when that leaves another. Adding or removing a session, or saving a setting, leaves the rest of the study as it was. That every saved study holds only closed sessions that match is checked at each save, and when a release starts.

## What's only tested
Everything on the page, including the chart and its band, the box for a blend, the recipes, the CSV files, and that long names fit on a phone and on paper. So are accounts and roles, that a technician's fair changes are accepted, that any other decision about a session is refused if its screen is stale, and that no other reply tells a panelist the blends' strengths or about someone else's session. For a study, so are that only technicians can see it, which sessions it offers, their date order, and when it shows mg/L. The tests play several people at once, with stale screens, lost replies, races, crashes and restarts. Others play a session twice with different cups, picks or blends, and compare what outsiders are sent by every export. src/state.tests breaks each rule about saved data on purpose, since a rule that allowed too much would still be proved. slow/largest_study.py, which is run by hand, checks and times a study of 20 sessions and 300 people on the built server, and runs one of them again.

That each blend on a ladder is stronger than the last is checked whenever a ladder is read or made.

## Stet's parts
It uses the starter's look, extra/data_table, icons, avatar, and the widgets dialog, toasts and combobox. The chart is drawn by hand, since there's no part for one. The panel, the people and a study's sessions are the look's plain lists and not data tables, since each row is a name with buttons. widgets/tabs was left, since the pouring sheet needs an address of its own to be printed and kept out of sight.

## Putting it online
Stet's pages are experimental, and `stet doc KNOWN.pages` lists their known bugs.

For a hosting service, run `stet release --verify --target x86_64-linux-gnu` and then `stet deploy docker`, which adds a Dockerfile and out/backup. Ship everything in out/, and give it these settings. `stet doc DEPLOY BACKUPS` has the rest.
- HOST=0.0.0.0 serves other machines, and PORT is 8080 by default. HOSTS lists the names that people call it by, separated by commas, such as notes.example.com or a router's nas.lan or nas.fritz.box. The server refuses any other, apart from an address or a local name such as localhost.
- STET_BEHIND_PROXY=https says that a proxy in front of it handles TLS. With no proxy, as on a local network, set it to `none`. Passwords and cookies then travel unencrypted.
- DATA is the folder that it saves in, which has to be on a disk that lasts. After the first start, set DATA_THERE=1, so that it won't start empty if that disk is missing. Back it up with `out/backup --from FOLDER --to NEW_FOLDER`, and never with cp.
- ADMIN_EMAIL and ADMIN_PASSWORD add an admin. Use an address that's yours, since its mail can reset the password. If no admin can sign in, a new address adds another.
- SMTP is the mail relay's HOST:PORT, and SMTP_LOGIN is user:password@HOST if it needs a login. MAIL_FROM is the sender's address, and SITE_URL is where a mail's links lead.
