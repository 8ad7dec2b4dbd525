# When Customers Would Notice

A web app for a water tasting panel. It finds each person's threshold for a mineral taste, and estimates how many people would notice if a new source were blended into the supply.

1. A **technician** plans a ladder of blends and chooses a panel. Each panelist gets a numbered tray with its own random order of cups, and a printable sheet says what to mix and where to pour it. Every page of it has the session's **number** and the sheet's **version**, which the technician checks before opening.
2. Once the session is open, each **panelist** picks the odd cup of three in every round, on their own phone. The technician sees how far they've got, but not what they picked.
3. When the technician closes it, the panel sees everyone's picks and thresholds, and a chart of the share who would notice any blend. The picks can be downloaded as CSV.
4. Technicians can combine closed sessions into a **study**, which gives each person one threshold and says how strong a blend can be. They start one from a session's results.
5. For the next sitting, any technician presses **Run it again** on a closed session's results. That makes a new session with the same plan and panel, the next number, today's date and new cups.

NOTES.md has the rules. These limits are worth knowing:
- **A session can join a study only if it's closed, and has the study's ladder, usual water and new source.** Names are compared ignoring capitals, so a water that's spelt another way keeps its session out.
- **A study of many sessions has a table that's too wide to print.** Its CSV has every column.
- **A misspelt water stays so once the session is open.** The app can't tell a corrected spelling from another source. Before then, changing a name makes a new version of the pouring sheet.
- **A misspelt name can't be corrected by inviting again.** The app can't tell a corrected spelling from another person, so it refuses any other name or role at an address that's already invited. They can correct it themselves once they've accepted. Or delete the invitation and invite them anew, which makes a new person who is on no panel.
- **Putting someone back makes a new version of the sheet only if the app knows that they were taken off.** It goes by account, and doesn't know of anyone who was taken off before sessions had numbers.
- **The number and version on every printed page are only tested in Chromium.** They rely on the browser repeating a table's header.
- **A technician who runs a session again can't taste in it,** since they'll see its cups. If they were on the old panel, they're left off and told so.
- **A panel that sits again can know the ladder,** from the old session's results. Those tell them nothing about the new cups.
- **Admins are trusted.** One who is on a panel could make a second account a technician, join the crew with it, and see the cups.

## Starting it
It's written in Stet, and its tests and `stet run --watch` need Node 22.15 or later. Its scripts, which `stet test --scripts` runs, need Python 3 and Chromium.

    ADMIN_EMAIL=you@example.com ADMIN_PASSWORD=a-long-password stet run --watch

Open http://127.0.0.1:8081 and sign in. An admin can do all that a technician can, and makes other people technicians under People. Admins can demote or disable each other. Panelists are invited there, or create their own accounts, and `stet run` prints the mail that it would send them. It also starts with no settings, but then has no admin.

    stet test     # checks the code and runs its tests
    stet prove    # proves its claims
    stet accept   # records the saved types, after they change

Start reading at share/threshold.stet, which finds a threshold. share/combining.stet and share/advice.stet do a study's sums. src/state.stet has the saved data, src/rules.stet and src/invariants.stet the rules about it, and src/access.stet who may see and do what. The page is in site/.

## What's proved
All of these proofs have the same limits:
- **They don't cover the page.** The share, the range and the advice are proved as sums. That the page gives them the right panel, ladder, blend and limit is only tested, as is all that it shows and sends.
- **They say nothing of a call that panics.** What happens after a crash or a lost reply is only tested.
- **They trust Stet's libraries** to say who is calling, to store rows and to give fair random numbers.

### The figures
- **A threshold** is the weakest blend that a person got right along with every stronger one, going by their own saved cups and picks. They have none exactly when they missed the strongest, or didn't finish. The results list everyone on the panel once.
- **The share** counts those whose threshold is at or below a blend, out of those who finished, to the nearest whole percent. It never falls as the blend gets stronger.
- **The customers' range** at a tasted blend is the interval for that blend's count. Between two tasted blends, it runs from the bottom of the weaker one's to the top of the stronger one's. Below the weakest, it runs from 0% to the top of that one's. Only 0% and blends beyond the ladder have none.
- **A study** has one row for each account on its sessions' panels. Each cell is from that person's own cups and picks, and is blank only if they weren't on that panel. Their threshold in the study is one of those. They count as noticing a blend exactly when they did in more than half of the sittings that they finished. The order in which sessions were added makes no difference.
- **The advice** is a tasted blend. No blend up to it, tasted or not, has a range whose top, as shown, is above the limit. There's no advice exactly when the weakest blend's top is above it. The number of people that "it takes" is the fewest whose range would keep within the limit if none noticed.

**The formula for the interval is only tested,** and every range and the advice rest on it. Tests compare it with published intervals, and check that it rises with the count on every panel of up to 2,000. Given that it rises, it's proved that an untasted blend's range covers its neighbors', that neither end of a range falls as the blend gets stronger, and that no tasted blend stronger than the advised one is within the limit.

### Secrets
- **Until a session is closed,** the replies that can read its correct cups give nothing of them away, except to the technicians who run it. Those that can read a pick give nothing of it away, except to its maker. That includes refusals, and the reply to a pick (src/privacy.stet).
- **No other reply can read a cup or a pick.** One could still tell whether two trays, or two of a person's picks, are the same. That none does so for picks is only tested. Nothing covers how long a reply takes.
- **A session's screen** is only for its panel and technicians, and has the results exactly when it's closed.

### Sessions
- **Who changes one.** Only the technicians who run a session change it, its panel or its cups. Another technician can join them, but nobody can add someone else. None of them can leave, or be on its panel.
- **Its number.** A new session takes the next one. No two sessions have the same number, even if one was deleted, and a number never changes. A session's screen is sent it only if the reader is a technician. That sessions from an earlier release are all numbered, and in the order that they were made, is only tested.
- **Its stages.** It's prepared, opened and closed, in that order. Once it's open, its ladder, its waters' names and the cups of everyone who stays on the panel are fixed. Once it's closed, its plan, panel, cups and picks never change.
- **Trays.** Everyone on a panel has cups, and a tray that nobody shares. A tray keeps its number, and a newcomer's has never been used in that session. Taking someone off removes only the tray that was named.
- **The draw.** Each round of each tray has its own draw of one cup in three, when someone is seated and at a reshuffle.
- **The pouring sheet** gives each tray the cups that its panelist will be scored against. New cups for a tray make a later version of it. Saving the plan makes exactly one new version if the ladder or a water's name changes, and otherwise none. That such a save keeps the cups is only tested.
- **Adding people** makes exactly one new version if any of them had been taken off that session, and otherwise none. The reply lists the new trays of just those who had. Taking someone off makes no version.
- **The sheet's version** never goes back, and a request to open a session is refused unless it names the session's number and the current version. Two sheets with the same number and version never give a person, or a tray, different cups, however many changes come between them (src/printouts.stet).
- **Picks.** Only you make yours. One is accepted exactly when it's your next round of an open session, and the tray that it names is still yours. It's saved as you made it, and is never changed or removed.
- **Running a session again** needs a technician and a closed session. It adds one session, and changes no other, nor any pick or study. The new one is being prepared, is run by that technician alone, and has the old plan with the date that was sent. It has the old panel, less that technician and anyone whose account is disabled or gone, and the reply tells of those who are left off. Trays are numbered from 1 in the old order, each with a new draw. That a request for a closed session succeeds is only tested.
- **Names.** Only a technician can set someone else's, and only you can replace yours with another. Inviting someone changes nobody's name or trays, and sets a role only for an account that has no name yet. That just new accounts lack one, which second invitations are refused, and that those send no mail, are only tested.

### Keeping a study
- Only technicians change a study, and doing so changes no session.
- A study can be started from any closed session, and from no other. Sessions are added exactly when they're all closed, and have its ladder and waters. Any but the last can be removed.
- Adding or removing a session, or saving a setting, leaves the rest of the study as it was.

## What's only tested
Everything on the page, including the chart and its band, the box for a blend, the recipes, the CSV files, and that long names fit on a phone and on paper. So are accounts and roles, that a technician's fair changes are accepted, that any other decision about a session is refused if its screen is stale, and that no other reply tells a panelist the blends' strengths or about someone else's session. For a study, so are that only technicians can see it, which sessions it offers, their date order, the names on its rows, the ladder and waters that it shows, and when it shows mg/L. The tests play several people at once, with stale screens, lost replies, races, crashes and restarts. Others play a session twice with different cups, picks or blends, and compare what outsiders are sent by every export. src/state.tests breaks each rule about saved data on purpose, since a rule that allowed too much would still be proved. src/numbering.tests starts on data that an earlier release wrote. test/pouring_sheet.py prints a sheet of 60 people from Chromium and reads each page, and checks how the blend's cup is marked in light, dark and high contrast. slow/largest_study.py, which is run by hand, checks and times a study of 20 sessions and 300 people on the built server, runs one of them again, and puts a whole panel back.

Some rules are checked as the app runs. That each blend on a ladder is stronger than the last is checked whenever a ladder is read or made. That a study holds only closed sessions that match, and that every panelist has cups and a tray of their own, are checked at each save and when a release starts. The rules about changes aren't checked on what an earlier release saved, so two of a session's sheets from before the rule about waters' names may share a version and name different waters.

## Stet's parts
It uses the starter's look, extra/data_table, icons, avatar, and the widgets dialog, toasts and combobox. The chart is drawn by hand, since there's no part for one. The panel, the people and a study's sessions are the look's plain lists and not data tables, since each row is a name with buttons. widgets/tabs was left, since the pouring sheet needs an address of its own to be printed and kept out of sight.

## Putting it online
Stet's pages are experimental, and `stet doc KNOWN.pages` lists their known bugs.

For a hosting service, run `stet release --verify --target x86_64-linux-gnu` and then `stet deploy docker`, which adds a Dockerfile and out/backup. Ship everything in out/, and give it these settings. `stet doc DEPLOY BACKUPS` has the rest.
- HOST=0.0.0.0 serves other machines, and PORT is 8080 by default. HOSTS lists the names that people call it by, separated by commas, such as notes.example.com or a router's nas.lan or nas.fritz.box. The server refuses any other, apart from an address or a local name such as localhost.
- STET_BEHIND_PROXY=https says that a proxy in front of it handles TLS. With no proxy, as on a local network, set it to `none`. Passwords and cookies then travel unencrypted.
- DATA is the folder that it saves in, which has to be on a disk that lasts. After the first start, set DATA_THERE=1, so that it won't start empty if that disk is missing. Back it up with `out/backup --from FOLDER --to NEW_FOLDER`, and never with cp. Restoring a backup forgets the sessions that were made since, and gives out their numbers again, so throw away their sheets. Once sessions have numbers, a release from before that won't start on the data.
- ADMIN_EMAIL and ADMIN_PASSWORD add an admin. Use an address that's yours, since its mail can reset the password. If no admin can sign in, a new address adds another.
- SMTP is the mail relay's HOST:PORT, and SMTP_LOGIN is user:password@HOST if it needs a login. MAIL_FROM is the sender's address, and SITE_URL is where a mail's links lead.
