# When Customers Would Notice

This web app helps a water authority to judge how much of a new source it can blend into its supply before customers taste the change.

A technician prepares a **ladder** of stronger and stronger blends, and serves each beside two cups of the usual water. In every round, each panelist picks the odd cup on their own phone. When the technician closes the session, the app finds each person's **threshold**, which is the weakest blend that they got right along with every stronger one. It then charts the share of the panel that would notice any blend, with a likely range for customers.

## Run your first session
The app is written in Stet, and needs Node 22.15 or later to run in this way. Start it from this folder:

    ADMIN_EMAIL=admin@example.com ADMIN_PASSWORD=a-long-password stet run --watch

That makes you an admin, who can do all that a technician can. Whoever runs a session sees the correct cups and can't taste in it, so you'll also need a second account. You won't need any water.

1. Open http://127.0.0.1:8081 in a private window, which will be Ann's. Press **Create an account**, enter `ann@example.com`, `Ann` and `a-long-password`, and press **Join**. The terminal prints the mail that she would get, on lines that begin with `mail:`. Enter the code from it, and press **Join** again. She sees nothing until she's on a panel.
2. Open the same address in an ordinary window, and sign in as `admin@example.com` with `a-long-password`.
3. Press **Plan a session**. Enter `Bore blend` as the title, `Mundaring Weir` as the usual water, `Leederville bore` as the new source and `20` as the proposed blend. Leave the ladder at 3, 6, 12.5, 25, 50 and 100%, and press **Create session**.
4. Type `Ann` in **Find people to add**, choose her, and press **Add to panel**. She gets tray 1, with its own random order of cups.
5. Press **Pouring sheet**, which says how to mix each blend. Note the circled cup in each of Ann's six rounds, since that's the one that holds the blend.
6. Go back to the session, and press **Open session** and then **Open**. The question names the session's number and the sheet's version, which are on every printed page, so that you can check that you poured from the right sheet.
7. In Ann's window, press **Start tasting**. In each round, choose a cup and lock it in. Pick a wrong cup in the first two rounds, and the circled one in the other four.
8. In your own window, press **Close session** and then **Close**.

Both windows now show the results. Ann's says "Your threshold is 12.5%", and both say "1 of 1 panelist would notice a blend of 20%." With so small a panel, the likely range for customers is 21% to 100%.

From there you can check any other blend, or download the picks as CSV. **Run it again** makes the next sitting, with the same plan and panel but new cups. **Start a study** begins to combine closed sessions, which gives each person one threshold and advises how strong a blend can be. Under **People**, technicians invite panelists, and admins give roles and can demote or disable each other.

## Limits
These concern people and panels:
- Admins are trusted. A technician needs nobody's consent to join in running a session, so an admin who is on a panel could make a second account a technician, join with it, and see the cups.
- Inviting again can't correct a misspelt name, since the app refuses any other name or role at an address that's already invited. The person can correct it once they've accepted. Or you can delete the invitation and invite them anew, which makes a new person who is on no panel.
- An invitation that the mail relay refuses shows only in the server's log.
- A panel doesn't mark someone who is disabled, or whose invitation was deleted. Namesakes on it differ only by tray.

These concern sheets and running a session again:
- A misspelt water stays so once the session is open, since the app can't tell a corrected spelling from another source. Before then, any change to its name makes a new version of the sheet.
- Putting someone back makes a new version only if the app knows that they were taken off. It goes by account, and doesn't know of anyone who was taken off before sessions had numbers.
- The number and version on every printed page are only tested in Chromium. They rely on the browser repeating a table's header.
- A technician who runs a session again can't taste in it. If they were on the old panel, they're left off and told so.
- A panel that sits again can learn the ladder from the old results, but nothing about the new cups.
- After "This may or may not have been saved", the next "Run it again" in that tab leads to the session that was already made. One more press makes another. Such an outage can also lose the notice of who was left off, or of which trays to pour anew.

These concern studies:
- A session can join a study only if it's closed, and has the study's ladder, usual water and new source. Capitals don't count in a water's name, but any other spelling keeps its session out, even a doubled space.
- A wide study loses columns on paper without saying so. Its CSV has every column.

## What's proved
The proofs trust Stet's libraries to say who is calling, to store rows and to give fair random numbers. They say nothing of a call that panics, and they don't cover the page.

The figures follow the rules:
- A threshold follows from that person's own saved cups and picks, and the results list everyone once. The share counts those who would notice, out of those who finished, to the nearest whole percent.
- At a tasted blend, the customers' range is the interval for its count. Between two, it runs from the bottom of the weaker one's to the top of the stronger one's, and below the weakest it starts at 0%. Only 0% and blends beyond the ladder have none.
- In a study, each person counts once, and notices a blend exactly when they did in more than half of the sittings that they finished. The order of adding sessions makes no difference.
- A study advises a tasted blend, and no blend up to it has a range whose top, as shown, is above the limit. There's no advice exactly when the weakest blend's is. The number of people that "it takes" is the fewest who would keep within the limit if none noticed.
- Provided that the interval rises with the count, no range falls as the blend gets stronger, and the advice is the strongest that could be given.

Secrets are kept:
- Until the close, no reply or refusal gives away a correct cup, except to those who run the session, or a pick, except to its maker. Only a few replies can read them at all.
- A session's screen is only for its panel and technicians, and has the results exactly when it's closed. Only technicians are sent its number.

Saved data changes only as it should:
- Only those who run a session change it, though another technician can join them. None of them can leave, or be on its panel.
- A session is prepared, opened and closed, in that order. Opening fixes its ladder, its waters' names and its trays' cups. After the close, its plan, panel, cups and picks never change.
- A session's number never changes, and is never used again. The same goes for a tray's, within its session. Each round of each tray has its own draw of one cup in three.
- The sheet has the cups that each tray is scored against, and opening has to name its number and current version. Two sheets with the same number and version never give a person, or a tray, different cups.
- Changing the ladder or a water's name makes exactly one new version. So does putting people back, and the reply lists just their new trays.
- Only you make your picks. One is accepted exactly when it's your next round of an open session and names your tray, and it then stands for good.
- Running a closed session again adds one session and changes no other. It's being prepared, at version 1, is run by that technician alone, and has the old plan with the new date. Its trays are numbered from 1 in the old order. It leaves off just that technician and anyone whose account is disabled or gone, and says so.
- Only technicians change a study, and that changes no session. Sessions join one exactly when they're closed and match. Changing its sessions or one setting leaves the rest as it was.
- Only you can replace your name with another, and an invitation changes nobody's name or trays.

## What's only tested
**The formula for the 95% Wilson interval is only tested,** and every range and the advice rest on it. Tests compare it with published intervals, and check that it rises with the count on every panel of up to 2,000. Tests alone also cover the following:
- They read back the page, including the figures that it passes to the proved sums, the chart, the recipes, the CSV files and printing.
- They try accounts, roles and second invitations, and that only technicians can see a study.
- They check that no reply gives away the blends' strengths, someone else's session, or whether two picks are the same. Nothing covers how long a reply takes, or whether it could tell that two trays are the same.
- They check that a technician's fair changes are accepted, that those from a stale screen are refused, and that saving a plan keeps the cups.
- They check which sessions a study offers, their order, and the names, ladder, waters and mg/L that it shows.
- They play races, lost replies, crashes and restarts, and check that an earlier release's sessions are numbered in the order that they were made.

As it runs, the app also checks that every ladder climbs, that a study's sessions are closed and match, and that every panelist has cups and a tray of their own. It doesn't check the rules about changes on what an earlier release saved, so two sheets from before the rule about waters' names may share a version and name different waters.

## Working on it
NOTES.md has the rules, and AGENTS.md says where the code and its tests are.

    stet test             # checks the code and runs its tests
    stet test --scripts   # also runs the built server, which needs Python 3 and Chromium
    stet prove            # proves its claims
    stet accept           # records the saved types, after they change

slow/largest_study.py is run by hand. It checks and times a study of 20 sessions and 300 people on the built server.

The page uses the starter's look, extra/data_table, icons, avatar, and the widgets dialog, toasts and combobox. The chart is drawn by hand, since there's no part for one. The panel, the people and a study's sessions are the look's plain lists and not data tables, since each row is a name with buttons. widgets/tabs was left, since the pouring sheet needs an address of its own to be printed and kept out of sight.

## Putting it online
Stet's pages are experimental, and `stet doc KNOWN.pages` lists their known bugs.

For a hosting service, run `stet release --verify --target x86_64-linux-gnu` and then `stet deploy docker`, which adds a Dockerfile and out/backup. Ship everything in out/, and give it these settings. `stet doc DEPLOY BACKUPS` has the rest.
- HOST=0.0.0.0 serves other machines, and PORT is 8080 by default. HOSTS lists the names that people call it by, separated by commas, such as notes.example.com or a router's nas.lan or nas.fritz.box. The server refuses any other, apart from an address or a local name such as localhost.
- STET_BEHIND_PROXY=https says that a proxy in front of it handles TLS. With no proxy, as on a local network, set it to `none`. Passwords and cookies then travel unencrypted.
- DATA is the folder that it saves in, which has to be on a disk that lasts. After the first start, set DATA_THERE=1, so that it won't start empty if that disk is missing. Back it up with `out/backup --from FOLDER --to NEW_FOLDER`, and never with cp. Restoring a backup forgets the sessions that were made since, and gives out their numbers again, so throw away their sheets. Once sessions have numbers, a release from before that won't start on the data.
- ADMIN_EMAIL and ADMIN_PASSWORD add an admin. Use an address that's yours, since its mail can reset the password. If no admin can sign in, a new address adds another. Without them, a new server starts with no admin.
- SMTP is the mail relay's HOST:PORT, and SMTP_LOGIN is user:password@HOST if it needs a login. MAIL_FROM is the sender's address, and SITE_URL is where a mail's links lead.
