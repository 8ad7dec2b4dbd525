# Reviews

## 9 January 2027, of bc54aba
I tried the page in scenes and in Chromium, and the built server over HTTP:
- Running a session again twice in a day, with people disabled, on a slow connection and in an outage.
- Strangers' and panelists' calls, two admins demoting each other, stale forms and questions, reloads and Back, and random clicking.
- Odd numbers, dates and names, in the forms and the results' CSV, and the order of tied results.
- A phone, and 60 people with ten rounds printed on A4. slow/largest_study.py passes, with 20 sessions, 300 people and a restart.

I found no wrong sum, leaked cup or pick, lost data or panic. There are two bugs, both around "Run it again".

### Bug 1. Another sitting's pouring sheet passes for this one's
**Input.** Tess prints the sheet of "Bore blend", dated 1 March, with 12 people and a ladder of 5, 12.5, 25 and 50%. They get every round right, and she closes it. On 8 March she presses "Run it again", and prints the new sheet. She pours from the old one by mistake, and the panel again picks every cup that holds a blend.

**Right answer.** A sheet says which sitting it's for, so that the check she's asked to make before opening catches this. That check exists so that nobody is scored against cups that they weren't served, and the owner has already called an old sheet that looks current a fault (the ticket in b5f4a7c).

**What it did.** Both sheets are headed "Bore blend · Version 1", with the same recipes, names and tray numbers. Neither has a date, and only the cups differ. Opening says "Check that the trays were poured from version 1 of the sheet", which the wrong sheet passes. The results then said that 0 of 12 would notice 20%, with no warning. Adding that sitting to a study of the first changed its advice from "This study can't show that any blend keeps within 25%" to "Up to a blend of 12.5%, at most 25% of customers are likely to notice", for a panel in which everyone noticed 5%.

Sittings that are made on the same day also share their date. And on paper, only a sheet's first page has its title and version.

### Bug 2. After an outage, a later press of "Run it again" makes no session
**Input.** Tess presses "Run it again" on a closed session. It's saved, but every reply is lost for a minute: `tab.set_network(:lost_reply(1000), only: "/_calls/")`, and then `:ok`. She's told "This may or may not have been saved. Please check." She finds the new session under Sessions, opens it, and closes it three hours later. Without having reloaded, she goes back to the first session and presses "Run it again" for the next sitting.

**Right answer.** Another new session, being prepared. The ticket says that one press makes a new session, and its case 4 has two after a lost reply and a later press.

**What it did.** It made nothing, didn't say so, and took her to the sitting that she had just closed. One more press worked. If the earlier session is still being prepared, she lands on that as if it were new, so could edit it by mistake. If she has deleted it, she gets "That session has been deleted, or you aren't on its panel."

### For the owner to decide
- **Sittings of one day look alike in a study.** Run a session again twice in a day, and close both unedited. The study offers "Bore blend (1 Mar 2027)" twice, and its table and CSV have identical headings. To leave out a spoilt sitting, a technician has to guess, and a closed session can't be renamed.
- **Who was left off can go untold.** In bug 2's outage, the new session lacked a disabled panelist, and its screen didn't say so. NOTES.md says that this is told only once.
- **A printed study drops sessions without saying so.** On upright A4, a study of ten printed nine of their columns. README.md gives this limit, but the paper doesn't.
- **A doubled space keeps a session out of a study for good.** "Leederville bore" with two spaces in it isn't offered, and is refused as another source. README.md gives the limit for misspellings, but this one is hard to see.
- **An admin on a panel can get the cups,** by inviting a second account as a technician and joining the crew with it. I did, and saw the admin's own tray. The owner has already accepted this.

## 9 January 2027, again, of 416960d
The code is the same, so the two bugs above still stand. I looked where that review didn't, in scenes, in Chromium and on the built server:
- **Accounts.** Invitations that are repeated, expired or deleted, namesakes, a technician who is demoted or disabled with the sheet open, and a panelist signing in after a technician, with Back and a second tab.
- **Running the server.** 60 people signing in and picking from one address, a kill in the middle of that, a second server on the same data, and a journal that's cut short, altered or missing. Every accepted pick was kept, and the server refused to start on damaged data.
- **Mail.** A relay that's down across a restart, and one bad address among good ones. The good ones were delivered.
- **The page.** Picks made offline, a waiting phone through a half-hour outage, two edits to one ladder, nine tabs, 130 sessions, 150 people to choose from, German numbers, dark and high-contrast screens, and printing in dark mode or with a notice showing.

`stet release` passes. I couldn't try its `--verify`, `stet deploy docker` or out/backup, since this toolchain lacks the tools for them.

I found no wrong sum, leaked cup or pick, lost data or panic. There's one small bug.

### Bug 3. On a dark screen, the sheet's instruction is the wrong way round
**Input.** A technician whose device is in dark mode opens a pouring sheet, to pour from the screen.

**Right answer.** The instruction describes the cup that gets the blend, since picks are scored against that cup.

**What it did.** It said "The dark cup gets that round's blend. The other two get Mundaring Weir." But the blend's cup is the bright one, blue with a white letter, and the two cups of usual water are nearly black. "The other two" lets a careful reader work it out. In high-contrast mode no cup is dark, and only a bold letter marks the blend. Printing from dark mode gave a light page.

### For the owner to decide
- **Two sheets of one session and version can give a person different cups.** Print version 1, take Ann off, and put her back. She has tray 5 with new cups, but the printed sheet has "1 Ann", and opening still asks only for version 1. I had her pick every blend on the tray that bears her name. In three tries she got "None found", 50% and 50%, where 5% was right. NOTES.md says that changing the panel makes no new version. The question about taking her off does warn of a new tray, and her phone shows its number, but the check before opening passes.
- **A panel doesn't show who can no longer sign in.** Invite Flo at a mistyped address, put her on a panel, delete that invitation, and invite her properly. The panel still lists "Flo, Tray 1" with no mark, and the session opens, but the real Flo has no session. Someone who is disabled after being seated has no mark either.
- **Inviting a second person at the same address replaces the first, without a word.** Invite Chris Lee at a shared mailbox, and then Dana Wu at it before he accepts. Both times it says "Their invitation is on its way", but People then lists only Dana. Likewise, an admin who invites a technician again, and leaves the role at its default, makes them a panelist.
- **Namesakes can't be told apart on a panel.** Two people called Ann differ only by tray number, since the address that's shown while choosing them isn't shown afterwards. A panelist can also take another's name at any time.
- **An invitation that can't be delivered looks like any other.** When the relay refused an address, only the server's log said so, and the person stayed "Invited".
