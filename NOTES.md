# Notes

## Open questions
None.

## Rules that must always hold
Who may see what:
- Until a session is closed, only the technicians who run it can see the correct cups.
- Until a session is closed, nobody can see another person's picks, not even a technician.
- Nobody who runs a session, or ever has, is on its panel.
- A panelist can't see a session that they aren't on the panel of.
- Once a session is closed, its panel and all technicians can see every cup, pick and threshold.
- Only technicians can see a study, and it tells nobody a secret of a session that isn't closed.

Who may do what:
- Only a technician can plan a session, or join in running one. Nobody can join for someone else.
- Only a technician can run a session again, and only a closed one. Any of them can.
- Only the technicians who run a session can change it, choose its panel, open it or close it.
- Only you can make your picks, and only while you're on the panel of an open session.
- Technicians invite and disable panelists. Only an admin gives roles. An admin is also a technician.
- Inviting someone never changes another person's name, role or trays. Only you change your name.
- An admin may be on a panel, and joining a crew needs no consent.
- Only a technician can start, change or delete a study, and any of them can.

What's saved:
- Each blend on a ladder is stronger than the one before.
- No two sessions ever have the same number, even after a deletion, and a session's never changes.
- A session is prepared, then open, then closed, and never goes back.
- Each round of each tray is drawn by itself, so a guess is right one time in three.
- Everyone on a panel has cups, and a tray whose number doesn't change and is never anyone else's.
- Changing a tray's cups, the ladder or a water's name makes a later version of the pouring sheet. So
  two sheets of a session with the same version name the same waters.
- Two sheets with the same session number and version never give a person, or a tray, different cups.
- Once a session is open, its ladder, its waters' names and each tray's correct cups don't change.
- You pick one cup in each round, from the weakest blend to the strongest, and skip none.
- A pick is never changed or removed, and nor is the person who made it taken off the panel.
- Nothing about a closed session changes.
- Running a session again changes nothing in the old session, or in any study.
- Its new cups are drawn afresh, so the old results tell nobody where an odd cup will be.
- One press of "Run it again" makes one whole session, with its panel, or nothing.
- A study holds at least one session, and none twice. They're all closed, and have the same ladder,
  usual water and new source.
- A change to a study changes no session.

What's worked out:
- A person's threshold is the weakest blend that they got right along with every stronger one.
- It comes from their own picks, and the cups that the pouring sheet gives their tray.
- Someone who missed the strongest blend has no threshold, and counts as not noticing.
- Someone who stops early has no threshold, is listed as "Didn't finish", and is left out of the share.
- Nobody's threshold is altered to allow for lucky guesses, nor the panel's count. The results say so.
- A person would notice a blend if it's at least as strong as their threshold.
- So the panel's share is a staircase, with nothing interpolated.
- A stronger blend is never shown as noticed by fewer people than a weaker one.
- For an untasted blend above 0% and within the ladder, the customers' likely range covers the ranges
  of the tasted blends on either side. Neither end of it falls as the blend gets stronger.
- A study counts each account once. Its threshold is the middle one of the sittings that the person
  finished, or the later of the middle two, with "None found" last.
- A study's figures don't depend on the order in which its sessions were added. With one session,
  they're that session's figures.
- No blend up to the one that a study advises has a likely range whose top is above its limit.

## Other rules that a user would notice
- Anyone can create an account, but sees nothing until a technician puts them on a panel.
- While an address has an invitation that isn't accepted, even an expired one, inviting there with
  exactly the same name and role sends a new link. Any other name or role is refused, with those that
  are invited, and nothing is changed or mailed. Capitals don't count in the address, but do in the name.
- Deleting an invitation frees its address. Whoever is invited there next is a new person, on no panel.
- A blend is the percentage of new source, from 0.1 to 100, to one decimal place. A ladder has 2 to
  10 of them.
- Sessions are numbered 1, 2, 3 and so on as they're made, across all technicians. Any that were saved
  without a number get one as the server starts, in the order that they were made.
- Technicians see the number in the list of sessions, on a session's screen, even one that they're
  tasting, and wherever a study names a session. Panelists don't see it.
- Every printed page of a pouring sheet has the session's number and the version, and the first has
  the date. The check before opening names the number and the version.
- On a sheet, only the blend's cup is circled, whatever the screen's colors. On paper, the other two
  aren't drawn.
- A session's date is only a label. It opens and closes when a technician says so, and needs at
  least one panelist to open.
- A panelist isn't told the blends' strengths, or whether a pick was right, until the close. If a
  session is run again, its panel can still read the ladder in the old results.
- A latecomer can be added to an open session. Someone who hasn't picked yet can be taken off, and
  their tray's number isn't used again. If they're put back they get a new tray, and a pick that
  was made from the old one is refused. So is a late request to take them off the old one.
- Opening a session that a colleague has just opened is only refused if something else has changed.
- Taking someone off, or adding them for the first time, makes no new version of the pouring sheet.
  Putting back someone who was taken off that session does, even once it's open. Several at once make
  just one, and nobody else's cups change.
- Whoever puts them back is told which trays to pour anew, in a notice that stays until it's dismissed
  or the page is reloaded. It lists only the trays of those who were put back.
- A save that changes the ladder or either water's name makes just one new version, with the
  same cups. Any change to a name counts, even to its spelling.
- The title, date, proposed blend and both TDS figures can be corrected until the close, and make no
  new version. If a session opens while someone is editing its ladder or a water's name, that edit is
  dropped, and the rest of their form can be saved.
- A session can be deleted until someone has picked a cup, or it's closed.
- "Run it again" makes an ordinary session that's being prepared, is in no study, and is run just by
  whoever pressed it. It has the old plan, with the date on their device at the moment of the press,
  and version 1 of the pouring sheet.
- It has the old panel, including anyone who didn't finish or hasn't accepted their invitation. Trays
  are numbered from 1 without gaps, in the old trays' order. Anyone whose account is disabled or gone
  is left off, even if that leaves nobody, and so is whoever pressed.
- Who was left off is told once, in a notice that stays until it's dismissed or the page is reloaded.
- A technician can be on the panel of a session that they don't run, and is only a panelist there.
  One who is demoted loses sight of the sessions that they ran.
- The results warn if more noticed the next stronger blend, or if a blend is beyond the ladder.
- At a tasted blend, the likely range is the 95% Wilson interval of the panel's count. Between two, it
  runs from the bottom of the weaker one's to the top of the stronger one's, and below the weakest,
  from 0% to the top of that one's. There's none at 0% or beyond the ladder. The chart's band agrees.
- While "Blend to check" holds anything but a number from 0 to 100 with at most one decimal place, it
  says so, and there's no share, range or cursor for a chosen blend. 12.50 counts as two places. A
  valid entry, the slider or going back to the proposed blend clears that.
- People can change their own names, and past results show the new one.
- With more than 40 people who finished, a session or a study has no row of person icons.
- A study starts with its session's title and proposed blend, and a limit of 25%. The limit is a whole
  percentage from 1 to 99.
- A study's title, proposed blend and limit are each saved by themselves, so changes to different
  ones are both kept. If two technicians change the same one, the second is asked which to keep.
- Deleting a study is refused if a colleague has changed it since it was shown.
- Only the sessions that can join a study are offered, and any other is refused with the reason. One
  that isn't closed is refused for that alone. Adding one twice changes nothing, and nor does
  removing it twice. A session can be in several studies.
- Waters' names are compared ignoring capitals, spaces at either end, and how an accent was typed. A
  study spells them as its earliest session does.
- A study's sessions are in date order, and those of one day in the order that they were planned.
- A study shows mg/L only if all its sessions give the same two TDS figures.
- Someone who finished none of a study's sessions is listed as "Didn't finish", and left out of the share.
- A study advises the strongest tasted blend whose range, as shown, has a top no higher than the limit.
  If there's none, and too few finished even supposing that nobody noticed, it says how many it takes.
  If nobody finished, it has no chart or totals.
- A study's CSV has the table's rows, in the order shown, and names the two waters in its heading.
