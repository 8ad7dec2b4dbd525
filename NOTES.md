# Notes

## Open questions
None.

## Rules that must always hold
Who may see what:
- Until a session is closed, only the technicians who run it can see the correct cups, and nobody can
  see another person's picks. Then its panel and all technicians can see every cup, pick and threshold.
- Nobody who runs a session, or ever has, is on its panel.
- A panelist can't see a session that they aren't on the panel of.
- Only technicians can see, start, change or delete a study, and any of them can. It tells nobody a
  secret of a session that isn't closed.

Who may do what:
- Only a technician can plan a session, join in running one, or run a closed one again, and any of
  them can. Nobody can join for someone else.
- Only the technicians who run a session can change it, choose its panel, open it or close it.
- Only you make your picks, while you're on the panel of an open session. You pick one cup in each
  round, from the weakest blend to the strongest, and skip none.
- Technicians invite and disable panelists. Only an admin gives roles. An admin is also a technician.
- Inviting someone never changes another person's name, role or trays. Only you change your name.

What's saved:
- Each blend on a ladder is stronger than the one before.
- No two sessions ever have the same number, even after a deletion, and a session's never changes.
- A session is prepared, then open, then closed, and never goes back. Once it's open, its ladder, its
  waters' names and each tray's correct cups don't change. Once it's closed, nothing about it does.
- Everyone on a panel has cups, and a tray whose number doesn't change and is never anyone else's.
- Each round of each tray is drawn by itself, so a guess is right one time in three. That's so when a
  session is run again too, so the old results tell nobody where an odd cup will be.
- Reshuffling, changing the ladder or a water's name, or putting back someone who was taken off makes
  one new version of the pouring sheet, and nothing else does. So two sheets with the same session
  number and version name the same waters, and never give a person, or a tray, different cups.
- A pick is never changed or removed, and nor is the person who made it taken off the panel.
- One press of "Run it again" makes one whole session, with its panel, or nothing. It changes nothing
  in the old session, or in any study.
- A study holds at least one session, and none twice. They're all closed, and have the same ladder,
  usual water and new source. A change to a study changes no session.

What's worked out:
- A person's threshold is the weakest blend that they got right along with every stronger one, going
  by their own picks and the cups that the pouring sheet gives their tray.
- Someone who missed the strongest blend has no threshold, and counts as not noticing. Someone who stops
  early has none either, is listed as "Didn't finish", and is left out of the share. In a study, that's
  someone who finished none of its sessions.
- The panel's share counts those whose threshold is at or below a blend, so it never falls as the blend
  gets stronger. Nothing is interpolated, or corrected for lucky guesses. The results say the latter.
- For an untasted blend above 0% and within the ladder, the customers' likely range covers the ranges
  of the tasted blends on either side. Neither end of it falls as the blend gets stronger.
- A study counts each account once. Its threshold is the middle one of the sittings that the person
  finished, or the later of the middle two, with "None found" last.
- A study's figures don't depend on the order in which its sessions were added. With one session,
  they're that session's figures.
- No blend up to the one that a study advises has a likely range whose top is above its limit.

## Other rules that a user would notice
People:
- Inviting again with exactly the same name and role sends a new link, even once the first has expired.
  Capitals count in the name, but not in the address. A refusal says who is invited, and mails nothing.
- Past results show a person's current name.
- A technician on the panel of a session that they don't run is only a panelist there, but is told its
  number. One who is demoted loses sight of the sessions that they ran.

Sessions:
- A blend is from 0.1% to 100%, to one decimal place, and a ladder has 2 to 10 of them.
- Sessions are numbered from 1, across all technicians, who see the number in the list of sessions, on a
  session's screen, and wherever a study names a session.
- A session's date is only a label. It needs at least one panelist to open, and can be deleted until
  someone has picked a cup, or it's closed.
- Opening a session that a colleague has just opened is only refused if something else has changed.
- The title, date, proposed blend and both TDS figures can be corrected until the close. If a session
  opens while someone is editing its ladder or a water's name, that edit is dropped, and the rest of
  their form can be saved.
- A sheet's first page has the date. Only the blend's cup is circled, whatever the screen's colors, and
  on paper the other two aren't drawn.
- A panelist isn't told the blends' strengths, or whether a pick was right, until the close.
- A latecomer can be added to an open session, and anyone who hasn't picked can be taken off. If
  they're put back they get a new tray, and a late pick or removal that names the old one is refused.
  Nobody else's cups change.
- "Run it again" takes the date from the device, at the moment of the press. The new session is in no
  study, and its panel includes anyone who didn't finish or hasn't accepted their invitation. It's made
  even if everyone is left off.
- A notice of who was left off, or of which trays to pour anew, is shown once, to whoever pressed. It
  stays until it's dismissed or the page is reloaded.

Results:
- The results warn if more noticed the next stronger blend, or if a blend is beyond the ladder.
- The chart's band has the range that's given in words.
- While "Blend to check" holds anything but a number from 0 to 100 with at most one decimal place, it
  says so, and there's no share, range or cursor for a chosen blend. 12.50 counts as two places. A
  valid entry, the slider or going back to the proposed blend clears that.
- With more than 40 people who finished, a session or a study has no row of person icons.

Studies:
- A study starts with its session's title and proposed blend, and a limit of 25%. The limit is a whole
  percentage from 1 to 99.
- If two technicians change the same setting, the second is asked which to keep. Deleting a study is
  refused if a colleague has changed it since it was shown.
- Only the sessions that can join a study are offered, and any other is refused with the reason. One
  that isn't closed is refused for that alone. Adding one twice changes nothing, and nor does
  removing it twice. A session can be in several studies.
- Waters' names are compared ignoring capitals, spaces at either end, and how an accent was typed. A
  study spells them as its earliest session does, and shows mg/L only if all give the same two TDS figures.
- A study's sessions are in date order, and those of one day in the order that they were planned.
- A study that can't advise a blend says how many people it takes, if too few finished even supposing
  that nobody noticed. If nobody finished, it has no chart or totals.
- A study's CSV has the table's rows, in the order shown, and names the two waters in its heading.
