# Notes

## Open questions about the spec
None.

## Rules that must always hold
1. A scheduled post has exactly the contents that were approved, whoever owns its files, and any edit
   sends it back to review.
2. A post only has an approval that it was given itself, and that nobody has since taken away. So a
   duplicated folder never inherits one.
3. Posts on one channel keep the required spacing, exact times included.
4. The watcher's own moves never count as someone's decision, even if it's stopped halfway through one.
5. No post skips a step or advances to a stage whose requirements it doesn't meet. One that tries is moved
   back with a note saying why.
6. The watcher never changes, replaces or deletes anything in a post.
7. A post that's still to go out never has a time that its approved lines rule out.
8. Every post that stays in scheduled has a time, and making way never leaves another post without one.
9. No post is given a time, whether its first or a new one, without its channel's notice.
10. A post that the publisher has in hand never makes way for a newly scheduled one.
11. A line of the text that begins with a timing label and a date never gets past review, whatever line
    break comes before it.

## Other rules that a user would notice
- Anyone who can drag a folder into approved may approve. Use the folders' permissions to narrow that.
- Each stage's requirements and what's a suitable time are as README.md gives them, and the numbers are
  the team's, in channels.json.
- The watcher doesn't publish. A post stays in scheduled after its time, until someone takes it out. It
  counts as gone out even if nobody sent it, so a publisher that catches up has to keep the spacing.
- In any doubt, a copy is a new draft. So a board that's restored from a backup, or copied to another
  disk, starts again from draft, and so does a post whose file manager rests for longer than the copy wait,
  or copies other posts for that long before it deletes.
- A rename counts as a drag while a copy waits. So does a drag or an edit that came just before the copy,
  if it hadn't been judged yet. An edit that's deleted with its folder before the next look, a quarter of a
  second later, isn't seen. Removing files from an original is taken for deleting it, and is no edit.
- If another post of its name has a post's contents at any time while a copy waits, that copy never takes
  over from it, unless it's a draft. Nor does either of two new folders with the same name and contents.
- A draft's copy may differ from it, and still take over. That needs no other post of the name to have the
  copy's contents or to be gone too, and no other new folder of the name.
- What's done while the watcher is stopped counts. So a copy is then a move however late its original
  went, and a post that was dragged to draft and back keeps its approval.
- schedule.txt stays when the watcher stops, and may then list a post that has since been edited.
- If the clock is set back, a post whose time had come stays gone out only if it had left scheduled.
  Otherwise it's due again, and taking it out frees its time, so the next post can follow too soon.
- A post's size has no limit, and the watcher does nothing else while it reads pictures and text, at about
  a second a gigabyte. Until it's done, an edited post stays in schedule.txt. A program that won't give up
  its lease on a file holds it up in the same way, for 45 seconds.
- A name that can't be printed is accepted, and schedule.txt shows "?" for each such character, as in a
  name that isn't UTF-8. A publisher then can't find the folder by that line.
- A post's contents are its files' names and bytes. Their times and modes, and the folder's own name,
  don't count. The ledger keeps the text and the SHA-256 of each .txt file and picture, and no copy
  of the pictures.
- .DS_Store, .directory, Thumbs.db, desktop.ini, Vim's .NAME.swp and LibreOffice's .~lock.NAME# are
  no part of a post. Any other hidden file is. This clutter is known by its name alone, even if it's a
  picture, and may be added after approval.
- In a stage, plain files and names that begin with a dot are ignored. A link counts as a post that
  meets no requirement.
- Drags that come before a folder has settled, or while the watcher is stopped, count as one drag from
  the first stage to the last. So draft, review, approved skips a step, and review, scheduled, approved
  is an approval.
- Once an edit has been judged, undoing it doesn't bring the approval back.
- A post that's deleted or taken off the board is forgotten, as soon as no new folder of its name has yet to
  settle. If it comes back after that, it starts in draft.
- A folder that the watcher may not open looks like a new one, and so starts again in draft.
- While a new folder waits to be judged, so does a post of the same name that's untouched or has only lost
  files, though a loss takes that off schedule.txt at once. Each change to the new folder starts its wait
  again.
- An approved or scheduled post that has only lost files isn't judged while a folder of its name in
  draft has changed within the copy wait, since a file manager may be moving it there.
- A new folder isn't moved to draft while one of its files is open for writing. Linux only tells that
  to the file's owner and to root.
- A post that's moved back to where its name is taken becomes "NAME (2)", "NAME (3)" and so on.
- A note stays until its post is dragged again. Every file in a stage whose name ends in
  .greenlight.txt is the watcher's, to rewrite or remove. In a note's name, a post's name of over 220
  bytes is cut short and ends in a digest. Until a post has been moved, its note says that it has to go back.
- post.txt has to be UTF-8 and at most 1 MB. Its length is counted in the characters that a person
  sees, without the Channel line and the timing lines ("Not before", "Not after" and "Exactly at"). A
  picture is known by its first bytes, and isn't decoded.
- A timing line holds just a date as 2027-03-05, or that and a time as 09:00. Spaces around the parts don't
  matter. The first line that's anything else, even a blank one, begins the text. A note gives the first
  mistake in the timing lines.
- A line of the text that begins with a timing label and a date as 2027-03-05 is a mistake, with or without
  the colon, and even if there's no such day. The Channel line and the timing lines under it end only at LF.
- Lines count even if their post was approved before they meant anything. If they rule out its time it's
  placed again, and if review would refuse them it goes back to approved, unless it has gone out.
- A channel's name is in lower case in channels.json, and in any case in a post. Its spacing is from
  a minute to 366 days.
- Posts that need times at once get them in this order: exact ones, by name; those with "Not after",
  soonest first and then by name; and the rest, by name.
- A drag of several folders isn't instant. So a post that has settled in scheduled waits for its time, for
  the copy wait at most, while one that comes before it in that order is still arriving there. Neither of
  two posts without timing lines waits for the other.
- Only if none of its times is free, a post takes the earliest at which all that are too close can be moved.
  Those all give up their times first, and then each gets its earliest free one, which may be sooner than
  its old one. A post that has an exact time, is in hand or has gone out never makes way.
- A post is in hand while its time is no further away than the notice that's now in force. So lowering the
  notice, or setting the clock back, can free it to make way, or to lose a time that's no longer the channel's.
- Notice counts from when the watcher begins to look for a time, and not from the drag. The time reaches
  schedule.txt at the end of that round, or later if the watcher is stopped or the folder is unsettled.
- A note only asks for notice if the post has a time that's still to come and none that's far enough away,
  whether or not those are free. It gives the notice that was in force then.
- A post that gets no time goes back to approved with its approval, and stays until it's dragged again. Its
  note says what the trouble was at that moment, and names a post that couldn't be moved if it can.
- A post holds its time, or goes on asking for one, until it has been judged or forgotten. So one that's
  left without a time isn't sent back until it has settled, and one that has just been edited or deleted
  can still be in another's way.
- The watcher does nothing else while it looks for times. That's slowest for posts that don't fit: 600 at
  once, with 100 different deadlines, took 8 seconds on a full channel with a time every quarter of an hour.
- No time is given after the end of the year 9999, in the board's time zone or in UTC.
- A time that a change of the clocks skips isn't used that day, and one that it repeats is used once.
- A post that has gone out and left scheduled keeps others at a distance, even if the clock is set back.
- New settings move only the future times that they rule out, and the timing lines are read in the new time
  zone. New days and times don't move a post in hand. Of two posts that are now too close, the earlier keeps
  its time at first. A post that loses its time is placed like a new one, so others may make way for it.
- A scheduled post that no longer meets its channel's limits, whose channel is removed, or whose lines give a
  time that the new time zone skips, goes back to approved, even if it's in hand, unless its time has come.
  That too counts as new settings taking its time, and its note says so.
- A note gives the time that new settings took until its post is dragged or edited, whether or not the post
  was in hand. It follows later changes of the time zone.
- A mistake in channels.json leaves the earlier settings in force. At the start, that or a damaged
  .greenlight/ledger.json ends the watcher with exit code 1, as does a second watcher on the board.
  If there's no ledger at the start, every post goes to draft.
- A mistake in channels.json is logged once, and again only if what's wrong with the file changes.
- While a stage folder is missing or the ledger can't be saved, the watcher moves nothing and removes
  schedule.txt. That file is also empty for the first second of a run.
- Linux can't check which folder has a name and move it in one step. One that takes a refused post's
  place in the instant between the two is moved in its stead, and then judged as if it had been dragged,
  which is an exception to rule 4.
- On a disk that keeps no times of creation, a folder is known by its inode alone, so a new one that's
  given a deleted post's inode can pass for that post.
- An edit that Linux doesn't report, as through a hard link or a memory mapping, is noticed within about 30
  seconds. On tmpfs, one that's made through a mapping can be missed until the next start.
- Before it reads another user's text or pictures, the watcher waits for Linux to write them out. For a
  folder with more than 32 of them, it waits for the whole disk.

## Limits of today's program
- A placeholder (TODO, TBD or FIXME) only counts in capitals, and only A to Z, in either case, count as
  letters around it. So MÉTODO is taken for TODO.
- A second Channel line is ordinary text.
- A hidden or partial picture counts as a picture, and one that's named as a .txt file doesn't.
- The note about a file or folder that can't be read may say that files were added, removed or changed.
- Drags count as one while the watcher is busy. A paused terminal that it logs to, a long search for times,
  or a read-only top folder leaves an edited post in schedule.txt.
- A post that has gone out gets a second time if it's dragged to approved and back.
- A new folder that's filled slowly outside draft can be split in two.
- Time zones are built into the program, so it has to be built again when a country changes its clocks.
