# Notes

## Open questions about the spec
- **Who may approve?** The spec names nobody, and Linux doesn't say who moved a folder. So anyone who
  can drag a folder into approved may. Use the folders' permissions to narrow that.
- **What does each stage require, and what's a suitable time?** The spec leaves both open. README.md
  gives the choices, and the numbers are the team's, in channels.json.
- **Who publishes?** Not the watcher. A post stays in scheduled after its time, until someone takes it out.
  It counts as gone out even if nobody sent it, so a publisher that catches up has to keep the spacing.
- **When is a copy a move?** Until the original is deleted, the two look the same. A copy counts as a
  move if it has the same name, is in another stage, and the original goes within the copy wait.
  In any doubt it's a new draft, since a lost approval costs less than a false one. So a board that's
  restored from a backup, or copied to another disk, starts again from draft, and so does a post whose
  file manager rests for longer than the wait, or copies other posts for that long before it deletes.
- **Should what's done while the watcher is stopped count?** It does, as one drag from the first stage
  to the last. So a copy is a move however late its original went, and a post that was dragged to draft
  and back keeps its approval. The alternative is to refuse every step forward that wasn't watched.
- **Should schedule.txt go when the watcher stops?** It stays, so that publishing can go on, and may then
  list a post that has since been edited. Removing it would stop the publisher instead.
- **Does a post whose time has come stay gone out if the clock is set back?** Only if it had left scheduled.
  Otherwise it's due again, and taking it out frees its time, so the next post can follow too soon. Marking
  it for good would let a clock that's briefly far ahead mark every post.
- **Is there a limit to a post's size?** None is set, and the watcher does nothing else while it reads
  pictures and text, at about a second a gigabyte. Until it's done, an edited post stays in schedule.txt.
  A program that won't give up its lease on a file holds it up in the same way, for 45 seconds.
- **May clutter be added after approval?** It may, or looking at a post would send it back. Clutter is
  known by its name alone (see below), so a publisher has to skip those names, even for a picture.
- **Should a name that can't be printed be refused?** It's accepted, and schedule.txt shows "?" for each
  such character, as in a name that isn't UTF-8. A publisher then can't find the folder by that line.

## Rules that must always hold
1. A scheduled post has exactly the contents that were approved, and any edit sends it back to review.
2. A duplicated folder never inherits approval.
3. Posts on one channel keep the required spacing.
4. The watcher's own moves never count as someone's decision, even if it's stopped halfway through one.
5. No post skips a step or advances to a stage whose requirements it doesn't meet. One that tries is moved
   back with a note saying why.
6. The watcher never changes, replaces or deletes anything in a post.

## Other rules that a user would notice
- A post's contents are its files' names and bytes. Their times and modes, and the folder's own name,
  don't count. The ledger keeps the text and the SHA-256 of each .txt file and picture, and no copy
  of the pictures.
- .DS_Store, .directory, Thumbs.db, desktop.ini, Vim's .NAME.swp and LibreOffice's .~lock.NAME# are
  no part of a post. Any other hidden file is.
- In a stage, plain files and names that begin with a dot are ignored. A link counts as a post that
  meets no requirement.
- Drags that come before a folder has settled, or while the watcher is stopped, count as one drag from
  the first stage to the last. So draft, review, approved skips a step, and review, scheduled, approved
  is an approval.
- Once an edit has been judged, undoing it doesn't bring the approval back.
- A post that's deleted or taken off the board is forgotten. If it comes back, it starts in draft.
- A folder that the watcher may not open looks like a new one, and so starts again in draft.
- While a new folder waits to be judged, so does any post of the same name, though an edit takes that
  off schedule.txt at once. Each change to the new folder starts its wait again.
- An approved or scheduled post that has only lost files isn't judged while a folder of its name in
  draft has changed within the copy wait, since a file manager may be moving it there.
- A new folder isn't moved to draft while one of its files is open for writing. Linux only tells that
  to the file's owner and to root.
- A post that's moved back to where its name is taken becomes "NAME (2)", "NAME (3)" and so on.
- A note stays until its post is dragged again. Every file in a stage whose name ends in
  .greenlight.txt is the watcher's, to rewrite or remove. In a note's name, a post's name of over 220
  bytes is cut short and ends in a digest. Until a post has been moved, its note says that it has to go back.
- post.txt has to be UTF-8 and at most 1 MB. Its length is counted in the characters that a person
  sees, without the first line. A picture is known by its first bytes, and isn't decoded.
- A channel's name is in lower case in channels.json, and in any case in a post. Its spacing is from
  a minute to 366 days.
- Posts that reach scheduled together get their times in the order of their names.
- A time that a change of the clocks skips isn't used that day, and one that it repeats is used once.
- A post that has gone out and left scheduled keeps others at a distance, even if the clock is set back.
- New settings move only the future times that they rule out. A scheduled post that no longer meets
  its channel's limits goes back to approved, unless its time has come.
- A mistake in channels.json leaves the earlier settings in force. At the start, that or a damaged
  .greenlight/ledger.json ends the watcher with exit code 1, as does a second watcher on the board.
  If there's no ledger at the start, every post goes to draft.
- While a stage folder is missing or the ledger can't be saved, the watcher moves nothing and removes
  schedule.txt. That file is also empty for the first second of a run.
- Linux can't check which folder has a name and move it in one step. One that takes a refused post's
  place in the instant between the two is moved in its stead, and then judged as if it had been dragged,
  which is an exception to rule 4.
- On a disk that keeps no times of creation, a folder is known by its inode alone, so a new one that's
  given a deleted post's inode can pass for that post.
- An edit that Linux doesn't report, as through a hard link, is noticed within about 30 seconds. On
  tmpfs, one that's made through a memory mapping can be missed until the next start.
