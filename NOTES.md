# Notes

## Open questions about the spec
- **Who may approve?** The spec names nobody, and Linux doesn't say who moved a folder. So anyone who
  can drag a folder into approved may. Use the folders' permissions to narrow that.
- **What does each stage require, and what's a suitable time?** The spec leaves both open. README.md
  gives the choices, and the numbers are the team's, in channels.json.
- **Who publishes?** Not the watcher. A post stays in scheduled after its time, until someone takes it out.
- **When is a copy a move?** Until the original is deleted, the two look the same. A copy counts as a
  move if it has the same name, is in another stage, and the original goes within the copy wait.
  In any doubt it's a new draft, since a lost approval costs less than a false one. So a board that's
  restored from a backup, or copied to another disk, starts again from draft.

## Rules that must always hold
1. A scheduled post has exactly the contents that were approved, and any edit sends it back to review.
2. A duplicated folder never inherits approval.
3. Posts on one channel keep the required spacing.
4. The watcher's own moves never count as someone's decision, even if it's stopped halfway through one.
5. No post skips a step or enters a stage whose requirements it doesn't meet. One that tries is moved
   back with a note saying why.
6. The watcher never changes, replaces or deletes anything in a post.

## Other rules that a user would notice
- A post's contents are its files' names and bytes. Their times and modes, and the folder's own name,
  don't count. The ledger keeps the text and each file's SHA-256, and no copy of the pictures.
- .DS_Store, .directory, Thumbs.db, desktop.ini, and the swap and lock files of Vim and LibreOffice are
  no part of a post. Any other hidden file is.
- In a stage, plain files and names that begin with a dot are ignored. A link counts as a post that
  meets no requirement.
- Drags that come before a folder has settled, or while the watcher is stopped, count as one drag from
  the first stage to the last. So draft, review, approved skips a step, and review, scheduled, approved
  is an approval.
- Once an edit has been judged, undoing it doesn't bring the approval back.
- A post that's deleted or taken off the board is forgotten. If it comes back, it starts in draft.
- A folder that the watcher may not open looks like a new one, and so starts again in draft.
- While a new folder waits to be judged, so does any post of the same name. Outside draft, a new
  folder waits for as long as one of its files is open for writing.
- A post that's moved back to where its name is taken becomes "NAME (2)", "NAME (3)" and so on.
- A note stays until its post is dragged again. Every file in a stage whose name ends in
  .greenlight.txt is the watcher's, to rewrite or remove.
- post.txt has to be UTF-8 and at most 1 MB. Its length is counted in the characters that a person
  sees, without the first line. A picture is known by its first bytes, and isn't decoded.
- A channel's name is in lower case in channels.json, and in any case in a post. Its spacing is from
  a minute to 366 days.
- Posts that reach scheduled together get their times in the order of their names.
- A time that a change of the clocks skips isn't used that day, and one that it repeats is used once.
- A post that has gone out and left scheduled keeps others at a distance, even if the clock is set back.
- New settings move only the future times that they rule out. A scheduled post that no longer meets
  its channel's limits goes back to approved, unless its time has come.
- A mistake in channels.json leaves the earlier settings in force. At the start, that or a damaged
  .greenlight/ledger.json ends the watcher with exit code 1, as does a second watcher on the board.
- While a stage folder is missing or the ledger can't be saved, the watcher moves nothing and removes
  schedule.txt. That file is also empty for the first second of a run, and shows unprintable
  characters as "?".
- Linux can't check which folder has a name and move it in one step. One that takes a refused post's
  place in the instant between the two is moved in its stead, and then judged as if it had been dragged.
- On a disk that keeps no times of creation, a folder is known by its inode alone, so a new one that's
  given a deleted post's inode can pass for that post.
- An edit that Linux doesn't report, as through a hard link, is noticed within about 30 seconds.
