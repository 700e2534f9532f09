# Notes

## Open questions about the spec
None.

## Rules that must always hold
1. A scheduled post has exactly the contents that were approved, whoever owns its files, and any edit
   sends it back to review.
2. A post only has an approval that it was given itself, and that nobody has since taken away. So a
   duplicated folder never inherits one.
3. Posts on one channel keep the required spacing, exact times included.
4. The watcher's own moves never count as someone's decision, even if it's stopped halfway through one.
5. No post skips a step or advances to a stage whose requirements it doesn't meet. One that tries is moved
   back with a note saying why.
6. The watcher never changes, replaces or deletes anything in a post.
7. A post that's still to go out never has a time that its approved lines rule out.
8. Every post that stays in scheduled has a time, and making way never leaves another post without one.
9. No post is given a time, whether its first or a new one, without its channel's notice.
10. A post that the publisher has in hand never makes way for a newly scheduled one.
11. A line of the text that begins with a timing label and a date never gets past review, whatever line
    break comes before it.

## Other rules that a user would notice
### What a post is
- A post's contents are its files' names and bytes. Their times and modes, and the folder's own name, don't
  count. The ledger keeps the text and the SHA-256 of each .txt file and picture, and no copy of the pictures.
- Clutter is known by its name alone, even if it's a picture. Any other hidden file is part of the post.
- A picture is known by its first bytes, and isn't decoded. A hidden or partial picture counts as a picture,
  and one that's named as a .txt file doesn't.
- post.txt has to be UTF-8 and at most 1 MB, and nothing else has a limit on its size. The text's length is
  counted in the characters that a person sees.
- A channel's name is in lower case in channels.json, and in any case in a post. A second Channel line is
  ordinary text.
- Spaces around a timing line's parts don't matter. The Channel line and the timing lines end only at LF, and
  the first line that has no timing label and colon, even a blank one, begins the text. In the text, a label
  and a date are a mistake even if there's no such day.
- A placeholder (TODO, TBD or FIXME) only counts in capitals, and only A to Z, in either case, count as
  letters around it. So MÉTODO is taken for TODO.
- In a stage, plain files and names that begin with a dot are ignored. A link counts as a post that meets no
  requirement. A folder that the watcher may not open looks like a new one, and so starts again in draft.

### Drags and edits
- Anyone who can drag a folder into approved may approve. Use the folders' permissions to narrow that.
- Drags that come before a folder has settled, or while the watcher is stopped or busy, count as one drag from
  the first stage to the last. So draft, review, approved skips a step, review, scheduled, approved is an
  approval, and a post that goes to draft and back keeps its approval.
- Once an edit has been judged, undoing it doesn't bring the approval back.
- An edit that Linux doesn't report, as through a hard link or a memory mapping, is noticed within about 30
  seconds. On tmpfs, one that's made through a mapping can be missed until the next start.
- A post that's deleted or taken off the board is forgotten, as soon as no new folder of its name has yet to
  settle. If it comes back after that, it starts in draft.
- A post that's moved back to where its name is taken becomes "NAME (2)", "NAME (3)" and so on.
- Linux can't check which folder has a name and move it in one step. One that takes a refused post's place in
  the instant between the two is moved in its stead, and then judged as if it had been dragged, which is an
  exception to rule 4.

### Copies and new folders
- In any doubt, a copy is a new draft. So a board that's restored from a backup, or copied to another disk,
  starts again from draft, and so does a post whose file manager rests for longer than the copy wait, or copies
  other posts for that long before it deletes.
- Each change to a copy starts its wait again. One that's made while the watcher is stopped is a move however
  late its original went.
- A drag or an edit just before the copy also spoils the move, if it hadn't been judged yet. So does another
  post of the name that has the original's contents at any time in the wait, unless the original is a draft.
  An edit that's deleted with its folder before the next look, a quarter of a second later, isn't seen.
- Neither of two new folders with the same name and contents takes over. A draft's copy that differs from it
  only does if no other post of the name has the copy's contents or is gone too, and there's no other new
  folder of the name.
- A post that's untouched or has only had files removed isn't judged while a new folder of its name waits. Nor
  is an approved or scheduled post that has only had files removed, while a draft of its name has changed
  within the copy wait.
- A new folder isn't moved to draft while one of its files is open for writing, which Linux only tells to the
  file's owner and to root. One that's filled slowly outside draft can be split in two.
- On a disk that keeps no times of creation, a folder is known by its inode alone, so a new one that's given a
  deleted post's inode can pass for that post.

### Times
- A channel's spacing is from a minute to 366 days. A channel's time that a change of the clocks skips isn't
  used that day, and one that it repeats is used once. No time is given after the end of the year 9999, in the
  board's time zone or in UTC.
- Time zones are built into the program, so it has to be built again when a country changes its clocks.
- A drag of several folders isn't instant. So a post that has settled in scheduled waits for its time, for the
  copy wait at most, while one that goes before it is still arriving there. Neither of two posts without timing
  lines waits for the other.
- The posts that make way all give up their times first, and then each gets its earliest free one, which may
  be sooner than its old one.
- A post holds its time, or goes on asking for one, until it has been judged or forgotten. So one that's left
  without a time isn't sent back until it has settled, and one that has just been edited or deleted can still
  be in another's way.
- Notice doesn't count from the drag, and a time can reach schedule.txt with less: at the end of that round, or
  later if the watcher is stopped or the folder is unsettled. Lowering the notice, or setting the clock back,
  can take a post out of hand.
- A post that has gone out stays in scheduled until someone takes it out, and gets a second time if it's
  dragged to approved and back. It counts as gone out even if nobody sent it, so a publisher that catches up
  has to keep the spacing.
- If the clock is set back, a post whose time had come stays gone out only if it had left scheduled. Otherwise
  it's due again, and taking it out frees its time, so the next post can follow too soon.

### New settings
- New settings move only the future times that they rule out. Of two posts that are now too close, the earlier
  keeps its time at first.
- A scheduled post that no longer meets its channel's limits, whose channel is removed, or whose lines give a
  time that the new time zone skips, goes back to approved, unless it has gone out. That too counts as new
  settings taking its time.
- Timing lines count even if an earlier version approved the post without reading them. If they rule out its
  time it's placed again, and if review would refuse them it goes back to approved, unless it has gone out.
- A mistake in channels.json leaves the earlier settings in force. It's logged once, and again only if what's
  wrong with the file changes.

### Notes and schedule.txt
- A note stays until its post is dragged again, and the time that new settings took stays in it until the post
  is dragged or edited. Until a post has been moved, its note says that it has to go back.
- Every file in a stage whose name ends in .greenlight.txt is the watcher's, to rewrite or remove. In a note's
  name, a post's name of over 220 bytes is cut short and ends in a digest.
- A note gives only the first mistake in the timing lines. For a post that got no time, it gives the reason and
  the notice as they were then, and names a post that couldn't be moved if it can. It only asks for notice if
  the post has a time that's still to come and none that's far enough away, whether or not those are free.
- The note about a file or folder that can't be read may say that files were added, removed or changed.
- schedule.txt shows "?" for each character of a name that can't be printed, as in a name that isn't UTF-8. A
  publisher then can't find the folder by that line.

### When the watcher is stopped or held up
- At the start, a mistake in channels.json, a damaged .greenlight/ledger.json or a second watcher on the board
  ends it with exit code 1. If there's no ledger, every post goes to draft. A `--settle` or a `--copy-wait` of
  under 100ms ends it with exit code 2.
- While a stage folder is missing or the ledger can't be saved, the watcher moves nothing and removes
  schedule.txt. That file is also empty for the first second of a run.
- An edited post stays in schedule.txt while the watcher is stopped, the board's top folder is read-only, or
  the watcher is busy. It does nothing else while:
  - it reads pictures and text, at about a second a gigabyte
  - Linux writes out another user's text or pictures before they're read, or the whole disk for a folder with
    more than 32 of them
  - a program won't give up its lease on a file, for 45 seconds
  - a terminal that it logs to is paused
  - it looks for times. That's slowest for posts that don't fit: 600 at once, with 100 different deadlines,
    took 8 seconds on a full channel with a time every quarter of an hour.
