# Reviews

## 2027-01-07, of 3225062
I ran the built program on a real disk, with the real clock.

**Tried, and found right.** 16 random runs of 60 drags, new settings and restarts gave the same times as a
model written from the tickets, with notice, making way and changes of the clocks. Also: bad values for the
settings; dates in the years 0 and 9999; odd, long and non-UTF-8 names; moves by copying, forward and back;
a post inside a post; links to the board, a stage, the settings and a note; a ledger cut short; 50 kills
among edits; a post.txt of 1 MB; and 10,000 posts, at about two seconds a stage.
**Not tried:** setting the clock back, a full disk, and other users' permissions.

### Bugs, worst first
The channel `m` has every day at 09:00, 13:00 and 17:00 UTC, and the options are the defaults.

**1. While a copy of the same name is waiting, taking a post's approval away has no effect.** Each of these
fits in the ten seconds of the copy wait.
- `a` is approved. `cp -r approved/a scheduled/`, wait 2 s, `mv approved/a draft/`, wait 3 s, `rm -r draft/a`.
  - Right: the copy goes to draft. A post "loses its approval in review or draft" (README.md), and a
    duplicate never inherits one (SPEC.md).
  - Seen: the copy stays in scheduled and is listed in schedule.txt, with no warning. The same happens if the
    original is corrected and dragged to review before it's deleted, so the uncorrected text goes out.
- `a` is scheduled. `cp -r scheduled/a approved/`, wait 2 s, `mv scheduled/a review/`, wait 3 s,
  `mv review/a scheduled/`.
  - Right: `a` goes back to review for skipping a step (rule 5 in NOTES.md), as it does without the copy.
  - Seen: it stays in scheduled, with its time.
- `a` is in draft. `cp -r draft/a scheduled/`, and then drag `a` to review and to approved, 2 s apart.
  - Right: `a` is approved, since README.md only asks for two seconds between drags.
  - Seen: it's sent to draft, with "It skipped a step."

NOTES.md says that such a post waits to be judged, but counts several drags as one only before a folder has
settled or while the watcher is stopped.

**2. An embargo is missed after a line break that isn't LF or CRLF.**
- Input: post.txt is `Channel: m\nTea\u2028Not before: 2027-03-05\nTea`, where `\u2028` is Unicode's line
  separator, which pasted text can have. A lone `\r` in its place does the same.
- Right: it's refused at review, as it is with `\n` there. A line of its text begins with a timing label and
  a date (README.md, TICKET.md).
- Seen: it passes every stage with no warning, and is scheduled for 8 January.

**3. An ordinary word is taken for TODO, so its post can't be approved.**
- Input: the text `NUEVO MÉTODO DE PAGO`, dragged from review to approved.
- Right: it's approved, as `NUEVO METODO DE PAGO` and `FOLLOW US ON MASTODON` are. It has no placeholder.
- Seen: it's sent back to review, with "The text still says TODO." A link such as
  `https://example.com/3TBD9xq` is taken for TBD in the same way.

### For the owner to decide
I saw each of these. They may be deliberate, but could hurt a user.

New, or still open:
- **New settings can move a post in hand,** though the ticket says that they don't. These are the two open
  questions in NOTES.md. With a notice of 60, and exact posts 20 and 55 minutes away, raising the spacing from
  30 to 45 sent the second back to approved. A new time zone then moved the first by an hour.
- **Lowering the notice takes a post out of hand.** With new times too, one that was under a minute away moved to
  the next day.
- **The publisher can get less than its notice.** A post whose file kept being touched was placed again, and
  was listed only about 35 seconds before its time, with a notice of a minute.
- **A near miss of a timing line is ordinary text.** With two spaces or a no-break space in `Not before`, a
  full-width colon, or as `Not before - 2027-03-05`, the post was scheduled for January, even with the line
  directly under the Channel line. So was one with `Not before: 2027-3-5` further down.
- **Placeholders are only looked for in post.txt, as whole words in capitals.** `todo: date`, `TODOs: date`
  and an alt.txt that says `TODO` were all approved.
- **Time zones are built into the program.** If a country changes its clocks, the times are wrong, with no
  warning, until it's built with a newer Stet. This build and an older system differed by an hour in Vancouver.

Named in NOTES.md, as limits that were settled earlier:
- **An edited post can stay in schedule.txt:** for 26 s after an edit through a hard link, for 43 s while
  another program held a lease on a draft, and for as long as the watcher was stopped, or couldn't start
  because its ledger was damaged.
- **A duplicate can take over long after the copy wait,** if it keeps being touched (20 s here), or if the
  watcher is stopped or restarted meanwhile.
- **Approvals and times are lost** when the board is restored by `cp -a`, or an original is deleted 12 s
  after it was copied.
- **A picture named Thumbs.db or .x.swp** can be added to a scheduled post, which keeps its time.
- **Two posts can have one name in schedule.txt.** `a<tab>b` and `a?b` were both listed as `a?b`. A Hebrew name
  with an invisible right-to-left mark also got a "?", so a publisher wouldn't find its folder.

## 2027-01-07, a second review, of a3f7a42
The code hasn't changed, so the bugs above stand. I ran the built program on ext4, and looked where that
review didn't. To make permissions count, the watcher ran as root without the capabilities that override them
or let it lease another's file. A tracer shifted its clock, and a limit on file size stood in for a full disk.

**Tried, and found right.** A ledger that can't be saved; unreadable stages, settings and files; a stage that's
read-only, or removed and made again; the clock set forward and back by years; a restart with non-UTF-8 names
and a NUL in the text; pipes, and paths of 5,000 bytes; swapping two posts' names; saving unchanged text from
Vim and sed; moving file by file and by hard links; `nohup`; zones with half-hour offsets, up to the year 2400;
5,000 posts moved by copying, in 2 s; and 1,800 posts passing through, with no growth in memory or watches.
**Not tried:** a disk that's really full, a watcher under another user's id, and a graphical file manager.

### Bugs, worst first
The channel and the options are as above.

**4. Unreadable files in a draft stop the whole board for minutes.**
- Input: `a` is scheduled. Move a folder into draft that holds 10,000 files of 108 bytes which the watcher may
  not read, as with a colleague's private photos (mode 000 here). 2 s later, edit scheduled/a/post.txt.
- Right: `a` leaves schedule.txt "at the first sign of a change" (README.md). It does so in 0.1 s if the same
  files are readable. NOTES.md allows a second a gigabyte, and this is 1 MB.
- Seen: the edited post stayed in schedule.txt for 176 s. With 5,000 files it was 40 s, and with 1,000, 0.5 s.

**5. Deleting an old post lets a different post of the same name take over its record.** Last week's `tip` is
in scheduled.
- Make review/tip, holding only video.mp4. Wait 2 s, and `rm -r scheduled/tip`.
  - Right: it goes to draft with a note, as it does if the old post stays. It's no copy of that post, has
    skipped draft, and doesn't meet review's requirements (rule 5 in NOTES.md).
  - Seen: it stays in review, with no note. It's only refused when it's dragged to approved.
- This week's `tip`, with other text, is in review. `cp -r review/tip approved/`, `rm -r scheduled/tip`,
  wait 2 s, `rm -r review/tip`.
  - Right: it's approved, since its original went within the copy wait. If that counts as doubt, it's a new
    draft (NOTES.md).
  - Seen: it's sent to review and renamed `tip (2)`. Its note says "It changed after it was approved" and
    "post.txt was changed", though nobody changed it.

**6. An edit through a memory mapping is missed if the file is another user's, and the post stays scheduled.**
Few editors write in this way, but on a shared board most files aren't the watcher's own.
- Input: `a` is scheduled with the text `Price 10`, and its post.txt has another owner. Map that file shared,
  and write its first byte back unchanged. Make a new draft, so that the watcher looks. 4 s later, write `99`
  over `10` through the mapping, and sync, unmap and close it.
- Right: `a` goes back to review (rule 1), as it does if the watcher owns the file. NOTES.md allows about 30 s
  for an edit that Linux doesn't report, and only excepts tmpfs.
- Seen: three minutes later it was still in schedule.txt, saying `Price 99`. Only a restart sent it back.

**7. The note about a folder that can't be searched gives a false reason.**
- Input: `a` is scheduled. `chmod 644 scheduled/a`, as a careless `chmod -R 644` does.
- Right: its note says that the folder can't be read. SPEC.md asks for "a note saying why".
- Seen: it's sent to review with "a was added." and "post.txt was removed." Neither happened.

### For the owner to decide
I saw each of these, and none is listed above.
- **Drags count as one while the watcher is busy.** Saving post.txt in a draft with 600 pictures of 12 MB held
  it up. Meanwhile a post that was dragged to review, and 3 s later to approved, was refused for skipping a step.
  A scheduled post that was dragged to draft, and 3 s later straight back, kept its approval and its time.
  NOTES.md gives the delay, but not this effect.
- **A paused terminal stops the watcher,** if it logs there, as in README.md's example. After Ctrl-S, an edited
  post stayed in schedule.txt until Ctrl-Q, a minute later.
- **An edited post also stayed in schedule.txt** for 36 s after the spacing was raised from 240 to 300 on
  another channel, which had 2,000 posts with deadlines and a time every quarter of an hour. It stays too if the
  board's top folder is made read-only, though that's logged.
- **A duplicate in draft can get its original's approval.** With draft/tip a duplicate of scheduled/tip, I ran
  `cp -r draft/tip approved/`, `rm -r scheduled/tip` and, 2 s later, `rm -r draft/tip`. It was approved without
  review, and could be scheduled. It looks just like a move of the original, but NOTES.md says "In any doubt it's
  a new draft."
- **A post that has gone out can get a second time, with no warning.** Dragging it to approved and back does it.
  So does setting the clock back: `a` went out at 09:00, that time became 10:00 in the settings, and the clock was
  briefly an hour slow. `a` was then listed for 10:00, also once the clock was right.
- **An invisible character before a timing line hides the embargo.** With a right-to-left mark or a byte-order
  mark before `Not before: 2027-03-05`, directly under the Channel line, the post was scheduled for 8 January.
- **A post named `.NET launch` is ignored,** since its name begins with a dot. It can be dragged through every
  stage, and sits in scheduled with no time and no note.
- **A second Channel line is ordinary text,** so the post is scheduled on the first channel alone, with
  "Channel: instagram" in its text. A text of one zero-width space is also approved.
- **The count of pictures is easily off.** A hidden .hid.png, or a p.jpg.part of three bytes, met
  `min_pictures`. A PNG named 2.txt didn't count toward `max_pictures`.
- **A new folder that's filled slowly outside draft can be split.** With 2 s between its two files, from a
  program that makes missing folders, its text ended in `draft/n` and its picture in `draft/n (2)`.
