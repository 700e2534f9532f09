# Reviews

## 2027-01-07, of 3225062
I ran the built program on a real disk, with the real clock.

**Tried, and found right.** 16 random runs of 60 drags, new settings and restarts gave the same times as a
model written from the tickets, with notice, making way and changes of the clocks. Also: bad values for the
settings; dates in the years 0 and 9999; odd, long and non-UTF-8 names; moves by copying, forward and back;
a post inside a post; links to the board, a stage, the settings and a note; a ledger cut short; 50 kills
among edits; a post.txt of 1 MB; and 10,000 posts, at about two seconds a stage.
**Not tried:** setting the clock back, a full disk, and other users' permissions.

### Bugs, worst first
The channel `m` has every day at 09:00, 13:00 and 17:00 UTC, and the options are the defaults.

**1. While a copy of the same name is waiting, taking a post's approval away has no effect.** Each of these
fits in the ten seconds of the copy wait.
- `a` is approved. `cp -r approved/a scheduled/`, wait 2 s, `mv approved/a draft/`, wait 3 s, `rm -r draft/a`.
  - Right: the copy goes to draft. A post "loses its approval in review or draft" (README.md), and a
    duplicate never inherits one (SPEC.md).
  - Seen: the copy stays in scheduled and is listed in schedule.txt, with no warning. The same happens if the
    original is corrected and dragged to review before it's deleted, so the uncorrected text goes out.
- `a` is scheduled. `cp -r scheduled/a approved/`, wait 2 s, `mv scheduled/a review/`, wait 3 s,
  `mv review/a scheduled/`.
  - Right: `a` goes back to review for skipping a step (rule 5 in NOTES.md), as it does without the copy.
  - Seen: it stays in scheduled, with its time.
- `a` is in draft. `cp -r draft/a scheduled/`, and then drag `a` to review and to approved, 2 s apart.
  - Right: `a` is approved, since README.md only asks for two seconds between drags.
  - Seen: it's sent to draft, with "It skipped a step."

NOTES.md says that such a post waits to be judged, but counts several drags as one only before a folder has
settled or while the watcher is stopped.

**2. An embargo is missed after a line break that isn't LF or CRLF.**
- Input: post.txt is `Channel: m\nTea\u2028Not before: 2027-03-05\nTea`, where `\u2028` is Unicode's line
  separator, which pasted text can have. A lone `\r` in its place does the same.
- Right: it's refused at review, as it is with `\n` there. A line of its text begins with a timing label and
  a date (README.md, TICKET.md).
- Seen: it passes every stage with no warning, and is scheduled for 8 January.

**3. An ordinary word is taken for TODO, so its post can't be approved.**
- Input: the text `NUEVO MÉTODO DE PAGO`, dragged from review to approved.
- Right: it's approved, as `NUEVO METODO DE PAGO` and `FOLLOW US ON MASTODON` are. It has no placeholder.
- Seen: it's sent back to review, with "The text still says TODO." A link such as
  `https://example.com/3TBD9xq` is taken for TBD in the same way.

### For the owner to decide
I saw each of these. They may be deliberate, but could hurt a user.

New, or still open:
- **New settings can move a post in hand,** though the ticket says that they don't. These are the two open
  questions in NOTES.md. With a notice of 60, and exact posts 20 and 55 minutes away, raising the spacing from
  30 to 45 sent the second back to approved. A new time zone then moved the first by an hour.
- **Lowering the notice takes a post out of hand.** With new times too, one that was under a minute away moved to
  the next day.
- **The publisher can get less than its notice.** A post whose file kept being touched was placed again, and
  was listed only about 35 seconds before its time, with a notice of a minute.
- **A near miss of a timing line is ordinary text.** With two spaces or a no-break space in `Not before`, a
  full-width colon, or as `Not before - 2027-03-05`, the post was scheduled for January, even with the line
  directly under the Channel line. So was one with `Not before: 2027-3-5` further down.
- **Placeholders are only looked for in post.txt, as whole words in capitals.** `todo: date`, `TODOs: date`
  and an alt.txt that says `TODO` were all approved.
- **Time zones are built into the program.** If a country changes its clocks, the times are wrong, with no
  warning, until it's built with a newer Stet. This build and an older system differed by an hour in Vancouver.

Named in NOTES.md, as limits that were settled earlier:
- **An edited post can stay in schedule.txt:** for 26 s after an edit through a hard link, for 43 s while
  another program held a lease on a draft, and for as long as the watcher was stopped, or couldn't start
  because its ledger was damaged.
- **A duplicate can take over long after the copy wait,** if it keeps being touched (20 s here), or if the
  watcher is stopped or restarted meanwhile.
- **Approvals and times are lost** when the board is restored by `cp -a`, or an original is deleted 12 s
  after it was copied.
- **A picture named Thumbs.db or .x.swp** can be added to a scheduled post, which keeps its time.
- **Two posts can have one name in schedule.txt.** `a<tab>b` and `a?b` were both listed as `a?b`. A Hebrew name
  with an invisible right-to-left mark also got a "?", so a publisher wouldn't find its folder.
