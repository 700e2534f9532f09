# greenlight

greenlight is for a social media team that keeps its posts in folders. It watches four stage folders, and
treats dragging a post from one to the next as a workflow. A post that skips a step, isn't ready, or changes
after approval is moved back, with a note beside it that says why. A post that reaches scheduled is given
a time. greenlight doesn't publish anything, but it keeps a schedule for whoever does.

The folder that it watches is called the board:

    posts/
      draft/  review/  approved/  scheduled/    a folder for each post
      channels.json                             each channel's times and limits
      schedule.txt                              what goes out when: time, channel and folder

## Running it
It needs Linux, a board on one local disk, and permission to write to each post's folder, without which
Linux won't let it move one. Build it with `stet release -o out/greenlight`, and then paste this into a shell:

    out/greenlight posts &       # sets the board up if it's new, and logs to standard error
    sleep 1
    mkdir posts/draft/launch
    printf 'Channel: mastodon\n\nWe open on Monday!\n' > posts/draft/launch/post.txt
    sleep 2; mv posts/draft/launch posts/review/
    sleep 2; mv posts/review/launch posts/approved/
    sleep 2; mv posts/approved/launch posts/scheduled/
    sleep 2; cat posts/schedule.txt
    echo 'Free cake!' >> posts/scheduled/launch/post.txt
    sleep 2; cat posts/review/launch.greenlight.txt
    kill $!

The first `cat` shows the post with its channel's next free time, such as this:

    2027-03-01T09:00:00+00:00	mastodon	launch

The edit then sends it back to review, and the second `cat` shows its note:

    "launch" was sent back to review.

    It changed after it was approved, so it has to be approved again:
    - post.txt was changed.

A folder is judged once it has *settled*, which means that it has been still for a second (`--settle`). So
leave two seconds between two drags, or they may count as one. Nothing is checked while greenlight is stopped,
and it catches up when it starts.

## The stages
| To enter | A post needs |
|-|-|
| draft | nothing |
| review | a post.txt with a line such as `Channel: mastodon`, any timing lines without a mistake, and then its text, and besides that only .txt files and pictures (PNG, JPEG, GIF or WebP) |
| approved | all that, the contents that it had in review, no TODO, TBD or FIXME in post.txt, and a length and a number of pictures that its channel allows |
| scheduled | all that, exactly the contents that were approved, and a time |

A post may be dragged back any number of steps. It loses its approval in review or draft.

Some file managers move a folder by copying it and deleting the original. So a copy with the same name in
another stage gets ten seconds (`--copy-wait`) for its original to go. It only counts as a move within these
limits, and any other copy is a duplicate, which starts in draft:
- Nobody drags, renames or edits the original meanwhile. If someone does, that counts as usual. Deleting it
  file by file is fine.
- If the original is beyond draft, the copy has exactly its contents, and no other post of that name has
  them too, even in draft.

## When a post goes out
A scheduled post gets its channel's earliest time that's more than `notice_minutes` away, is within its timing
lines, and is at least `spacing_minutes` from the channel's other posts. That includes posts that have *gone
out*, which means that their time has come. Edits to channels.json apply at once. The last four settings here
are optional.

```json
{
  "time_zone": "Europe/Berlin",
  "channels": {
    "mastodon": {
      "days": ["mon", "tue", "wed", "thu", "fri"],
      "times": ["09:00", "13:00", "17:00"],
      "spacing_minutes": 180,
      "notice_minutes": 30,
      "max_characters": 500,
      "min_pictures": 0,
      "max_pictures": 4
    }
  }
}
```

### Timing lines
Directly under its Channel line, post.txt may have these lines, each at most once, in any order and in any
case. They're approved with the post, but aren't part of its text or its length.

| Line | The post gets |
|-|-|
| `Not before: 2027-03-03 13:00` | one of the channel's times, no earlier than that |
| `Not after: 2027-03-05` | one of the channel's times, no later than that |
| `Exactly at: 2027-03-06 10:30` | just that time, even if it isn't one of the channel's |

Times are in the board's time zone, and one that the clocks repeat means the first. A date alone covers
that whole day. "Exactly at" needs a time of day, and excludes the other two. A post can't enter review
with a date that doesn't exist, a time that the clocks skip, "Not before" later than "Not after", or a
line of its text that begins with one of these labels and a date, with or without the colon. For that rule,
a line ends at LF, CR, a vertical tab, a form feed, U+0085, U+2028 or U+2029.

**Any other near miss is ordinary text, and doesn't hold the post back.** In the text, only the form
2027-03-05 counts as a date, so that goes for `Not before: 5 March` further down, and `Not before 5 March`
anywhere. It also goes for a label that's spelled or spaced differently, or that follows anything but
spaces on its line, such as a bullet or a zero-width character.

### Making way
Of posts that need times at once, exact ones go first, then those with "Not after", soonest first, and
then the rest. Ties go by name. If none of a post's times is free, it takes the earliest at which the
posts that are too close can each be moved to a free time within their own timing lines. They keep their
approval. A post that has an exact time, is in hand (see below) or has gone out never makes way. If that fails
too, nothing else moves, and the post goes back to approved with its approval and a note, until someone drags
it again.

A post whose time is ruled out by new settings is placed again in the same way. If it gets no other, its note
also says that new settings took its time, and gives that time in the board's present time zone.

## Publishing
The publisher should go by schedule.txt, and read it afresh each time. A post leaves that file at the first
sign of a change, and its time can change when it makes way. The publisher has to skip the Channel line of
post.txt and any timing lines directly under it. It also has to skip the clutter that file managers and editors
leave, which nobody has approved: .DS_Store, .directory, Thumbs.db, desktop.ini, .NAME.swp and .~lock.NAME#.

A publisher that needs time to load a post can ask for notice. A channel's `notice_minutes` is a whole number
from 0 to 10080, and 0 if it's left out. A post is only given a time that's more than that far away, even if it
asks for an exact time, makes way or is placed again. If all its times to come are too soon, it goes back to
approved, with a note that gives the minutes.

Once a post's time is that close or closer, the publisher has it *in hand*. It doesn't make way, and keeps
its time if the channel's days or times change. The notice that's now in force decides, so raising it
takes no time away. A post in hand can still be dragged back or deleted, and is sent back if it's edited or
no longer meets the requirements.

Two other changes to the settings can still take its time, since the spacing and the timing lines always hold:
a wider spacing that puts it too close to an earlier post, and a new time zone in which its own lines rule
that time out. The publisher may already be loading it then.

## What's proved, and what's only tested
Stet's compiler proves these promises about each look that the watcher takes at the board, given what that look
found. [NOTES.md](NOTES.md) has the finer rules, and the limits of today's program.

- **Only what was approved is listed.** Each post in schedule.txt is in scheduled, and was found to hold exactly
  what was approved.
- **An edit costs the approval.** An approved or scheduled post that settles with other contents goes back to
  review, unless it was dragged to draft. If files were only removed, that can wait while a copy may be under way.
- **No post skips a step.** A post advances one stage at a time from where it was last judged, only if it meets
  that stage's requirements, and is only approved with the contents that it had in review. If the watcher knew the
  folder, a step that breaks no rule stands, unless it's to scheduled and the post gets no time.
- **A duplicate inherits nothing.** A new folder starts in draft, unless it's the one copy that takes over from a
  post of its name whose folder is gone. If that post is beyond draft, the copy has its contents, no other post on
  record under that name has them, and the post wasn't found in another stage or with a new or changed file while
  the copy waited.
- **The watcher's moves decide nothing.** It only moves posts back, and a post that it's moving back can't advance
  until it has been seen where it belongs.
- **Posts keep their spacing and their timing lines.** On each channel in channels.json, a post that's still to go
  out keeps the spacing from all the others, and never has a time that its approved lines rule out.
- **A post that stays in scheduled has a time,** unless it has yet to settle, or is waiting for a new folder of its
  name or for another post that's arriving. Making way leaves no post without one.
- **The publisher gets its notice,** counted from when the watcher begins to look for a time. A post in hand keeps
  its time whatever other posts ask for, while it belongs in scheduled and the settings don't rule that time out.
- **The watcher writes only its own files.** Apart from its moves and setting up a new board, it writes and removes
  only schedule.txt, names that end in .greenlight.txt, and its record of the posts, .greenlight/ledger.json. It
  saves that record before it acts on it.

These are only tested, and the promises above rely on the first two:
- The watcher looks when it should, notices each edit, and tells folders, pictures and clutter apart.
- It reads post.txt, channels.json and time zones rightly, finds a placeholder, counts characters, and writes
  schedule.txt's lines as text.
- A copy does take over if its original goes within the copy wait, and doesn't later or in other doubt.
- A post gets the earliest time that the rules have for it, in the right order, and is then listed. It makes way
  only when it has to, and gets no second time while it stays in scheduled after going out.
- Each note says the right thing, and nothing inside a post is ever written or removed.
- A power cut or a fault of the disk neither costs an approval nor grants one.

## Working on it
`stet prove --thorough` proves the claims, and `stet test --thorough --scripts` runs the tests. Those in
src/end_to_end/ run the whole program on a fake disk, with a file for each subject and their helpers in team.tests.
The scripts in test/ run it on a real disk, with up to 2,000 posts. One of them, others_files.py, needs root, and
is otherwise skipped.

| In src/ | |
|-|-|
| workflow, requirements, contents | where one post belongs |
| ledger, survey | what's remembered about them all, and how each look changes that |
| copies | moves by copying, and duplicates |
| scheduling, lost_times | asking for times, and remembering those that new settings took |
| ledger_rules, ledger_steps | the terms of the ledger's main claims, and those that only its proofs need |
| calendar, lineup, channels, timing_lines | finding the times |
| notes, timetable | what people are told |
| post_folder, surveyor, board | the disk |
| watcher, main | the loop and the command line |
