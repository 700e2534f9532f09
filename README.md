# greenlight

Drag it to approved. greenlight watches four folders, and treats dragging a post from one to the next
as a workflow. A post that skips a step, isn't ready, or changes after approval is moved back, with a
note beside it that says why.

    posts/
      draft/  review/  approved/  scheduled/    a folder for each post
      channels.json                             each channel's times and limits
      schedule.txt                              what goes out when: time, channel and folder

## Running it
It needs Linux, the board on one local disk, and permission to write to each post's folder, without
which Linux won't let it move one. Build it with `stet release -o out/greenlight`.

    out/greenlight posts &       # sets the board up if it's new, and logs to standard error
    sleep 1
    mkdir posts/draft/launch
    printf 'Channel: mastodon\n\nWe open on Monday!\n' > posts/draft/launch/post.txt
    sleep 2; mv posts/draft/launch posts/approved/
    sleep 2; cat posts/draft/launch.greenlight.txt      # it skipped review, so it's back
    mv posts/draft/launch posts/review/
    sleep 2; mv posts/review/launch posts/approved/
    sleep 2; mv posts/approved/launch posts/scheduled/
    sleep 2; cat posts/schedule.txt
    echo 'Free cake!' >> posts/scheduled/launch/post.txt
    sleep 2; cat posts/review/launch.greenlight.txt     # it has to be approved again
    kill $!

A folder is judged once it has been still for a second (`--settle`), so leave two seconds between two
drags. Some file managers move a folder by copying it and deleting the original. So a copy with the
same name in another stage gets ten seconds (`--copy-wait`) for its original to go. It only counts as a
move within these limits, and any other copy is a duplicate, which starts in draft:
- Nobody drags or edits the original meanwhile. If someone does, that counts as usual. Deleting it file by
  file is fine.
- If the original is beyond draft, the copy has exactly its contents. So one that's changed on the way
  starts in draft.
- If the original is beyond draft, no other post of that name has those contents too, even in draft.

greenlight doesn't publish. Whoever does should go by schedule.txt, which a post leaves at the first
sign of a change. Nothing is checked while greenlight is stopped, and it catches up when it starts.
A post's time can change when it makes way for another, so a publisher should read that file afresh,
and can [ask for notice](#giving-the-publisher-notice).
It has to skip the Channel line of post.txt and any timing lines directly under it. It also has to skip
the clutter files, which nobody has approved: .DS_Store, .directory, Thumbs.db, desktop.ini, .NAME.swp
and .~lock.NAME#.

## The stages
| To enter | A post needs |
|-|-|
| draft | nothing |
| review | a post.txt with a line such as `Channel: mastodon`, any timing lines without a mistake, and then its text, and besides that only .txt files and pictures (PNG, JPEG, GIF or WebP) |
| approved | all that, the contents that it had in review, no TODO, TBD or FIXME, and a length and a number of pictures that its channel allows |
| scheduled | all that, exactly the contents that were approved, and a time |

A post may be dragged back any number of steps. It loses its approval in review or draft.

A scheduled post gets its channel's earliest time that's more than `notice_minutes` away, is within its
bounds, and is at least `spacing_minutes` from the channel's other posts, including those that have gone
out. Edits to channels.json apply at once. The last four settings here are optional.

```json
{
  "time_zone": "Europe/Berlin",
  "channels": {
    "mastodon": {
      "days": ["mon", "tue", "wed", "thu", "fri"],
      "times": ["09:00", "13:00", "17:00"],
      "spacing_minutes": 180,
      "notice_minutes": 30,
      "max_characters": 500,
      "min_pictures": 0,
      "max_pictures": 4
    }
  }
}
```

## Saying when a post goes out
Directly under its Channel line, post.txt may have these timing lines, each at most once, in any order
and in any case. They're approved with the post, but aren't part of its text or its length.

| Line | The post gets |
|-|-|
| `Not before: 2027-03-03 13:00` | one of the channel's times, no earlier than that |
| `Not after: 2027-03-05` | one of the channel's times, no later than that |
| `Exactly at: 2027-03-06 10:30` | just that time, even if it isn't one of the channel's |

Times are in the board's time zone, and one that the clocks repeat means the first. A date alone covers
that whole day. "Exactly at" needs a time of day, and excludes the other two. A post can't enter review
with a date that doesn't exist, a time that the clocks skip, "Not before" later than "Not after", or a
line of its text that begins with one of these labels and a date, with or without the colon. For that rule,
a line ends at LF, CR, a vertical tab, a form feed, U+0085, U+2028 or U+2029.

**Any other near miss is ordinary text, and doesn't hold the post back.** In the text, only the form
2027-03-05 counts as a date, so that goes for `Not before: 5 March` further down, and `Not before 5 March`
anywhere. It also goes for a label that's spelled or spaced differently, or that follows anything but
spaces on its line, such as a bullet or a zero-width character.

Of posts that need times at once, exact ones go first, then those with "Not after", soonest first, and
then the rest. Ties go by name. If none of a post's times is free, it takes the earliest at which the
posts that are too close can each be moved to a free time within their own bounds. They keep their
approval. A post that has an exact time, is in hand or has gone out never makes way. If that fails too,
nothing else moves, and the post goes back to approved with a note, until someone drags it again. A post
whose time is ruled out by new settings is placed again in the same way. If it gets no other, its note also
says that new settings took its time, and gives that time in the board's present time zone.

## Giving the publisher notice
A channel's `notice_minutes` is a whole number from 0 to 10080, and 0 if it's left out. A post is only
given a time that's more than that far away, even if it asks for an exact time, makes way or is placed
again. If all its times to come are too soon, it goes back to approved, with a note that gives the minutes.

Once a post's time is that close or closer, the publisher has it *in hand*. It doesn't make way, and keeps
its time if the channel's days or times change. The notice that's now in force decides, so raising it
takes no time away. A post in hand can still be dragged back or deleted, and is sent back as before if
it's edited or no longer meets the requirements.

Two changes to the settings can still take its time, since the spacing and the timing lines always hold:
a wider spacing that puts it too close to an earlier post, and a new time zone in which its own lines rule
that time out. It's then placed again, or goes back to approved with a note that gives the time that it had.
Either way, the publisher may already be loading it.

## What's proved, and what's only tested
**The workflow.** These are proved of each look at the board, given what that look found. Noticing edits,
telling folders apart, and knowing a picture or an editor's swap file are only tested. Steps count from
where a post was last judged, so several drags before it settles count as one, even one through review or draft.
- Each folder that has settled is judged by what it holds now. It only waits while it, or a folder of its
  name, may be a copy that's under way: one that's unsettled, has changed within the copy wait, or whose
  original has just vanished or is still being matched to a copy. A post doesn't wait for a copy once it's in
  another stage or, beyond draft, has a new or changed file.
- A post that has settled in draft or in review, or with a file that wasn't approved, has no approval,
  whatever other folders there are.
- A folder that has changed since it was approved goes back to review, unless it was dragged to draft.
- A post gains approval only by going from review to approved unchanged. It advances one step at a
  time, and only if it meets that stage's requirements in the table above. TODO, TBD, FIXME and the length
  are only checked in post.txt. Reading the channel, the timing lines and the text from it, finding a word
  and counting characters are only tested.
- A step that breaks no rule stands, if the watcher already knew the folder. The exception is a post that's
  given no time in scheduled, which goes back to approved with its approval.
- A refused post is listed for a note and, once it has settled, for a move back. The move waits if the
  folder is new and has a file open for writing. What a note says, and that no two posts share one, is only
  tested.
- A post that's being moved back can't advance until it has been seen where it belongs, and nor can its
  copy. The watcher never decides to move a post forward.
- A new folder is a draft, unless it takes over from a post of its name whose own folder is gone and
  belonged in another stage. Only one copy can do that, and it gets no further than the original could. If
  that post is beyond draft, the copy has its contents, and no other post that's on record under that name
  has them.
- A copy that's waiting never takes over from a post once that has been seen in another stage or, beyond
  draft, with a new or changed file or beside such a twin.
- It's only tested that a copy does take over within the copy wait, and that none does later or in other
  doubt, such as after an edit that was never read.

**The times.** These are proved:
- Each time that a post is given, whether its first or a new one, is more than its channel's notice away
  when the watcher begins to look for it. It can reach schedule.txt later than that.
- A post in hand keeps its time, whatever other posts ask for. That holds while it still belongs in
  scheduled, its channel is in channels.json, its lines allow that time, and it keeps the spacing from the
  posts that go out before it.
- No post that's still to go out has a time that its approved lines rule out.
- Each post that has settled in scheduled and stays there has a time, unless it's waiting. It can wait for a
  new folder of its name to be judged, or, for the copy wait at most, for another approved post to arrive.
- When posts make way, each still has a time, and none that has an exact time or has gone out is moved.
  If the post that they'd make way for gets no time, nothing moves.
- schedule.txt lists only posts that are in scheduled and were found to hold what was approved, each with
  its own channel and time.
- Any two of its lines for a channel in channels.json keep the spacing, exact times included, unless both
  times have passed.
- A post that's still to go out also keeps the spacing from those that have gone out, which are
  remembered for 366 days. A post counts as gone out while the clock is past its time.

These are only tested:
- A post is given a time whenever the rules have one for it, the earliest and in the right order.
- It keeps that time before it's in hand, and makes way only when it has to.
- A post that has gone out isn't given a second time while it stays in scheduled. If it has left, it still
  counts as gone out when the clock is set back.
- schedule.txt leaves out no post that should be listed.
- A note gives the time that new settings took.
- The time zones, reading the settings and the timing lines, and turning schedule.txt's lines into text.

**The disk.** These are proved of the calls that the program makes. That they're enough to survive a
power cut is only tested.
- The stages are synced before the ledger is saved, and it's saved before the watcher goes by it.
- Each try at moving a folder back follows a look that found the judged folder in its place.
- Apart from those moves and setting up a new board, it writes and removes only its ledger,
  schedule.txt and names that end in .greenlight.txt. That none of those is in a post is only tested.

A saved ledger is checked when it's read: no two folders may stand for one post, and each return needs
its reason. That the watcher takes these steps in each round, and starts a round when it should, is only
tested. src/main.tests runs the program on a fake disk against a model, with several people at once, and
with a power cut or a disk fault at each step. The scripts in test/ use a real disk, and take 2,000
posts through every stage, in about two seconds a stage. One drags 1,000 posts with deadlines into a full
queue, and then gives the channel new times and a week's notice. One gives the watcher another user's files:
a text that's edited through a memory mapping, and 10,000 that it may not read. That one needs root, to give
the files away, and is otherwise skipped.

## The code
| In src/ | |
|-|-|
| workflow, requirements, contents | where one post belongs |
| ledger, survey | what's remembered about them all |
| copies | moves by copying, and duplicates |
| ledger_rules | the terms of the ledger's claims |
| calendar, lineup, channels, timing_lines | the times |
| notes, timetable | what people are told |
| post_folder, surveyor, board | the disk |
| watcher, main | the loop and the command line |
