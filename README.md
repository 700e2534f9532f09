# greenlight

Drag it to approved. greenlight watches four folders, and treats dragging a post from one to the next
as a workflow. A post that skips a step, isn't ready, or changes after approval is moved back, with a
note beside it that says why.

    posts/
      draft/  review/  approved/  scheduled/    a folder for each post
      channels.json                             each channel's times and limits
      schedule.txt                              what goes out when: time, channel and folder

## Running it
It needs Linux, the board on one local disk, and permission to write to each post's folder, without
which Linux won't let it move one. Build it with `stet release -o out/greenlight`.

    out/greenlight posts &       # sets the board up if it's new, and logs to standard error
    sleep 1
    mkdir posts/draft/launch
    printf 'Channel: mastodon\n\nWe open on Monday!\n' > posts/draft/launch/post.txt
    sleep 2; mv posts/draft/launch posts/approved/
    sleep 2; cat posts/draft/launch.greenlight.txt      # it skipped review, so it's back
    mv posts/draft/launch posts/review/
    sleep 2; mv posts/review/launch posts/approved/
    sleep 2; mv posts/approved/launch posts/scheduled/
    sleep 2; cat posts/schedule.txt
    echo 'Free cake!' >> posts/scheduled/launch/post.txt
    sleep 2; cat posts/review/launch.greenlight.txt     # it has to be approved again
    kill $!

A folder is judged once it has been still for a second (`--settle`), so leave two seconds between two
drags. Some file managers move a folder by copying it and deleting the original. So a copy with the
same name in another stage gets ten seconds (`--copy-wait`) for its original to go. Any other copy is
a duplicate, and starts in draft.

greenlight doesn't publish. Whoever does should go by schedule.txt, which a post leaves at the first
sign of a change. Nothing is checked while greenlight is stopped, and it catches up when it starts.

## The stages
| To enter | A post needs |
|-|-|
| draft | nothing |
| review | a post.txt with a line such as `Channel: mastodon` and then its text, and besides that only .txt files and pictures (PNG, JPEG, GIF or WebP) |
| approved | all that, the contents that it had in review, no TODO, TBD or FIXME, and a length and a number of pictures that its channel allows |
| scheduled | all that, and exactly the contents that were approved |

A post may be dragged back any number of steps. It loses its approval in review or draft.

A scheduled post gets its channel's earliest time that's still to come, and is at least
`spacing_minutes` from the channel's other posts, including those that have gone out. Edits to
channels.json apply at once. The last three limits here are optional.

```json
{
  "time_zone": "Europe/Berlin",
  "channels": {
    "mastodon": {
      "days": ["mon", "tue", "wed", "thu", "fri"],
      "times": ["09:00", "13:00", "17:00"],
      "spacing_minutes": 180,
      "max_characters": 500,
      "min_pictures": 0,
      "max_pictures": 4
    }
  }
}
```

## What's proved, and what's only tested
**The workflow.** These are proved of each survey of the board, given what it found. Noticing edits,
telling folders apart, and knowing a picture or an editor's swap file are only tested.
- Each folder that has settled is judged, unless it or a folder of its name may be a copy that's under
  way: one that's unsettled, has changed within the copy wait, or whose original has just vanished.
  It's then in review, approved or scheduled only with the contents that it has. A known folder that
  changed after approval goes back to review, if it wasn't dragged to draft.
- A post gains approval only by going from review to approved unchanged. It advances one step at a
  time, and only if it meets that stage's requirements in the table above. Reading the channel and the
  text from post.txt, finding a word in it and counting its characters are only tested.
- A step by a known folder that breaks no rule stands. A refused post has a reason, and is listed for a
  note, and for a move back once it has settled, unless it's new and has a file open for writing. What
  its note says, and that no two posts share one, is only tested.
- A post that's being moved back can't advance, wherever its folder or a copy is found, until it has
  been seen where it belongs. No move that the watcher decides on is forward.
- A new folder is a draft, unless it takes over from a post of its name whose own folder is gone and
  belonged in another stage. Only one copy can do that, and it stands no higher than the original
  could. That a copy does take over in time, and that none does in doubt, is only tested.

**The times.** That each post gets a time, the earliest, and keeps it, is only tested. So are the time
zones, and turning the timetable's lines into text.
- The timetable has each post that has a time, is in scheduled and was found to hold what was approved,
  and no other. Its line has its own channel, and its time in that channel's calendar.
- Any two lines for a channel in channels.json keep its spacing, unless both times have passed.
- A post that's still to go out also keeps the spacing from those that have gone out, which are
  remembered for 366 days. A post counts as gone out while the clock is past its time. That it stays
  so if it leaves scheduled and the clock is then set back is only tested.

**The disk.** These are proved of the calls that the program makes. That they're enough to survive a
power cut is only tested.
- The stages are synced before the ledger is saved, and it's saved before the watcher goes by it.
- Each try at moving a folder back follows a look that found the judged folder in its place.
- Apart from those moves and setting up a new board, it writes and removes only its ledger,
  schedule.txt and names that end in .greenlight.txt. That none of those is in a post is only tested.

A saved ledger is checked when it's read: no two folders may stand for one post, and each return needs
its reason. That the watcher takes these steps in each round, and starts a round when it should, is only
tested. src/main.tests runs the program on a fake disk against a model, with several people at once, and
with a power cut or a disk fault at each step. The scripts in test/ use a real disk, and take 2,000
posts through every stage, in about two seconds a stage.

## The code
| In src/ | |
|-|-|
| workflow, requirements, contents | where one post belongs |
| ledger, survey | what's remembered about them all, and moves by copying |
| ledger_rules | the terms of the ledger's claims |
| calendar, channels | the times |
| notes, timetable | what people are told |
| post_folder, surveyor, board | the disk |
| watcher, main | the loop and the command line |
