# greenlight

Drag it to approved. greenlight watches four folders, and treats dragging a post from one to the next
as a workflow. A post that skips a step, isn't ready, or changes after approval is moved back, with a
note beside it that says why.

    posts/
      draft/  review/  approved/  scheduled/    a folder for each post
      channels.json                             each channel's times and limits
      schedule.txt                              what goes out when: time, channel and folder

## Running it
It needs Linux, and the board on one local disk. Build it with `stet release -o out/greenlight`.

    out/greenlight posts &       # sets the board up if it's new, and logs to standard error
    sleep 1
    mkdir posts/draft/launch
    printf 'Channel: mastodon\n\nWe open on Monday!\n' > posts/draft/launch/post.txt
    sleep 2; mv posts/draft/launch posts/approved/
    sleep 2; cat posts/draft/launch.greenlight.txt      # it skipped review, so it's back
    mv posts/draft/launch posts/review/
    sleep 2; mv posts/review/launch posts/approved/
    sleep 2; mv posts/approved/launch posts/scheduled/
    sleep 2; cat posts/schedule.txt
    echo 'Free cake!' >> posts/scheduled/launch/post.txt
    sleep 2; cat posts/review/launch.greenlight.txt     # it has to be approved again
    kill $!

A folder is judged once it has been still for a second (`--settle`), so leave that long between two
drags. Some file managers move a folder by copying it and deleting the original. So a copy with the
same name in another stage gets ten seconds (`--copy-wait`) for its original to go. Any other copy is
a duplicate, and starts in draft.

greenlight doesn't publish. Whoever does should go by schedule.txt, which a post leaves at the first
sign of a change. Nothing is checked while greenlight is stopped, and it catches up when it starts.

## The stages
| To enter | A post needs |
|-|-|
| draft | nothing |
| review | a post.txt with a line such as `Channel: mastodon` and then its text, and besides that only .txt files and pictures (PNG, JPEG, GIF or WebP) |
| approved | all that, the contents that it had in review, no TODO, TBD or FIXME, and a length and a number of pictures that its channel allows |
| scheduled | all that, and exactly the contents that were approved |

A post may be dragged back any number of steps. It loses its approval in review or draft.

A scheduled post gets its channel's earliest time that's still to come, and is at least
`spacing_minutes` from the channel's other posts, including those that have gone out. Edits to
channels.json apply at once. The last three limits here are optional.

```json
{
  "time_zone": "Europe/Berlin",
  "channels": {
    "mastodon": {
      "days": ["mon", "tue", "wed", "thu", "fri"],
      "times": ["09:00", "13:00", "17:00"],
      "spacing_minutes": 180,
      "max_characters": 500,
      "min_pictures": 0,
      "max_pictures": 4
    }
  }
}
```

## What's proved, and what's only tested
These are proved of the decisions, given what the watcher saw on the disk:
- When a post is judged, it's only approved or scheduled with the contents that it has then. It gains
  approval only by going from review to approved unchanged, and a changed one goes back to review.
- It advances one step at a time, and only if no unmet requirement was found. A step is refused only
  with a reason, and never if it broke no rule. No move that the watcher decides on is forward.
- A post that's marked as being moved back can't advance, wherever its folder is found.
- A new folder is a draft, unless it takes over from a post whose own folder is gone.
- Each post that's picked for the timetable is in scheduled, and was found to hold what was approved.
- In the calendar, each time that's still to come keeps its channel's spacing from all the others.

The rest is only tested: noticing edits, telling folders apart, which post a copy takes over from,
finding unmet requirements, giving each post the earliest time, remembering the times that have
passed, the text of the notes and of schedule.txt, and saving each decision before the move that
follows from it. src/main.tests runs the program on a fake disk against a model, with several people
at once, and with a power cut or a disk fault at each step. The scripts in test/ use a real disk, and
take 2,000 posts through every stage, in about two seconds a stage.

## The code
| In src/ | |
|-|-|
| workflow, requirements, contents | where one post belongs |
| ledger, survey | what's remembered about them all, and moves by copying |
| calendar, channels | the times |
| notes, timetable | what people are told |
| post_folder, surveyor, board | the disk |
| watcher, main | the loop and the command line |
