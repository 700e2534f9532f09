# Notes

## Open questions about the spec
- **Who may approve?** The spec names nobody, and Linux doesn't say who moved a folder. So anyone who
  can drag a folder into approved may. Use the folders' permissions to narrow that.
- **What does each stage require, and what's a suitable time?** The spec leaves both open. README.md
  gives the choices, and the numbers are the team's, in channels.json.
- **Who publishes?** Not the watcher. A post stays in scheduled after its time, until someone takes it out.
- **When is a copy a move?** Until the original is deleted, the two look the same. A copy counts as a
  move if it has the same name, is in another stage, and the original goes within the copy wait.
  In any doubt it's a new draft, since a lost approval costs less than a false one. So a board that's
  restored from a backup, or copied to another disk, starts again from draft.

## Rules that must always hold
1. A scheduled post has exactly the contents that were approved, and any edit sends it back to review.
2. A duplicated folder never inherits approval.
3. Posts on one channel keep the required spacing.
4. The watcher's own moves never count as someone's decision, even if it's stopped halfway through one.
5. No post skips a step or enters a stage whose requirements it doesn't meet. One that tries is moved
   back with a note saying why.
6. The watcher never changes, replaces or deletes anything in a post.
