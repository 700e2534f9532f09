import ./samples { saying }

const tea = saying("tea")
const coffee = saying("coffee")
const edit_made: List<Text> = ["post.txt was changed."]
const too_long: List<Text> = ["It's too long."]

test "a post goes through the stages in order" {
  expect judge(:draft, :review, tea, []) == Verdict { standing: :review(tea) }
  expect judge(:review(tea), :approved, tea, []) == Verdict { standing: :approved(tea) }
  expect judge(:approved(tea), :scheduled, tea, []) == Verdict { standing: :scheduled(tea) }
}

test "a post that skips a step goes back to where it was" {
  expect judge(:draft, each(Stage.approved, :scheduled), tea, [])
    == Verdict { standing: :draft, refusal: :skipped(:review) }
  expect judge(:review(tea), :scheduled, tea, [])
    == Verdict { standing: :review(tea), refusal: :skipped(:approved) }
}

test "a post that doesn't meet a stage's requirements goes back one step" {
  refusal: Reason = :unmet(too_long)
  expect judge(:draft, :review, tea, too_long) == Verdict { standing: :draft, refusal }
  expect judge(:review(tea), :approved, tea, too_long)
    == Verdict { standing: :review(tea), refusal }
  expect judge(:approved(tea), :scheduled, tea, too_long)
    == Verdict { standing: :approved(tea), refusal }
}

test "an edit after approval sends a post back to review" {
  was = each(Standing.approved(tea), :scheduled(tea))
  expect judge(was, each(Stage.approved, :scheduled), coffee, [])
    == Verdict { standing: :review(coffee), refusal: :changed_since_approval(edit_made) }
}

test "a post may be edited in review, but not on its way out" {
  expect judge(:review(tea), :review, coffee, too_long) == Verdict { standing: :review(coffee) }
  expect judge(:review(tea), :approved, coffee, [])
    == Verdict { standing: :review(coffee), refusal: :changed_since_review(edit_made) }
}

test "a post may be taken back any number of steps, and keeps its approval only in approved" {
  expect judge(:scheduled(tea), :approved, tea, []) == Verdict { standing: :approved(tea) }
  expect judge(:scheduled(tea), :review, tea, []) == Verdict { standing: :review(tea) }
  expect judge(:scheduled(tea), :draft, tea, []) == Verdict { standing: :draft }
}
