import ./solutions { play_steps, steps_of }

fn after_skids(count: Int) -> Game { play_steps(:wheel, steps_of("^ v .20 ".repeat(count))) }

test "a stored run stays unless the other has more skids, or the leaf has been won" {
  stored = after_skids(1).snapshot()
  (skids, was_won, stays) =
    each((0, false, true), (1, false, true), (2, false, false), (0, true, false))
  expect (prevailing_run(after_skids(skids), was_won, stored) is :stored(_)) == stays
}

test "a stored run that's missing or breaks a rule gives way, even to a fresh leaf" {
  broken = Snapshot { ..after_skids(1).snapshot(), route: [] }
  expect prevailing_run(after_skids(0), false, each(none, some(broken))) is :played
}
