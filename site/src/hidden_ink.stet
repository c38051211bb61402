// The proof that ink which doesn't show never affects a move. None of this runs.
part of hare

pub spec fn show_same_ink(page: Parchment, other: Parchment) -> Bool {
  every x: Int {
    every y: Int { page.shows_ink(x, y) == other.shows_ink(x, y) }
  }
}

// Two pages that show the same ink give the hare the same place, speed and stance.
pub proof fn moves_alike(hare: Hare, page: Parchment, other: Parchment, input: Input) {
  require show_same_ink(page, other)
  claim hare.advanced(page, input) == hare.advanced(other, input)

  prove every place: Spot { is_clear(page, place) == is_clear(other, place) }

  // The prover follows all of a move by itself, but for its two loops.
  prove every mover: Hare { mover.moved_across(page) == mover.moved_across(other) } by {
    moves_across_alike(mover, page, other)
  }

  prove every mover: Hare {
    mover.moved_up_or_down(page) == mover.moved_up_or_down(other)
  } by {
    moves_up_or_down_alike(mover, page, other)
  }
}

fn Hare.moved_across(self, page: Parchment) -> Hare {
  var hare = copy self
  hare.move_across(page)
  hare
}

proof fn moves_across_alike(hare: Hare, page: Parchment, other: Parchment) {
  require show_same_ink(page, other)
  claim hare.moved_across(page) == hare.moved_across(other)

  prove every place: Spot { is_clear(page, place) == is_clear(other, place) }

  spec ends = (hare.moved_across(page), hare.moved_across(other))
  spec steps =
    min(Hare.move_across.given(hare, page).passes(), Hare.move_across.given(hare, other).passes())

  steps_across_alike(hare, page, other, steps)
}

proof fn steps_across_alike(hare: Hare, page: Parchment, other: Parchment, steps: Int) {
  require show_same_ink(page, other), steps >= 0
  require Hare.move_across.given(hare, page).reaches(steps)
  require Hare.move_across.given(hare, other).reaches(steps)
  decreases steps
  claim Hare.move_across.given(hare, page).after(steps).self
    == Hare.move_across.given(hare, other).after(steps).self

  prove every place: Spot { is_clear(page, place) == is_clear(other, place) }

  if steps > 0 { steps_across_alike(hare, page, other, steps - 1) }
}

fn Hare.moved_up_or_down(self, page: Parchment) -> Hare {
  var hare = copy self
  hare.move_up_or_down(page)
  hare
}

proof fn moves_up_or_down_alike(hare: Hare, page: Parchment, other: Parchment) {
  require show_same_ink(page, other)
  claim hare.moved_up_or_down(page) == hare.moved_up_or_down(other)

  prove every place: Spot { is_clear(page, place) == is_clear(other, place) }

  spec ends = (hare.moved_up_or_down(page), hare.moved_up_or_down(other))
  spec steps = min(
    Hare.move_up_or_down.given(hare, page).passes(),
    Hare.move_up_or_down.given(hare, other).passes(),
  )

  steps_up_or_down_alike(hare, page, other, steps)
  prove Hare.move_up_or_down.given(hare, page).reaches(steps + 1)
    == Hare.move_up_or_down.given(hare, other).reaches(steps + 1)
}

proof fn steps_up_or_down_alike(hare: Hare, page: Parchment, other: Parchment, steps: Int) {
  require show_same_ink(page, other), steps >= 0
  require Hare.move_up_or_down.given(hare, page).reaches(steps)
  require Hare.move_up_or_down.given(hare, other).reaches(steps)
  decreases steps
  claim Hare.move_up_or_down.given(hare, page).after(steps).self
    == Hare.move_up_or_down.given(hare, other).after(steps).self

  prove every place: Spot { is_clear(page, place) == is_clear(other, place) }

  if steps > 0 { steps_up_or_down_alike(hare, page, other, steps - 1) }
}
