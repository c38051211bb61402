import random
import test_tabs { wait }
import ./canvas { enlarge, expect_changes_to }
import ./game { Course }
import ./grid { Spot }
import ./hare { Input }
import ./play { choose, open_small, shown_tally, skid }
import ./samples { block, page_of }
import ./solutions { play_steps, steps_of }

test "a fifth leaf takes the first one's Undo away, but not its run" with test_tabs {
  set_time_limit(3m)
  tab = open_small()
  tab.set_storage_full(each(false, true))
  for folio in Folio.all[..5] {
    choose(tab, folio)
    if folio != :wheel { wait(500ms) }
    skid(tab)
  }

  choose(tab, :compasses)
  tab.click("Undo")
  expect shown_tally(tab) == "0 skids"
  choose(tab, :wheel)
  expect shown_tally(tab) == "1 skid" and tab.is_disabled("Undo")
  enlarge(tab)
  worn = play_steps(:wheel, steps_of("^ v .30"))
  expect_changes_to(tab, worn, from: Folio.wheel.leaf().new_game())
}

// A run with a step to take back, which can be told from any other by where it starts.
fn marked_run(mark: Int) -> Run {
  home = Spot { x: 20 + mark, y: 100 }
  var game = Game(page_of(), Course { home, initial: block(0, 0, 9, 9), color_spots: [home; 3] })
  var history = History()
  _ = history.play(edit game, Input { presses_skid: true })
  Run { game, history }
}

test "a leaf has its steps just if no more than three others have been open since" {
  set_time_limit(120s)
  marked_runs = List.filled_by(6, marked_run)
  var rng = random.new(each(0..5)), leaves = ClosedLeaves(), opened: List<Int> = [0]
  for _ in 0..200 {
    (from, to) = (opened[opened.size - 1], rng.below(6))
    if to == from { continue }
    run = leaves.turn(Folio.all[from], marked_runs[from], Folio.all[to])
    if opened.find_last_where(it => it == to) is some(at) {
      expect run?.game.course.home.x == 20 + to
      expect run?.history.can_undo() == (Set.of(opened[at + 1..]).size <= 3)
    } else {
      expect run is none
    }

    opened.push(to)
  }
}
