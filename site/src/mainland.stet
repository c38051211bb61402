// The part of a page that's joined to the hare's start, and the search for a way back to it.
import ./body { body_at }
import ./enclosure { are_in_line, is_cage, is_passable, leads_to, short_move_leads }
import ./grid { Spot, spot_count }
import ./parchment { Mask, Parchment, Writing }

// Landmarks this far apart are quick to lay out, and a search soon comes on one.
const landmark_spacing = 4

// A search all the way home would be too slow for each tick of a skid. So landmarks are laid out
// once, at places that lead home however much is scraped, and a search stops at the first.
pub type Mainland {
  pub readonly writing: Frozen<Writing>,
  pub readonly home: Spot,
  landmarks: Frozen<Mask>,
}
  claim are_landmarks(@writing, @landmarks, @home)

spec fn are_landmarks(writing: Frozen<Writing>, marks: Mask, home: Spot) -> Bool {
  is_marked(marks, home) and every place: Spot {
    if is_marked(marks, place) { always_leads(writing, place, home) }
  }
}

spec fn always_leads(writing: Frozen<Writing>, from: Spot, to: Spot) -> Bool {
  every page: Parchment {
    if identical(page.writing, writing) { is_passable(page, from) and leads_to(page, from, to) }
  }
}

fn is_marked(marks: Mask, place: Spot) -> Bool { place.is_on_page() and marks[place.index()] }

pub fn Mainland.new(writing: Frozen<Writing>, home: Spot) -> Mainland {
  proved require misses_oldest_ink(writing, home)
  claim identical(result.writing, writing) and result.home == home

  var landmarks: Mask = List.filled(spot_count, false), waiting: List<Spot> = [home]
  landmarks[home.index()] = true
  while waiting.pop() is some(place) {
    invariant are_landmarks(writing, landmarks, home)
    invariant every spot in waiting { always_leads(writing, spot, home) }

    for next in place.neighbors(landmark_spacing) {
      invariant are_landmarks(writing, landmarks, home)
      invariant every spot in waiting { always_leads(writing, spot, home) }

      if not is_marked(landmarks, next) and misses_oldest_ink(writing, next) {
        prove every page: Parchment {
          if identical(page.writing, writing) { leads_to(page, next, place) }
        } by {
          short_move_leads(page, next, place)
        }

        landmarks[next.index()] = true
        waiting.push(next)
      }
    }
  }

  Mainland { writing, home, landmarks: Frozen.of(landmarks) }
}

fn misses_oldest_ink(writing: Writing, place: Spot) -> Bool {
  body = body_at(place)
  body.is_on_page() and every y in body.top..body.bottom {
    every x in body.left..body.right { not writing.has_ink(:oldest, Spot { x, y }) }
  }
}

// The cage that shuts this place off from home, if there is one.
pub fn Mainland.cage_around(self, page: Parchment, place: Spot) -> Set<Spot>? {
  proved require identical(page.writing, @writing)
  claim (result is none) == leads_to(page, place, @home)
  claim if result is some(cage) {
    is_cage(page, cage.keys()) and cage.has(place) and not cage.has(@home)
  }

  // A set keeps its order, so this is the queue too, and the nearest places are searched first.
  var cage = Set.of([place]), searched = 0
  while searched < cage.size {
    invariant 0 <= searched <= cage.size and cage.has(place)
    invariant every spot in cage { leads_to(page, place, spot) }
    invariant every i in 0..searched {
      cage.key_at(i) != @home and every next: Spot {
        if are_in_line(cage.key_at(i), next, 1) and is_passable(page, next) { cage.has(next) }
      }
    }

    spot = cage.key_at(searched)
    if is_marked(@landmarks, spot) { return none }
    cage.extend(spot.neighbors(1).filter(next => not cage.has(next) and can_pass(page, next)))
    searched += 1
  }

  prove is_cage(page, cage.keys()) and cage.keys().has(place) and not cage.keys().has(@home)
  cage
}

fn can_pass(page: Parchment, place: Spot) -> Bool {
  claim result == is_passable(page, place)

  body = body_at(place)
  body.is_on_page() and every y in body.top..body.bottom {
    every x in body.left..body.right { not page.keeps_ink(Spot { x, y }) }
  }
}
