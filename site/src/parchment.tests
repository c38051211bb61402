import ./samples { block, page_of }

const row = [Spot { x: 10, y: 5 }, Spot { x: 11, y: 5 }, Spot { x: 12, y: 5 }]

// Each layer has ink on a different spot of the row.
fn staggered() -> Parchment {
  page_of(newest: [block(10, 5, 11, 6)], middle: [block(11, 5, 12, 6)], oldest: [
    block(12, 5, 13, 6),
  ])
}

fn skid_over(edit page: Parchment, spots: [Spot]) {
  page.begin_skid()
  page.scrape(spots)
}

test "only the ink that shows is solid, and the oldest never wears away" {
  var page = staggered()
  expect row.map(spot => page.is_solid(spot)) == [true, false, false]
  skid_over(edit page, row)
  expect row.map(spot => page.is_solid(spot)) == [false, true, false]
  for _ in 0..3 {
    skid_over(edit page, row)
    expect row.map(spot => page.is_solid(spot)) == [false, false, true]
  }
}

test "a skid that crosses a spot again takes no more from it" {
  var page = staggered()
  skid_over(edit page, row[..2])
  page.scrape(row[..2])
  expect row.map(spot => page.layer_at(spot)) == [:middle, :middle, :newest]
}

test "where two skids overlap, they go two layers deep" {
  var page = staggered()
  skid_over(edit page, row[..2])
  skid_over(edit page, row[1..])
  expect row.map(spot => page.layer_at(spot)) == [:middle, :oldest, :middle]
}

test "ink at one edge of the page isn't felt beyond the other" {
  page = page_of(newest: [block(0, 0, 1, 360)])
  expect page.has_solid_in(block(-3, 5, 1, 6))
  expect not page.has_solid_in(block(535, 5, 545, 6))
}
