// One run across a page: the hare, the wear that it leaves, and the colors that it gathers on the
// way to the initial.
import ./body { body_at, fits, is_clear, is_near, size }
import ./enclosure { has_room, is_refuge, is_safe, leads_to, rule_shuts_in, steps_apart, walks_to }
import ./grid { Area, Spot, spot_count, width }
import ./hare { Hare, Input, moves_alike, show_same_ink }
import ./mainland { Mainland }
import ./parchment { Layer, Parchment, Surface }
import ./refuge { is_bare, refuge }
import ./swath

// A color is gathered when the hare comes within this many spots of it.
const color_reach = 6

// The route gets a point each time the hare has moved this many spots.
const route_spacing = 3

// Where a run starts and ends, and where each layer's color lies, from the newest down.
pub data Course { home: Spot, initial: Area, color_spots: [Spot; 3] }

pub fn Course.color_spot(self, layer: Layer) -> Spot { @color_spots[layer.depth] }

// The latest moment at which the hare stood or skidded: where it was, and how much of the route and
// of the colors it had by then. The page, the bookmark and the hops only change at such a moment,
// so they're still as they were.
pub data Footing { place: Spot, route_size: Size, gathered_size: Size }

pub type Game {
  pub readonly course: Course,
  pub readonly page: Parchment,
  pub readonly hare: Hare,
  pub readonly gathered: List<Layer> = [],
  pub readonly is_won: Bool = false,
  pub readonly route: List<Spot>,
  // The positions in the route at which a hop ended. No line leads up to those.
  pub readonly hops: Set<Int> = Set(),
  pub readonly bookmark: Spot? = none,
  pub readonly last_footing: Footing,
  mainland: Mainland,
}
  // The hare is never inside ink that shows.
  claim is_clear(@page, @hare.place)
  // Nor is it ever shut off from its start by ink that it can't scrape away, or the page's edges.
  claim leads_to(@page, @hare.place, @course.home)
  claim is_bare(@page.writing, @course.home)
  claim identical(@mainland.writing, @page.writing) and @mainland.home == @course.home
  // The initial takes a color of every layer, and no color comes out of a layer that's buried.
  claim if @is_won {
    every layer: Layer { @gathered.has(layer) }
  }
  claim every layer in @gathered { is_uncovered(@page, @course, layer) }
  // The route runs from the hare's start to the hare.
  claim @route.first() == @course.home and ends_by(@route, @hare.place)
  claim every place in @route { place.is_on_page() }
  claim @last_footing.place.is_on_page()
  claim @last_footing.route_size <= @route.size and @last_footing.gathered_size <= @gathered.size
  claim ends_by(@route[..@last_footing.route_size], @last_footing.place)
  claim every hop in @hops { 0 < hop < @last_footing.route_size }
  claim if @bookmark is some(place) { place.is_on_page() }

spec fn ends_by(route: [Spot], place: Spot) -> Bool {
  route.last() is some(last) and steps_apart(last, place) < 3
}

// The hare is never under a rule that every layer has right across the page, below its start.
pub proof fn stays_above_rule(game: Game, row: Int) {
  require game.course.home.y <= row
  require every x in 0..width {
    every layer: Layer { game.page.writing.has_ink(layer, Spot { x, y: row }) }
  }

  claim game.hare.place.y + size <= row

  rule_shuts_in(game.page, row, game.hare.place, game.course.home)
}

pub fn Game.new(take page: Parchment, course: Course) -> Game {
  require is_bare(page.writing, course.home)
  claim identical(result.page, page) and result.course == course
  claim result.hare == Hare(course.home) and result.last_footing == result.footing()
  claim result.route == [course.home] and result.gathered.is_empty() and not result.is_won
  claim result.bookmark is none and result.hops.is_empty()

  Game {
    mainland: Mainland(page.writing, course.home),
    course,
    page,
    hare: Hare(course.home),
    route: [course.home],
    last_footing: Footing { place: course.home, route_size: 1, gathered_size: 0 },
  }
}

// A color lies loose once its layer has shown, so scraping too deep can't lose it.
pub fn is_uncovered(page: Parchment, course: Course, layer: Layer) -> Bool {
  claim if result {
    page.surface[course.color_spot(layer).index()].depth >= layer.depth
  }

  spot = course.color_spot(layer)
  spot.is_on_page() and page.layer_at(spot).depth >= layer.depth
}

pub fn Game.has_every_color(self) -> Bool {
  claim result == (@gathered.has(:newest) and @gathered.has(:middle) and @gathered.has(:oldest))

  Layer.all.all(layer => @gathered.has(layer))
}

// Whether the run has anything that a player would mind losing.
pub fn Game.has_progress(self) -> Bool { @page.skids > 0 or not @gathered.is_empty() }

pub fn Game.is_at_initial(self) -> Bool {
  spec initial = @course.initial
  claim if initial.left < initial.right and initial.top < initial.bottom {
    result == any spot: Spot { initial.has(spot) and is_near(@hare.place, spot, 0) }
  }

  spec corner = Spot { x: max(initial.left, @hare.place.x), y: max(initial.top, @hare.place.y) }
  prove if initial.has(corner) and is_near(@hare.place, corner, 0) {
    any spot: Spot { initial.has(spot) and is_near(@hare.place, spot, 0) }
  }

  body_at(@hare.place).overlaps(@course.initial)
}

pub fn Game.tick(edit self, input: Input) {
  // Wear is measured from the start of a skid, and that starts afresh only when a new one begins.
  claim if @page.skids == old @page.skids {
    @page.before_skid == old @page.before_skid
  } else {
    @page.skids == old @page.skids + 1
      and @page.before_skid == old @page.surface
      and input.presses_skid
      and old @hare.stance != :skidding
  }

  // Only a skid changes the page, and nothing that's scraped away comes back.
  claim @page.surface == old @page.surface or @hare.stance == :skidding
  claim every i in 0..spot_count { @page.surface[i].depth >= (old @page.surface)[i].depth }
  claim identical(@page.writing, old @page.writing)

  // A skid begins whenever it's asked for and allowed. It scrapes round the place that the hare has
  // just moved to, and then the hare takes refuge.
  spec moved = old @hare.advanced(@page, input)
  spec begins_skid = input.presses_skid and old @hare.stance != :skidding and moved.can_skid()
  claim if not old @is_won {
    (@page.skids > old @page.skids) == begins_skid
      and (@hare.stance == :skidding) == (begins_skid or moved.stance == :skidding)
  }

  claim if @hare.stance == :skidding { begins_skid or old @hare.stance == :skidding }
  claim if not old @is_won and @hare.stance == :skidding {
    is_scraped_round(old @page, @page, moved.place)
      and is_refuge(@page, moved.place, @hare.place, @course.home)
  }

  // Outside a skid, where it may take refuge, the hare never crosses a wall.
  claim if @hare.stance != :skidding { walks_to(@page, old @hare.place, @hare.place) }
  claim if not old @is_won and @hare.stance != :skidding { @hare == moved }
  claim if not old @is_won {
    @last_footing
      == if @hare.stance is :standing | :skidding { @footing() } else { old @last_footing }
  }

  // Whatever a skid uncovers, it leaves the hare with a way out, or at home.
  claim if @page.surface != old @page.surface {
    has_room(@page, @hare.place) or @hare.place == @course.home
  }

  // A color is gathered just when the hare is within 6 spots of it, and its layer has shown there.
  claim if not old @is_won {
    every layer: Layer {
      @gathered.has(layer) == ((old @gathered).has(layer) or touches_color(self, layer))
    }
  }

  // The route and the colors are only added to, and the route gains only places where the hare is.
  claim @gathered.size >= (old @gathered).size
  claim @gathered[..(old @gathered).size] == old @gathered
  claim @route == old @route or @route == old @route + [@hare.place]
  claim identical(@course, old @course)
  claim @bookmark == old @bookmark and identical(@hops, old @hops)
  claim if not old @is_won { @is_won == (@has_every_color() and @is_at_initial()) }
  claim if old @is_won { identical(self, old self) }

  if @is_won { return }
  was_skidding = @hare.stance == :skidding
  @hare.advance(@page, input)
  if input.presses_skid and not was_skidding and @hare.can_skid() {
    @hare.begin_skid()
    @page.begin_skid()
  }

  if @hare.stance == :skidding { scrape_under(edit @hare, edit @page, @mainland) }
  extend_route(edit @route, @hare.place)
  @gather_colors()
  if @hare.stance is :standing | :skidding { @last_footing = @footing() }
  @is_won = @has_every_color() and @is_at_initial()
}

// The same tick, for claims to name.
pub fn Game.ticked(self, input: Input) -> Game {
  var game = copy self
  game.tick(input)
  game
}

// Whatever is hidden in two pages that show the same ink, a skid begins on both or neither, and
// until one does the hare moves alike.
pub proof fn ticks_alike(game: Game, other: Game, input: Input) {
  require show_same_ink(game.page, other.page), game.hare == other.hare
  require not game.is_won, not other.is_won

  spec (hare, twin) = (game.ticked(input).hare, other.ticked(input).hare)
  claim hare == twin or (hare.stance == :skidding and twin.stance == :skidding)

  moves_alike(game.hare, game.page, other.page, input)
}

// The ribbon isn't solid, and has no other part in play: a tick is the same without it.
pub proof fn ticks_without_bookmark(game: Game, input: Input) {
  spec unmarked = Game { ..game, bookmark: none }
  claim identical(unmarked.ticked(input), Game { ..game.ticked(input), bookmark: none })
}

// All that's under the hare or within 10 spots of it has lost this skid's one layer, and nothing
// has changed that's more than 21 spots from it.
spec fn is_scraped_round(before: Parchment, after: Parchment, place: Spot) -> Bool {
  every spot: Spot {
    if spot.is_on_page() {
      i = spot.index()
      (if is_near(place, spot, 10) { after.surface[i] == after.before_skid[i].beneath() })
        and (if not is_near(place, spot, 21) { after.surface[i] == before.surface[i] })
    }
  }
}

spec fn touches_color(game: Game, layer: Layer) -> Bool {
  spot = game.course.color_spots[layer.depth]
  spot.is_on_page()
    and game.page.surface[spot.index()].depth >= layer.depth
    and is_near(game.hare.place, spot, 6)
}

fn scrape_under(edit hare: Hare, edit page: Parchment, mainland: Mainland) {
  proved require identical(page.writing, mainland.writing) and is_bare(page.writing, mainland.home)

  page.scrape(swath.spots_around(body_at(hare.place).center()))
  hare.move_to(refuge(page, hare.place, mainland))
}

fn Game.gather_colors(edit self) {
  claim every layer: Layer {
    @gathered.has(layer) == ((old @gathered).has(layer) or old @can_gather(layer))
  }

  claim @gathered.size >= (old @gathered).size
  claim @gathered[..(old @gathered).size] == old @gathered
  claim identical(self, Game { ..old self, gathered: @gathered })

  @gathered += Layer.all.filter(layer => not @gathered.has(layer) and @can_gather(layer))
}

fn Game.can_gather(self, layer: Layer) -> Bool {
  is_uncovered(@page, @course, layer)
    and body_at(@hare.place).overlaps(Area.around(@course.color_spot(layer), color_reach))
}

fn extend_route(edit route: List<Spot>, place: Spot) {
  if not is_by_end(route, place) { route.push(place) }
}

fn is_by_end(route: [Spot], place: Spot) -> Bool {
  route.last() is some(last) and (place.x - last.x).abs() + (place.y - last.y).abs() < route_spacing
}

fn Game.footing(self) -> Footing {
  claim result.place == @hare.place
  claim result.route_size == @route.size and result.gathered_size == @gathered.size

  Footing { place: @hare.place, route_size: @route.size, gathered_size: @gathered.size }
}

// Returns whether it's laid, which takes a hare that stands or runs on ink.
pub fn Game.lay_bookmark(edit self) -> Bool {
  claim result
    == old (not @is_won
      and @hare.stance == :standing
      and not is_clear(@page, @hare.place.shifted(0, 1)))

  claim identical(self, Game { ..old self, bookmark: @bookmark })
  claim @bookmark == if result { some(@hare.place) } else { old @bookmark }

  // A hare that has just been put at rest may have nothing under it.
  if @is_won or @hare.stance != :standing or fits(@page, @hare.place.shifted(0, 1)) { return false }
  @bookmark = @hare.place
  true
}

pub fn Game.can_hop_back(self) -> Bool { @bookmark is not none and not @is_won }

// Returns whether the hare has hopped. A skid may have put ink where the bookmark lies.
pub fn Game.hop_back(edit self) -> Bool {
  claim result == old (@bookmark is not none and not @is_won)
  claim if not result { identical(self, old self) }
  claim if result and @bookmark is some(mark) {
    @hare == Hare(@hare.place)
      and is_refuge(@page, mark, @hare.place, @course.home)
      and (if is_safe(@page, mark, @course.home) { @hare.place == mark })
  }

  // However the page has worn since the bookmark was laid, the hare has a way out, or is at home.
  claim if result { has_room(@page, @hare.place) or @hare.place == @course.home }

  // Nothing is scraped, counted or lost. It's a footing, so a color from mid-leap stays gathered.
  claim identical(@page, old @page) and @gathered == old @gathered and @is_won == old @is_won
  claim @bookmark == old @bookmark and @course == old @course
  claim if result { @last_footing == @footing() }

  // The route breaks off, and goes on from where the hare arrives.
  claim if result {
    @route == old @route + [@hare.place] and every i: Int {
      @hops.has(i) == ((old @hops).has(i) or i == (old @route).size)
    }
  }

  if @is_won { return false }
  mark = @bookmark else return false
  place = refuge(@page, mark, @mainland)
  @hare = Hare(place)
  @route.push(place)
  @last_footing = @footing()
  @hops.add(@route.size - 1)
  true
}

// Takes back the leap, fall or climb that the hare is in, for a player who has taken back a skid.
pub fn Game.return_to_footing(edit self) {
  require not @is_won
  claim is_at_footing(old self, self)

  @route.truncate(@last_footing.route_size)
  @gathered.truncate(@last_footing.gathered_size)
  @hare = Hare(refuge(@page, @last_footing.place, @mainland))
  extend_route(edit @route, @hare.place)
}

// The page with its count of skids is the same, and so is the bookmark. The colors and the route
// are as they were at the last footing. The hare is at rest there, or else at the nearest place to
// it which isn't a trap, and only in that case may the route go on to it.
pub spec fn is_at_footing(before: Game, after: Game) -> Bool {
  identical(after.page, before.page) and rests_at_footing(before, after)
}

spec fn rests_at_footing(before: Game, after: Game) -> Bool {
  (footing, place) = (before.last_footing, after.hare.place)
  kept = before.route[..footing.route_size]
  after.gathered == before.gathered[..footing.gathered_size]
    and (after.route == kept or (place != footing.place and after.route == kept + [place]))
    and after.hops == before.hops
    and after.bookmark == before.bookmark
    and after.course == before.course
    and after.last_footing == footing
    and not after.is_won
    and after.hare == Hare(place)
    and is_refuge(after.page, footing.place, place, before.course.home)
}

// All that it takes to go on with a run from its last footing.
pub data Snapshot {
  surface: Surface,
  skids: Int,
  gathered: List<Layer>,
  route: List<Spot>,
  hops: Set<Int>,
  bookmark: Spot?,
  place: Spot,
}

pub fn Snapshot.has_progress(self) -> Bool { @skids > 0 or not @gathered.is_empty() }

pub fn Game.snapshot(self) -> Snapshot {
  Snapshot {
    surface: @page.surface,
    skids: @page.skids,
    gathered: @gathered[..@last_footing.gathered_size],
    route: @route[..@last_footing.route_size],
    hops: @hops,
    bookmark: @bookmark,
    place: @last_footing.place,
  }
}

// The snapshot's run, on this one's leaf. It's none if the snapshot breaks a rule of the game.
pub fn Game.resumed(self, snapshot: Snapshot) -> Game? {
  // Whatever the snapshot holds, the hare has room to move, or else is at its start.
  claim if result is some(game) {
    has_room(game.page, game.hare.place) or game.hare.place == @course.home
  }

  Snapshot { place, gathered, hops, bookmark, .. } = snapshot
  page = @page.worn_to(snapshot.surface, snapshot.skids)
  var route = copy snapshot.route
  if not place.is_on_page() or not route.all(spot => spot.is_on_page()) { return none }
  if route.first() != @course.home or not is_by_end(route, place) { return none }
  if not gathered.all(layer => is_uncovered(page, @course, layer)) { return none }
  if not hops.all(hop => 0 < hop < route.size) { return none }
  if bookmark is some(mark) and not mark.is_on_page() { return none }

  last_footing = Footing { place, route_size: route.size, gathered_size: gathered.size }
  hare = Hare(refuge(page, place, @mainland))
  extend_route(edit route, hare.place)
  Game {
    course: @course,
    page,
    hare,
    gathered,
    route,
    hops,
    bookmark,
    last_footing,
    mainland: @mainland,
  }
}

// Every run comes back from its snapshot, on any other run of its leaf, as it was at its last
// footing. That's just as an Undo would leave it.
pub proof fn comes_back(game: Game, fresh: Game) {
  require identical(game.page.writing, fresh.page.writing), game.course == fresh.course
  claim fresh.resumed(game.snapshot()) is some(back)
    and identical(back.page.writing, game.page.writing)
    and back.page.surface == game.page.surface
    and back.page.skids == game.page.skids
    and rests_at_footing(game, back)
}
