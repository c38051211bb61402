// A page that has been written on three times: which layer each spot shows, what's solid there,
// and how a skid wears it down.
import ./grid { Area, Spot, height, spot_count, width }

// The layers, from the surface down.
pub table Layer | depth: Int {
  newest        | 0
  middle        | 1
  oldest        | 2
}

// What a spot shows once this layer has been scraped off it.
pub fn Layer.beneath(self) -> Layer {
  claim result.depth == min(@depth + 1, Layer.oldest.depth)

  if self == :newest { :middle } else { :oldest }
}

// Whether one layer has ink, for each spot.
pub type Mask = List<Bool> where it.size == spot_count

// One layer for each spot, which is why no spot can show two, or none.
pub type Surface = List<Layer> where it.size == spot_count

pub data Writing { newest: Mask, middle: Mask, oldest: Mask }

pub fn Writing.has_ink(self, layer: Layer, spot: Spot) -> Bool {
  if not spot.is_on_page() { return false }
  match layer {
    :newest => @newest[spot.index()]
    :middle => @middle[spot.index()]
    :oldest => @oldest[spot.index()]
  }
}

pub type Parchment {
  pub readonly writing: Frozen<Writing>,
  pub readonly surface: Surface,
  // The surface as it was when the latest skid began.
  pub readonly before_skid: Surface,
  pub readonly skids: Int,
}
  // However often a skid crosses a spot, it takes at most one layer from it.
  claim every i in 0..spot_count { 0 <= @surface[i].depth - @before_skid[i].depth <= 1 }

pub fn Parchment.new(take writing: Writing, surface: Surface) -> Parchment {
  Parchment { writing: Frozen.of(writing), surface, before_skid: surface, skids: 0 }
}

// The same writing, as it was after so many skids.
pub fn Parchment.worn_to(self, surface: Surface, skids: Int) -> Parchment {
  Parchment { writing: @writing, surface, before_skid: surface, skids }
}

pub fn Parchment.layer_at(self, spot: Spot) -> Layer {
  require spot.is_on_page()

  @surface[spot.index()]
}

// Whether a spot has ink in the one layer that it shows.
pub spec fn Parchment.shows_ink(self, x: Int, y: Int) -> Bool {
  i = y * width + x
  0 <= x < width and 0 <= y < height and match @surface[i] {
    :newest => @writing.newest[i]
    :middle => @writing.middle[i]
    :oldest => @writing.oldest[i]
  }
}

pub fn Parchment.is_solid(self, spot: Spot) -> Bool {
  claim result == @shows_ink(spot.x, spot.y)

  spot.is_on_page() and @writing.has_ink(@layer_at(spot), spot)
}

// Whether a spot has ink that can't be scraped away: in the layer that shows, and all beneath it.
pub spec fn Parchment.has_lasting_ink(self, x: Int, y: Int) -> Bool {
  i = y * width + x
  0 <= x < width
    and 0 <= y < height
    and (@writing.newest[i] or @surface[i].depth > Layer.newest.depth)
    and (@writing.middle[i] or @surface[i].depth > Layer.middle.depth)
    and @writing.oldest[i]
}

pub fn Parchment.keeps_ink(self, spot: Spot) -> Bool {
  claim result == @has_lasting_ink(spot.x, spot.y)

  @writing.has_ink(:oldest, spot) and match @layer_at(spot) {
    :newest => @writing.has_ink(:newest, spot) and @writing.has_ink(:middle, spot)
    :middle => @writing.has_ink(:middle, spot)
    :oldest => true
  }
}

pub fn Parchment.has_solid_in(self, area: Area) -> Bool {
  claim result == any y in area.top..area.bottom {
    any x in area.left..area.right { @shows_ink(x, y) }
  }

  for y in area.top..area.bottom {
    for x in area.left..area.right {
      if @is_solid(Spot { x, y }) { return true }
    }
  }

  false
}

pub fn Parchment.begin_skid(edit self) {
  claim @skids == old @skids + 1 and @before_skid == old @surface
  claim @surface == old @surface and identical(@writing, old @writing)

  @before_skid = @surface
  @skids += 1
}

// Scrapes these spots as part of the latest skid.
pub fn Parchment.scrape(edit self, spots: [Spot]) {
  require spots.all(spot => spot.is_on_page())
  claim every spot in spots {
    @surface[spot.index()] == @before_skid[spot.index()].beneath()
  }

  claim every i in 0..spot_count {
    @surface[i] == (old @surface)[i] or any spot in spots { spot.index() == i }
  }

  claim every i in 0..spot_count { @surface[i].depth >= (old @surface)[i].depth }
  claim identical(self, Parchment { ..old self, surface: @surface })
  claim every spot: Spot {
    if old @has_lasting_ink(spot.x, spot.y) {
      @shows_ink(spot.x, spot.y) and @has_lasting_ink(spot.x, spot.y)
    }
  }

  for spot in spots {
    @surface[spot.index()] = @before_skid[spot.index()].beneath()
  }
}

// Lasting ink is just the ink that's still there after each of two skids. So any other ink can be
// scraped away, and `scrape` claims that this never can.
pub fn lasting_ink_outlasts_skids(page: Parchment, spot: Spot) -> ProofOnly<Bool> {
  require spot.is_on_page()
  claim result

  var once = copy page
  once.begin_skid()
  once.scrape([spot])
  var twice = copy once
  twice.begin_skid()
  twice.scrape([spot])

  (x, y) = (spot.x, spot.y)
  proof_only(
    page.has_lasting_ink(x, y)
      == (page.shows_ink(x, y) and once.shows_ink(x, y) and twice.shows_ink(x, y))
  )
}
