// The page is a grid of spots, and every length in the game is counted in them.

pub const width = 540
pub const height = 360
pub const spot_count = width * height

pub data Spot { x: Int, y: Int }

pub fn Spot.is_on_page(self) -> Bool { 0 <= @x < width and 0 <= @y < height }

// Where the spot comes in a list that holds the page row by row.
pub fn Spot.index(self) -> Int { @y * width + @x }

pub fn Spot.shifted(self, dx: Int, dy: Int) -> Spot { Spot { x: @x + dx, y: @y + dy } }

// The spots that are this far up, right, left and down.
pub fn Spot.neighbors(self, distance: Int) -> [Spot; 4] {
  [@shifted(0, -distance), @shifted(distance, 0), @shifted(-distance, 0), @shifted(0, distance)]
}

// A rectangle of spots, which stops just short of `right` and `bottom`.
pub data Area { left: Int, top: Int, right: Int, bottom: Int }

pub const whole_page = Area { left: 0, top: 0, right: width, bottom: height }

pub fn Area.around(center: Spot, reach: Int) -> Area {
  Area {
    left: center.x - reach,
    top: center.y - reach,
    right: center.x + reach + 1,
    bottom: center.y + reach + 1,
  }
}

pub fn Area.center(self) -> Spot { Spot { x: (@left + @right) / 2, y: (@top + @bottom) / 2 } }

pub fn Area.has(self, spot: Spot) -> Bool { @left <= spot.x < @right and @top <= spot.y < @bottom }

pub fn Area.is_on_page(self) -> Bool {
  @left >= 0 and @top >= 0 and @right <= width and @bottom <= height
}

// The part of the area that's on the page.
pub fn Area.clipped(self) -> Area {
  Area {
    left: max(@left, 0),
    top: max(@top, 0),
    right: min(@right, width),
    bottom: min(@bottom, height),
  }
}

pub fn Area.overlaps(self, other: Area) -> Bool {
  @left < other.right and other.left < @right and @top < other.bottom and other.top < @bottom
}

expect Area.around(Spot { x: 1, y: 359 }, 2).clipped()
  == Area { left: 0, top: 357, right: 4, bottom: 360 }

expect Area.around(Spot { x: 5, y: 5 }, 1).overlaps(Area.around(Spot { x: 7, y: 7 }, 1))
expect not Area.around(Spot { x: 5, y: 5 }, 1).overlaps(Area.around(Spot { x: 8, y: 7 }, 1))
