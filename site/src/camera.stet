// Which part of the page the canvas shows. That's all of it, unless the hare would be too small.
import ./grid { height, width }
import ./pen { Point, at }

// These are in screen pixels for each spot.
const smallest_scale = 1.1
const close_scale = 1.6

// The point of the page that's in the middle of the canvas, and how large a spot is drawn.
pub data Camera { center: Point, scale: F64 }

pub fn Camera.whole_page(across: F64, down: F64) -> Camera {
  Camera {
    center: at(F64(width) / 2.0, F64(height) / 2.0),
    scale: min(across / F64(width), down / F64(height)),
  }
}

pub fn Camera.following(hare: Point, across: F64, down: F64) -> Camera {
  whole = Camera.whole_page(across, down)
  if whole.scale >= smallest_scale { return whole }
  x = keep_inside(hare.x, across / close_scale, F64(width))
  y = keep_inside(hare.y, down / close_scale, F64(height))
  Camera { center: at(x, y), scale: close_scale }
}

// The view stops at the page's edges, or is centered if it's the larger of the two.
fn keep_inside(center: F64, view: F64, page: F64) -> F64 {
  if view >= page { page / 2.0 } else { center.clamp(view / 2.0, page - view / 2.0) }
}

pub fn Camera.toward(self, other: Camera, share: F64) -> Camera {
  Camera {
    center: @center.toward(other.center, share),
    scale: @scale + (other.scale - @scale) * share,
  }
}

expect Camera.following(at(9.0, 9.0), 1080.0, 720.0)
  == Camera { center: at(270.0, 180.0), scale: 2.0 }

expect Camera.following(at(9.0, 200.0), 320.0, 320.0)
  == Camera { center: at(100.0, 200.0), scale: 1.6 }

expect Camera.following(at(530.0, 9.0), 320.0, 800.0)
  == Camera { center: at(440.0, 180.0), scale: 1.6 }
