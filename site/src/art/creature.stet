// Draws the hare, as a pen outline with a wash inside it.
import browser
import math { tau }
import ../pen { Point, at }
import ./easel { Brush, fill_disc, trace_path }
import ./pose { Limbs, Pose }

const outline = "#24150b"
const white = "#fffaf0"

pub table Coat | fur: Str  | far_fur: Str {
  tawny        | "#c9823f" | "#94582a"
  verdigris    | "#35c9b0" | "#1b8a7a"
}

// The hare tilts about the middle of its body, which is this far above its feet.
const pivot = 5.0

type Part =
  | oval(center: Point, long: F64, short: F64, degrees: F64)
  | limb(joints: List<Point>, width: F64)

pub fn draw_hare(brush: Brush, pose: Pose, coat: Coat) {
  brush.save()
  brush.translate(pose.feet.x, pose.feet.y - pivot - pose.limbs.lift)
  brush.scale(pose.facing, 1)
  brush.rotate(pose.limbs.tilt.to_radians())
  brush.translate(0, pivot)

  limbs = pose.limbs
  far_legs = legs(limbs.fore_paw.orbit(1.6, 180.0), limbs.hind_paw.orbit(1.6, 0.0))
  draw_parts(brush, far_legs + [ear(limbs.ears + 24.0)], coat.far_fur)
  draw_parts(brush, [:oval(at(-6.9, -6.4), 1.7, 1.5, 0.0)], white)
  draw_parts(brush, near_side(limbs), coat.fur)
  draw_markings(brush, limbs)
  brush.restore()
}

// The head stays nearly level, however the body tilts.
fn head_angle(limbs: Limbs) -> F64 { 16.0 - 0.7 * limbs.tilt }

const head = at(5.8, -8.4)

fn near_side(limbs: Limbs) -> List<Part> {
  legs(limbs.fore_paw, limbs.hind_paw) + [
    :oval(at(0.2, -5.4), 5.4, 2.7, -4.0),
    :oval(at(-3.0, -5.0), 3.5, 3.3, 0.0),
    :limb([at(3.4, -5.8), head], 3.2),
    :oval(head.orbit(0.9, head_angle(limbs)), 3.1, 2.0, head_angle(limbs)),
    ear(limbs.ears),
  ]
}

fn legs(fore_paw: Point, hind_paw: Point) -> List<Part> {
  (shoulder, hip) = (at(3.2, -4.6), at(-3.4, -3.8))
  heel = hip.toward(hind_paw, 0.45).orbit(1.9, 160.0)
  [
    :limb([shoulder, shoulder.toward(fore_paw, 0.5).orbit(0.5, 180.0), fore_paw], 1.1),
    :limb([hip, heel, hind_paw], 1.4),
  ]
}

fn along_ear(distance: F64, degrees: F64) -> Point {
  head.orbit(1.2, -120.0).orbit(distance, degrees)
}

fn ear(degrees: F64) -> Part { :oval(along_ear(3.9, degrees), 4.1, 1.05, degrees) }

// All the outlines go down first, so that the parts merge into one shape.
fn draw_parts(brush: Brush, parts: [Part], paint: Str) {
  for part in parts { draw_part(brush, part, outline, swell: 0.6) }
  for part in parts { draw_part(brush, part, paint) }
}

fn draw_part(brush: Brush, part: Part, paint: Str, swell: F64 = 0.0) {
  match part {
    :oval(center, long, short, degrees) => {
      brush.fill_style = paint
      brush.begin_path()
      brush.ellipse(center.x, center.y, long + swell, short + swell, degrees.to_radians(), 0, tau)
      brush.fill()
    }
    :limb(joints, width) => {
      brush.stroke_style = paint
      brush.line_width = width + 2.0 * swell
      trace_path(brush, joints)
      brush.stroke()
    }
  }
}

fn draw_markings(brush: Brush, limbs: Limbs) {
  draw_part(brush, :oval(at(1.6, -3.8), 2.6, 0.9, -14.0), white)
  draw_part(brush, :oval(along_ear(4.0, limbs.ears), 2.5, 0.42, limbs.ears), "#f6d3b8")
  draw_part(brush, :oval(along_ear(7.4, limbs.ears), 0.9, 0.7, limbs.ears), outline)

  brush.stroke_style = outline
  brush.line_width = 0.4
  brush.begin_path()
  brush.arc(-3.2, -4.4, 2.5, -1.5, 0.7)
  brush.stroke()

  eye = head.orbit(1.3, head_angle(limbs) - 22.0)
  nose = head.orbit(3.9, head_angle(limbs))
  fill_disc(brush, eye.x, eye.y, 0.9, white)
  fill_disc(brush, eye.x + 0.15, eye.y, 0.58, outline)
  fill_disc(brush, nose.x, nose.y, 0.5, outline)
}
