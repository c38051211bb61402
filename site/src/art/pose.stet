// How the hare is holding itself. A pose eases toward what the hare is doing, which also smooths
// the jolts of running over letters.
import ../body
import ../hare { Hare, fine }
import ../pen { Point, at }

// The paws are measured from the middle of the hare's feet, as it faces right. Angles are in
// degrees.
pub data Limbs { tilt: F64, ears: F64, fore_paw: Point, hind_paw: Point, lift: F64 = 0.0 }

pub data Pose { feet: Point, facing: F64, limbs: Limbs, gait: F64 = 0.0 }

const sitting = Limbs { tilt: -36.0, ears: -78.0, fore_paw: at(1.8, 1.8), hind_paw: at(-1.6, -0.8) }
const sliding = Limbs { tilt: -30.0, ears: -30.0, fore_paw: at(7.6, 3.0), hind_paw: at(2.0, 1.4) }

pub fn Pose.new(hare: Hare) -> Pose {
  Pose { feet: feet_of(hare), facing: F64(hare.facing.sign), limbs: sitting }
}

fn feet_of(hare: Hare) -> Point {
  x = F64(hare.place.x) + F64(body.size) / 2.0
  at(
    if hare.speed_x == 0 { x } else { x + F64(hare.spare_x) / F64(fine) },
    F64(hare.place.y + body.size),
  )
}

// A hare that has arrived sits down, whatever it was doing.
pub fn Pose.follow(edit self, hare: Hare, has_arrived: Bool, seconds: F64) {
  feet = feet_of(hare)
  @feet = at(ease(@feet.x, feet.x, 50.0, seconds), ease(@feet.y, feet.y, 28.0, seconds))
  @facing = F64(hare.facing.sign)
  @gait += 22.0 * seconds

  target = if has_arrived { sitting } else { limbs_for(hare, @gait) }
  share = ease(0.0, 1.0, 26.0, seconds)
  @limbs = Limbs {
    tilt: @limbs.tilt + (target.tilt - @limbs.tilt) * share,
    ears: @limbs.ears + (target.ears - @limbs.ears) * share / 2.0,
    fore_paw: @limbs.fore_paw.toward(target.fore_paw, share),
    hind_paw: @limbs.hind_paw.toward(target.hind_paw, share),
    lift: @limbs.lift + (target.lift - @limbs.lift) * share,
  }
}

// Keeps the limbs as they are, at the very place where the hare has stopped.
pub fn Pose.hold(edit self, hare: Hare) { @feet = feet_of(hare) }

pub fn ease(value: F64, target: F64, rate: F64, seconds: F64) -> F64 {
  target + (value - target) * (-rate * seconds).exp()
}

fn limbs_for(hare: Hare, gait: F64) -> Limbs {
  match hare.stance {
    :standing if hare.speed_x == 0 => Limbs { ..sitting, ears: sitting.ears + twitch(gait) }
    :standing => galloping(gait)
    :climbing => Limbs { ..galloping(gait), tilt: -78.0, lift: 0.0 }
    :skidding => sliding
    :airborne => Limbs {
      tilt: F64(hare.speed_y) / 11.0,
      ears: -140.0 + F64(hare.speed_y) / 14.0,
      fore_paw: at(9.0, -2.6),
      hind_paw: at(-10.4, -1.6),
    }
  }
}

// The legs reach out at the top of each bound, and gather under the body at the bottom.
fn galloping(gait: F64) -> Limbs {
  reach = gait.sin()
  Limbs {
    tilt: -13.0 * gait.cos(),
    ears: -152.0 + 14.0 * gait.cos(),
    fore_paw: at(4.4 + 5.6 * reach, -0.8 - 1.8 * reach),
    hind_paw: at(-4.6 - 6.4 * reach, -0.8 - 1.4 * reach),
    lift: 1.2 + 1.6 * reach,
  }
}

fn twitch(gait: F64) -> F64 {
  if (gait / 9.0).sin() > 0.97 { -34.0 } else { 0.0 }
}
