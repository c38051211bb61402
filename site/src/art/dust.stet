// Flakes of scraped skin and ink, and the sparks of a color that's gathered. None of it is solid.
import browser
import random { Rng }
import ../pen { Point, at }
import ./easel { Brush }

const gravity = 210.0
const drag = 2.6

// Its velocity is in spots a second.
data Flake { position: Point, velocity: Point, size: F64, paint: Text, seconds_left: F64 }

pub type Dust { flakes: List<Flake> = [], rng: Rng = random.new(0) }

pub fn Dust.new() -> Dust { Dust {} }

// Throws flakes toward an angle, give or take `spread` degrees.
pub data Spray { count: Int, speed: F64, degrees: F64 = -90.0, spread: F64 = 180.0 }

pub fn Dust.throw(edit self, from: Point, spray: Spray, paints: [Str]) {
  for i in 0..spray.count {
    degrees = spray.degrees + spray.spread * (2.0 * @rng.float() - 1.0)
    @flakes.push(Flake {
      position: from.orbit(4.0 * @rng.float(), degrees),
      velocity: at(0.0, 0.0).orbit(spray.speed * (0.3 + @rng.float()), degrees),
      size: 0.8 + 1.5 * @rng.float(),
      paint: paints[i % paints.size],
      seconds_left: 0.4 + 0.5 * @rng.float(),
    })
  }
}

pub fn Dust.settle(edit self, seconds: F64) {
  slowing = (-drag * seconds).exp()
  for edit flake in @flakes {
    flake.velocity = at(flake.velocity.x * slowing, flake.velocity.y * slowing + gravity * seconds)
    flake.position.x += flake.velocity.x * seconds
    flake.position.y += flake.velocity.y * seconds
    flake.seconds_left -= seconds
  }

  @flakes.retain(flake => flake.seconds_left > 0.0)
}

pub fn Dust.draw(self, brush: Brush) {
  for flake in @flakes {
    // A flake seems to tumble, as it's drawn thick and thin by turns.
    thickness = flake.size * (0.3 + 0.7 * (14.0 * flake.seconds_left).sin().abs())
    brush.global_alpha = min(4.0 * flake.seconds_left, 1.0)
    brush.fill_style = flake.paint
    brush.fill_rect(flake.position.x, flake.position.y, flake.size, thickness)
  }

  brush.global_alpha = 1
}
