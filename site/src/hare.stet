// How the hare runs, jumps, climbs and skids. Time goes in ticks, and speeds are in hundredths of a
// spot a tick, so the same keys always give the same route.
import ./body { body_at, fits, is_clear, size }
import ./enclosure { are_in_line, leads_to, short_move_leads, short_move_walks, walks_to }
import ./grid { Area, Spot }
import ./parchment { Parchment }

part hidden_ink

pub const ticks_a_second = 60
pub const fine = 100

pub const top_speed = 200
const acceleration = 14
const braking = 24
const gravity = 18
const jump_speed = 360
const fastest_fall = 450
const climb_speed = 90

const slowest_skid = 120
const skid_friction = 5
const shortest_skid_ticks = 14

// The hare takes a bump or a dip of this many spots in its stride, such as the tip of a letter.
const stride = 5

// A rising hare slips round a corner that it clips by a stride or less.
const steps_round_corner: List<(Int, Int)> =
  List.filled_by(2 * stride + 1, i => (i - stride, -1)).sorted_by(step => step.0.abs())

// A jump still counts this many ticks after leaving a ledge, or before landing on one.
const leeway = 7

pub table Side | sign: Int {
  left         | -1
  right        | 1
}

// What the player asks for in one tick.
pub data Input {
  steer: Side? = none,
  presses_jump: Bool = false,
  holds_jump: Bool = false,
  presses_skid: Bool = false,
}

pub type Stance = standing | airborne | climbing | skidding

pub type Hare {
  pub readonly place: Spot,
  pub readonly stance: Stance = :standing,
  pub readonly facing: Side = :right,
  pub readonly speed_x: Int = 0,
  pub readonly speed_y: Int = 0,
  // The part of a spot that the hare has moved beyond its place.
  pub readonly spare_x: Int = 0,
  pub readonly spare_y: Int = 0,
  ticks_able_to_jump: Int = 0,
  ticks_wanting_to_jump: Int = 0,
  // This outlasts the speed, since a finger takes a moment to go from one key to another.
  momentum: Int = 0,
  skid_ticks: Int = 0,
  has_skidded_in_air: Bool = false,
}

pub fn Hare.new(place: Spot) -> Hare { Hare { place } }

// On the ground a skid needs a run-up. The hare lives on the page, so it can also dig its claws in
// during a leap, but only once.
pub fn Hare.can_skid(self) -> Bool {
  match @stance {
    :standing => @momentum.abs() >= slowest_skid
    :airborne => not @has_skidded_in_air
    :climbing => true
    :skidding => false
  }
}

pub fn Hare.begin_skid(edit self) {
  if @stance == :standing { @speed_x = @momentum }
  @momentum = 0
  @has_skidded_in_air = @stance == :airborne
  @stance = :skidding
  @skid_ticks = 0
}

pub fn Hare.move_to(edit self, place: Spot) { @place = place }

// A move keeps the hare clear of ink, and never takes it into a cage that it wasn't in. Nor does it
// cross a wall of ink that shows, however thin.
pub spec fn is_fair_move(page: Parchment, from: Spot, to: Spot) -> Bool {
  if is_clear(page, from) {
    is_clear(page, to) and leads_to(page, to, from) and walks_to(page, from, to)
  }
}

pub fn Hare.advance(edit self, page: Parchment, input: Input) {
  claim is_fair_move(page, old @place, @place)

  @ticks_wanting_to_jump = if input.presses_jump {
    leeway
  } else {
    max(@ticks_wanting_to_jump - 1, 0)
  }

  if @ticks_wanting_to_jump > 0 and @ticks_able_to_jump > 0 {
    @jump()
  } else {
    @feel_gravity(input.holds_jump)
  }

  if @stance == :skidding { @slide(page) } else { @run(page, input.steer) }
}

// The same move, for claims to name.
pub fn Hare.advanced(self, page: Parchment, input: Input) -> Hare {
  var hare = copy self
  hare.advance(page, input)
  hare
}

fn Hare.jump(edit self) {
  @stance = :airborne
  @speed_y = -jump_speed
  @ticks_wanting_to_jump = 0
  @ticks_able_to_jump = 0
}

fn Hare.feel_gravity(edit self, holds_jump: Bool) {
  @speed_y = match @stance {
    :standing => 0
    // Claws stop a fall, even though they've scraped the ground away.
    :skidding => approach(@speed_y, 0, if @speed_y < 0 { gravity } else { 2 * gravity })
    // Letting go of the key cuts a jump short.
    _ if @speed_y < -climb_speed and not holds_jump => @speed_y + 2 * gravity
    else => approach(@speed_y, fastest_fall, gravity)
  }
}

fn Hare.slide(edit self, page: Parchment) {
  claim is_fair_move(page, old @place, @place)

  @skid_ticks += 1
  @speed_x = approach(@speed_x, 0, skid_friction)
  @move_across(page)
  @move_up_or_down(page)
  if @speed_x == 0 and @speed_y == 0 and @skid_ticks >= shortest_skid_ticks { @stance = :airborne }
}

fn Hare.run(edit self, page: Parchment, steer: Side?) {
  claim is_fair_move(page, old @place, @place)

  @steer(steer)
  @move_across(page)
  @momentum = if steer is none { approach(@momentum, 0, skid_friction) } else { @speed_x }
  if steer is some(side) and @can_climb(page, side) {
    @stance = :climbing
    @speed_y = -climb_speed
  } else if @stance == :climbing {
    @stance = :airborne
  }

  @move_up_or_down(page)
  @find_footing(page)
}

fn Hare.steer(edit self, steer: Side?) {
  if steer is some(side) {
    @facing = side
    is_turning = @speed_x * side.sign < 0
    @speed_x =
      approach(@speed_x, side.sign * top_speed, if is_turning { braking } else { acceleration })
  } else {
    @speed_x = approach(@speed_x, 0, braking)
  }
}

// The hare gets to a diagonal by going up and across, or across and up. If it could squeeze
// straight there, it might get into a pocket that it couldn't leave.
fn Hare.can_reach(self, page: Parchment, dx: Int, dy: Int) -> Bool {
  fits(page, @place.shifted(dx, dy))
    and (fits(page, @place.shifted(0, dy)) or fits(page, @place.shifted(dx, 0)))
}

// Moves by the first of these offsets that the hare can reach, and returns false if there's none.
fn Hare.shift(edit self, page: Parchment, offsets: [(Int, Int)]) -> Bool {
  proved require offsets.all(((x, y)) => x.abs() <= size and y.abs() <= size)
  claim if result { is_clear(page, @place) } else { @place == old @place }
  claim is_fair_move(page, old @place, @place)
  claim identical(self, Hare { ..old self, place: @place })

  (dx, dy) = offsets.first_where(((x, y)) => @can_reach(page, x, y)) else return false
  proof if is_clear(page, @place) {
    corner = if fits(page, @place.shifted(0, dy)) {
      @place.shifted(0, dy)
    } else {
      @place.shifted(dx, 0)
    }

    short_move_leads(page, @place.shifted(dx, dy), corner)
    short_move_leads(page, corner, @place)
    short_move_walks(page, @place, corner)
    short_move_walks(page, corner, @place.shifted(dx, dy))
  }

  @place = @place.shifted(dx, dy)
  true
}

fn Hare.move_across(edit self, page: Parchment) {
  claim is_fair_move(page, old @place, @place)

  distance = @spare_x + @speed_x
  @spare_x = distance % fine
  dx = if distance < 0 { -1 } else { 1 }

  // The first step may climb a whole stride, but the rest of the tick only gets what's left of it.
  highest = @place.y - stride
  for _ in 0..distance.abs() / fine {
    steps_up = List.filled_by(@place.y - highest + 1, rise => (dx, -rise))
    if not @shift(page, steps_up) {
      if @place.y == highest + stride { @speed_x = 0 }
      return
    }
  }
}

fn Hare.move_up_or_down(edit self, page: Parchment) {
  claim is_fair_move(page, old @place, @place)

  distance = @spare_y + @speed_y
  @spare_y = distance % fine

  offsets: List<(Int, Int)> = if distance > 0 { [(0, 1)] } else { steps_round_corner }
  for _ in 0..distance.abs() / fine {
    if not @shift(page, offsets) {
      @speed_y = 0
      return
    }
  }
}

// The hare scrambles up ink that it can't step onto, unless a jump is lifting it faster.
fn Hare.can_climb(self, page: Parchment, side: Side) -> Bool {
  if @speed_y < -climb_speed { return false }

  // Once it has a grip, it keeps it across the dents in a column.
  reach = if @stance == :climbing { stride } else { 1 }
  body = body_at(@place)
  beside = match side {
    :left => Area { ..body, left: body.left - reach, right: body.left }
    :right => Area { ..body, left: body.right, right: body.right + reach }
  }

  page.has_solid_in(beside)
    and every rise in 0..=stride { not @can_reach(page, side.sign * reach, -rise) }
}

fn Hare.find_footing(edit self, page: Parchment) {
  claim is_fair_move(page, old @place, @place)

  if @stance == :standing { @follow_ground_down(page) }
  if @stance != :climbing {
    is_standing = @speed_y >= 0 and not fits(page, @place.shifted(0, 1))
    @stance = if is_standing { :standing } else { :airborne }
  }

  if @stance == :standing {
    @speed_y = 0
    @spare_y = 0
  }

  if @stance == :airborne {
    @ticks_able_to_jump = max(@ticks_able_to_jump - 1, 0)
  } else {
    @ticks_able_to_jump = leeway
    @has_skidded_in_air = false
  }
}

fn Hare.follow_ground_down(edit self, page: Parchment) {
  for drop in 0..=stride {
    if not fits(page, @place.shifted(0, drop + 1)) {
      _ = @shift(page, [(0, drop)])
      return
    }
  }
}

fn approach(value: Int, target: Int, step: Int) -> Int {
  if value < target { min(value + step, target) } else { max(value - step, target) }
}
