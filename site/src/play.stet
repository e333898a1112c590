// The toy that's on the page, and the clock that drives it.
import ./aiming { Target }
import ./board { Depth, Side, travel }
import ./camera { Camera }
import ./choice { mould_of }
import ./fitting { fitted_pose }
import ./forces { max_tilt, pull_at }
import ./frame { kept_in_frame, outer_corner }
import ./hand { Shape }
import ./holes { Hole }
import ./point { Point, point }
import ./routines
import ./picture { Scene }
import ./putting_back { is_on_course }
import ./speaker
import ./toy { Toy }

const tick_ms = 1000.0 / 60.0

pub type Holder = pointer(id: Int) | keyboard

// The keys aim at a place on the board. A pointer is over a spot of the picture, and the board may
// swing under it. When an object is let go, the aim rests on its print, which isn't marked.
pub type Aim = place(Point) | spot(Point) | print

// A Toy's claims don't see it being replaced, so what the controls call has claims of its own. Taps
// are left to the tests, since the prover can't follow a var past their sound.
pub var toy = opening_toy()
pub var holder: Holder? = none

// The hand only holds an object for the player, and keeps to the Size and Turn that are shown.
tested claim @holder is not none or @toy.hand?.phase != :holding

tested claim @toy.hand?.phase != :holding
  or @toy.hand?.goal() == (F64(choice.size) / 100.0, F64(choice.turn))

pub var aim: Aim? = none
var kept_place = point(0.0, 0.0)

// Where the next press would go.
live cursor: Point? = match @aim {
  some(:place(place)) => place
  some(:spot(spot)) if is_over_pins(spot) => place_at(spot)
  else => none
}

// Where the player last aimed, which is kept when the cursor goes.
pub live last_place = @cursor else @kept_place

// Where T would tap, unless that's the top of the frame.
live tap_place: Point? = if @holder is not none or @aim == :print { @kept_place } else { @cursor }

tested claim @toy.hand?.phase != :holding or @tap_place == @toy.hand?.stroke.aim

pub live scene = Scene { pins: @toy.board.pins, tilt: @toy.tilt, taps: @toy.taps, marks: marks() }
pub live standing_count = @toy.board.standing_count()
pub live loose_count = @toy.board.loose_count(pull_at(@toy.wanted_tilt))

// An object that's pressed from behind needs no marks, since its relief shows where it is.
fn marks() -> List<Depth>? {
  if @toy.hand is some(held) {
    if held.stroke.side == :back { return none }
    return marks_of(held.stroke.shape, @toy.board.pressed.reach)
  }

  stroke = try choice.stroke_at(try @cursor)
  marks_of(stroke.shape, stroke.shape.reach(stroke.pose, travel))
}

// A shallow cast is marked as brightly as anything else, or it couldn't be aimed.
fn marks_of(shape: Shape, reach: [Depth]) -> List<Depth> {
  rise = shape.rise()
  reach.map(steps => Depth(steps * travel / rise))
}

fn new_seed() -> u32 { u32(Random.below(1_000_000)) }

// The page opens on a horse that walks over the board.
fn opening_toy() -> Toy {
  var opening = Toy(new_seed())
  opening.perform(routines.trot(mould_of(:hoof), 69.0, :back))
  if Window.matches_media("(prefers-reduced-motion: reduce)") {
    while not opening.is_at_rest() { opening.tick() }
  }

  opening
}

pub fn roll_from(side: Side) {
  claim @toy.is_only_pushed_since(old @toy) and @toy.presses_from(side)

  @toy.perform(routines.roll(mould_of(:rolling_pin), side))
}

// The horse goes left or right, and a little up or down.
pub fn trot() {
  claim @toy.is_only_pushed_since(old @toy) and @toy.presses_from(choice.side)

  heading = F64(60 + Random.below(61) + 180 * Random.below(2))
  @toy.perform(routines.trot(mould_of(:hoof), heading, choice.side))
}

pub fn put_back() {
  claim @toy.is_only_pushed_since(old @toy) and @toy.wanted_tilt == old @toy.wanted_tilt
  claim if choice.cast is some(cast) {
    every hole: Hole { is_on_course(@toy, hole, cast.depths[hole]) }
  } else {
    identical(@toy, old @toy)
  }

  @toy.perform(routines.put_back(choice.cast else return))
}

pub fn place_at(spot: Point) -> Point { aiming.aim_at(Camera(@toy.tilt), spot, choice.side) }

pub fn target_at(spot: Point) -> Target? {
  aiming.target_at(Camera(@toy.tilt), spot, @toy.board.pins)
}

pub fn is_over_pins(spot: Point) -> Bool { target_at(spot)?.part == :pins }

pub fn hover(wanted: Aim?) {
  claim @toy.board.pins == old @toy.board.pins

  @kept_place = @last_place
  @aim = wanted
}

// Whether any object that's being held has the Size and Turn that are shown, or is on its way to
// them.
spec fn is_following(held_in: Toy, size: Int, turn: Int) -> Bool {
  held = held_in.hand else return true
  held.phase != :holding or identical(held.goal(), (F64(size) / 100.0, F64(turn)))
}

// There's one object, so it's refused while someone else has it.
pub fn grab(by: Holder, place: Point) {
  claim @toy.is_only_pushed_since(old @toy)
  claim @toy.presses_from(choice.side) or identical(@toy, old @toy)
  claim is_following(@toy, choice.size, choice.turn) or identical(@toy, old @toy)

  if @holder is not none { return }
  @toy.grab(choice.stroke_at(place) else return)
  @holder = by
  @aim = none
  @kept_place = place
}

// Drags the object this far, if this is who has it.
pub fn drag(by: Holder, motion: Point) {
  claim @toy.board.pins == old @toy.board.pins

  if @holder != by { return }
  @kept_place = kept_in_frame(@kept_place + motion)
  @toy.drag(@kept_place)
}

pub fn resize(percent: Int) {
  claim @toy.board.pins == old @toy.board.pins
  claim old @toy.hand?.phase == :holding or identical(@toy, old @toy)
  claim if old is_following(@toy, choice.size, choice.turn) {
    is_following(@toy, choice.size, choice.turn)
  }

  before = choice.size
  choice.resize(percent)

  // A key that repeats at the limit mustn't keep putting off the end of the change.
  if choice.size != before { adjust_held(0) }
}

// The object turns by the whole difference, even where the figure that's shown comes round.
pub fn turn_to(degrees: Int) {
  claim @toy.board.pins == old @toy.board.pins
  claim old @toy.hand?.phase == :holding or identical(@toy, old @toy)
  claim is_following(@toy, choice.size, choice.turn)
  claim if old @toy.hand is some(held) and held.phase == :holding {
    @toy.hand?.degrees_left() == held.degrees_left() + degrees - old choice.turn
  }

  turn_by = degrees - choice.turn
  choice.turn_to(degrees)
  adjust_held(turn_by)
}

fn adjust_held(turn_by: Int) {
  shown = choice.shown_pose()
  @toy.adjust(shown.size, shown.degrees, turn_by)
}

pub fn let_go(by: Holder) {
  claim @toy.board.pins == old @toy.board.pins

  if @holder != by { return }
  drop()
  @aim = :print
}

pub fn drop() {
  claim @toy.board.pins == old @toy.board.pins
  claim @toy.hand?.phase != :holding

  @holder = none
  @toy.let_go()
}

// Nobody aims these letters, so they're shrunk if they wouldn't all be on the pins.
pub fn press_letters() {
  claim @toy.is_only_pushed_since(old @toy)
  claim @toy.presses_from(choice.side) or identical(@toy, old @toy)

  choice.choose(:letters)
  letters = choice.letters else return
  shown = choice.shown_pose()
  @toy.perform([choice.stroke_in(fitted_pose(letters, shown.size, shown.degrees)) else return])
}

pub fn lean(degrees: Int) {
  claim @toy.board.pins == old @toy.board.pins

  @toy.lean(degrees.clamp(-max_tilt, max_tilt))
}

pub fn tap(place: Point) {
  @toy.tap(place, new_seed())
  speaker.knock()
}

// Taps the top of the frame, at a different place each time.
pub fn tap_top() { tap(point(F64(Random.below(81) - 40), -outer_corner.y)) }

pub fn tap_at_marks() {
  if @tap_place is some(place) { tap(place) } else { tap_top() }
}

task keep_time {
  run while not @toy.is_at_rest()

  var last_frame = await Window.next_frame()
  var owed_ms = tick_ms / 2.0
  loop {
    now = await Window.next_frame()

    // A hidden tab gets no frames, so a long gap counts as a short one.
    owed_ms += min(now - last_frame, 100.0)
    last_frame = now
    while owed_ms >= tick_ms {
      owed_ms -= tick_ms
      @toy.tick()
      speaker.slide(@toy.moved_count)
    }
  }
}
