// The toy that's on the page, and the clock that drives it.
import ./aiming { Target }
import ./board { Depth, Side, travel }
import ./camera { Camera }
import ./choice { mould_of }
import ./fitting { fitted_pose }
import ./forces { max_tilt, pull_at }
import ./frame { kept_in_frame, outer_corner }
import ./hand { Shape }
import ./holes { Hole }
import ./point { Point, distance, point }
import ./routines
import ./picture { Scene }
import ./putting_back { is_on_course }
import ./speaker
import ./toy { Toy }

const tick_ms = 1000.0 / 60.0

// A pointer has moved on from the last aim once it's this many pitches away.
const aim_slack = 3.0

pub type Holder = pointer(id: Int) | keyboard

// Where the player is aiming. A place is on the board, and a spot is in the picture. `last` is the
// place that was aimed at before.
type Aim =
  | by_keys(Point)
  // The board may swing under a pointer, and take the pins from under it.
  | by_pointer(spot: Point, last: Point)
  | held(by: Holder, place: Point)
  // The object has been let go here, and the player hasn't moved on.
  | on_print(Point)
  // The pointer or the focus has left the board, or neither has come yet.
  | away(last: Point)

// What an aim comes to: where the marks show the next print, where Space presses, and where T taps.
// With no place to tap, T taps the top of the frame.
pub data Places { marks: Point?, press: Point, tap: Point? }

// A Toy's claims don't see it being replaced, so what the controls call has claims of its own. Taps
// are left to the tests, since the prover can't follow a var past their sound.
pub var toy = opening_toy()
var aim = Aim.away(point(0.0, 0.0))

pub live places = match @aim {
  :by_keys(place) => marked(place)
  :by_pointer(spot, _) if is_over_pins(spot) => marked(place_at(spot))
  :held(_, place) | :on_print(place) => Places { marks: none, press: place, tap: place }
  :by_pointer(_, last) | :away(last) => Places { marks: none, press: last, tap: none }
}

fn marked(place: Point) -> Places { Places { marks: place, press: place, tap: place } }

pub live holder: Holder? = if @aim is :held(by, _) { by } else { none }
pub live is_pointing_off_pins = @aim is :by_pointer(_, _) and @places.marks is none

// The hand only holds an object for the player, and keeps to the Size and Turn that are shown.
tested claim @holder is not none or @toy.hand?.phase != :holding

tested claim @toy.hand?.phase != :holding
  or @toy.hand?.goal() == (F64(choice.size) / 100.0, F64(choice.turn))

// T taps at an object that's held.
tested claim @toy.hand?.phase != :holding or @places.tap == @toy.hand?.stroke.aim

pub live scene = Scene { pins: @toy.board.pins, tilt: @toy.tilt, taps: @toy.taps, marks: marks() }
pub live standing_count = @toy.board.standing_count()
pub live loose_count = @toy.board.loose_count(pull_at(@toy.wanted_tilt))

// An object that's in the hand is marked in place of the next print. From behind it needs no marks,
// since its relief shows where it is.
fn marks() -> List<Depth>? {
  if @toy.hand is some(held) {
    if held.stroke.side == :back { return none }
    return marks_of(held.stroke.shape, @toy.board.pressed.reach)
  }

  stroke = try choice.stroke_at(try @places.marks)
  marks_of(stroke.shape, stroke.shape.reach(stroke.pose, travel))
}

// A shallow cast is marked as brightly as anything else, or it couldn't be aimed.
fn marks_of(shape: Shape, reach: [Depth]) -> List<Depth> {
  rise = shape.rise()
  reach.map(steps => Depth(steps * travel / rise))
}

fn new_seed() -> u32 { u32(Random.below(1_000_000)) }

// The page opens on a horse that walks over the board.
fn opening_toy() -> Toy {
  var opening = Toy(new_seed())
  opening.perform(routines.trot(mould_of(:hoof), 69.0, :back))
  if Window.matches_media("(prefers-reduced-motion: reduce)") {
    while not opening.is_at_rest() { opening.tick() }
  }

  opening
}

pub fn roll_from(side: Side) {
  claim @toy.is_only_pushed_since(old @toy) and @toy.presses_from(side)

  @toy.perform(routines.roll(mould_of(:rolling_pin), side))
}

// The horse goes left or right, and a little up or down.
pub fn trot() {
  claim @toy.is_only_pushed_since(old @toy) and @toy.presses_from(choice.side)

  heading = F64(60 + Random.below(61) + 180 * Random.below(2))
  @toy.perform(routines.trot(mould_of(:hoof), heading, choice.side))
}

pub fn put_back() {
  claim @toy.is_only_pushed_since(old @toy) and @toy.wanted_tilt == old @toy.wanted_tilt
  claim if choice.cast is some(cast) {
    every hole: Hole { is_on_course(@toy, hole, cast.depths[hole]) }
  } else {
    identical(@toy, old @toy)
  }

  @toy.perform(routines.put_back(choice.cast else return))
}

pub fn place_at(spot: Point) -> Point { aiming.aim_at(Camera(@toy.tilt), spot, choice.side) }

pub fn target_at(spot: Point) -> Target? {
  aiming.target_at(Camera(@toy.tilt), spot, @toy.board.pins)
}

pub fn is_over_pins(spot: Point) -> Bool { target_at(spot)?.part == :pins }

// These four move the aim, unless an object is held.
pub fn aim_by_keys(motion: Point) {
  claim @toy.board.pins == old @toy.board.pins

  if @holder is none { @aim = :by_keys(kept_in_frame(@places.press + motion)) }
}

pub fn aim_by_pointer(spot: Point) {
  claim @toy.board.pins == old @toy.board.pins

  if @holder is none and not is_lingering(spot) { @aim = :by_pointer(spot, @places.press) }
}

pub fn aim_away() {
  claim @toy.board.pins == old @toy.board.pins

  if @holder is none { @aim = :away(@places.press) }
}

// A finger leaves whenever it's lifted. After a print, that's only its way of letting go.
pub fn lift_finger() {
  claim @toy.board.pins == old @toy.board.pins

  if @aim is not :on_print(_) { aim_away() }
}

// The marks stay off a print that's just been made, until the pointer really moves on.
fn is_lingering(spot: Point) -> Bool {
  (:on_print(place) | :away(place)) = @aim else return false
  is_over_pins(spot) and distance(place_at(spot), place) < aim_slack
}

// Whether any object that's being held has the Size and Turn that are shown, or is on its way to
// them.
spec fn is_following(held_in: Toy, size: Int, turn: Int) -> Bool {
  held = held_in.hand else return true
  held.phase != :holding or identical(held.goal(), (F64(size) / 100.0, F64(turn)))
}

// There's one object, so it's refused while someone else has it.
pub fn grab(by: Holder, place: Point) {
  claim @toy.is_only_pushed_since(old @toy)
  claim @toy.presses_from(choice.side) or identical(@toy, old @toy)
  claim is_following(@toy, choice.size, choice.turn) or identical(@toy, old @toy)

  if @holder is not none { return }
  @toy.grab(choice.stroke_at(place) else return)
  @aim = :held(by, place)
}

// Drags the object this far, if this is who has it.
pub fn drag(by: Holder, motion: Point) {
  claim @toy.board.pins == old @toy.board.pins

  if @holder != by { return }
  place = kept_in_frame(@places.press + motion)
  @aim = :held(by, place)
  @toy.drag(place)
}

pub fn resize(percent: Int) {
  claim @toy.board.pins == old @toy.board.pins
  claim old @toy.hand?.phase == :holding or identical(@toy, old @toy)
  claim if old is_following(@toy, choice.size, choice.turn) {
    is_following(@toy, choice.size, choice.turn)
  }

  before = choice.size
  choice.resize(percent)

  // A key that repeats at the limit mustn't keep putting off the end of the change.
  if choice.size != before { adjust_held(0) }
}

// The object turns by the whole difference, even where the figure that's shown comes round.
pub fn turn_to(degrees: Int) {
  claim @toy.board.pins == old @toy.board.pins
  claim old @toy.hand?.phase == :holding or identical(@toy, old @toy)
  claim is_following(@toy, choice.size, choice.turn)
  claim if old @toy.hand is some(held) and held.phase == :holding {
    @toy.hand?.degrees_left() == held.degrees_left() + degrees - old choice.turn
  }

  turn_by = degrees - choice.turn
  choice.turn_to(degrees)
  adjust_held(turn_by)
}

fn adjust_held(turn_by: Int) {
  shown = choice.shown_pose()
  @toy.adjust(shown.size, shown.degrees, turn_by)
}

// The player lets go, if this is who has the object. The aim rests on its print.
pub fn let_go(by: Holder) {
  claim @toy.board.pins == old @toy.board.pins

  if @holder != by { return }
  @aim = :on_print(@places.press)
  @toy.let_go()
}

// Takes the object from whoever has it, for when the page may never hear them let go. They've left
// the board, so the aim doesn't rest on the print.
pub fn take_away() {
  claim @toy.board.pins == old @toy.board.pins
  claim @toy.hand?.phase != :holding

  if @aim is :held(_, place) { @aim = :away(place) }
  @toy.let_go()
}

// Nobody aims these letters, so they're shrunk if they wouldn't all be on the pins.
pub fn press_letters() {
  claim @toy.is_only_pushed_since(old @toy)
  claim @toy.presses_from(choice.side) or identical(@toy, old @toy)

  choice.choose(:letters)
  letters = choice.letters else return
  shown = choice.shown_pose()
  @toy.perform([choice.stroke_in(fitted_pose(letters, shown.size, shown.degrees)) else return])
}

pub fn lean(degrees: Int) {
  claim @toy.board.pins == old @toy.board.pins

  @toy.lean(degrees.clamp(-max_tilt, max_tilt))
}

pub fn tap(place: Point) {
  @toy.tap(place, new_seed())
  speaker.knock()
}

// Taps the top of the frame, at a different place each time.
pub fn tap_top() { tap(point(F64(Random.below(81) - 40), -outer_corner.y)) }

pub fn tap_at_marks() {
  if @places.tap is some(place) { tap(place) } else { tap_top() }
}

task keep_time {
  run while not @toy.is_at_rest()

  var last_frame = await Window.next_frame()
  var owed_ms = tick_ms / 2.0
  loop {
    now = await Window.next_frame()

    // A hidden tab gets no frames, so a long gap counts as a short one.
    owed_ms += min(now - last_frame, 100.0)
    last_frame = now
    while owed_ms >= tick_ms {
      owed_ms -= tick_ms
      @toy.tick()
      speaker.slide(@toy.moved_count)
    }
  }
}
