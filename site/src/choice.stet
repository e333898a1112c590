// What the player has taken from the drawer, and how they're holding it.
import ./board { Depth, Side }
import ./cast { Cast }
import ./hand { Stroke }
import ./lettering
import ./mould { Mould, Pose }
import ./point { Point }
import ./things { Thing }

const first_text = "NEIGH"

// An object's size is a percentage of its natural one.
pub const smallest = 50
pub const largest = 200

pub type Item = thing(Thing) | letters | cast(Cast)
pub type Percent = Int where smallest <= it <= largest
pub type Turn = Int where -180 <= it <= 180

pub var item = Item.thing(:hoof)
pub var side = Side.back
pub var size: Percent = 100
pub var turn: Turn = 0
pub var text: Text = first_text
pub var letters = mould_of_text(first_text)

// Making a mould takes a while, so each is made just once.
live moulds = Thing.all.map(it => Frozen.of(it.mould()))

pub live cast: Cast? = if @item is :cast(chosen) { chosen } else { none }
live cast_mould = @cast.map(it => Frozen.of(it.mould()))

pub fn mould_of(wanted: Thing) -> Frozen<Mould> { @moulds[Int(wanted)] }

fn mould_of_text(typed: Str) -> Frozen<Mould>? { Frozen.of(try lettering.mould_of(typed)) }

pub fn type_letters(typed: Str) {
  @text = typed
  @letters = mould_of_text(typed)
  @item = :letters
}

pub fn choose(wanted: Item) { @item = wanted }
pub fn press_from(wanted: Side) { @side = wanted }
pub fn resize(percent: Int) { @size = percent.clamp(smallest, largest) }

// A turn past half a circle comes round the other way.
pub fn turn_to(degrees: Int) {
  claim (@turn - degrees) % 360 == 0

  @turn = if -180 <= degrees <= 180 { degrees } else { (degrees + 180).floor_mod(360) - 180 }
}

// The Size and Turn that are shown, at the board's middle.
pub fn shown_pose() -> Pose { Pose { size: F64(@size) / 100.0, degrees: F64(@turn) } }

pub fn stroke_at(place: Point) -> Stroke? { stroke_in(Pose { ..shown_pose(), place }) }

// A press of what's chosen. It's none if that's the letters, and there aren't any.
pub fn stroke_in(pose: Pose) -> Stroke? {
  (mould, lift) = match @item {
    :thing(thing) => (mould_of(thing), thing.lift)
    :letters => (try @letters, Depth(50))
    :cast(_) => (try @cast_mould, Depth(50))
  }

  Stroke { shape: :mould(mould), side: @side, pose, aim: pose.place, lift }
}
