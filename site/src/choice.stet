// What the player has taken from the drawer, and how they're holding it.
import ./board { Side }
import ./hand { Stroke }
import ./mould { Mould, Pose }
import ./point { Point }
import ./things { Thing }

pub type Percent = Int where 50 <= it <= 200
pub type Turn = Int where -180 <= it <= 180

pub var thing = Thing.hoof
pub var side = Side.back
pub var size: Percent = 100
pub var turn: Turn = 0

// Casting a mould takes a while, so each is cast just once.
live moulds = Thing.all.map(it => Frozen.of(it.mould()))

pub fn mould_of(wanted: Thing) -> Frozen<Mould> { @moulds[Int(wanted)] }

pub fn choose(wanted: Thing) { @thing = wanted }
pub fn press_from(wanted: Side) { @side = wanted }
pub fn resize(percent: Int) { @size = percent.clamp(50, 200) }

// A turn past half a circle comes round the other way.
pub fn turn_to(degrees: Int) {
  @turn = if -180 <= degrees <= 180 { degrees } else { (degrees + 180).floor_mod(360) - 180 }
}

// A press of the chosen thing at this place.
pub fn stroke_at(place: Point) -> Stroke {
  pose = Pose { place, size: F64(@size) / 100.0, degrees: F64(@turn) }
  Stroke { mould: mould_of(@thing), side: @side, pose, aim: place, lift: @thing.lift }
}
