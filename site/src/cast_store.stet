// Keeps casts in the browser's storage. Each has a key of its own, which comes from its depths, so
// no cast is ever written over another, even by two tabs at once.
import codec
import json { Json }
import page
import sha256 { sha256 }
import ./board { Depths }
import ./cast { Cast }
import ./shelf { Place, Placed }

pub const prefix = "cast/"

// Unlike :local, this outlasts a browser that's killed.
const area = page.StorageArea.unsent

// The seal shows any damage to the place or the depths.
data Stored { place: Place, depths: Depths, seal: Text }
Stored is Json { is_saved = true }

fn digest(bytes: [u8]) -> Text { codec.hex(sha256(bytes)) }
pub fn key_of(cast: Cast) -> Text { prefix + digest(cast.depths.map(depth => u8(depth))) }
fn seal_of(key: Str, place: Place) -> Text { digest("{key} {place}") }

pub fn text_of(placed: Placed) -> Text {
  claim read(key_of(placed.cast), result) == placed

  seal = seal_of(key_of(placed.cast), placed.place)
  json.encode(Stored { place: placed.place, depths: placed.cast.depths, seal })
}

// It's none if the cast is damaged.
fn read(key: Str, text: Str) -> Placed? {
  stored = try json.try_decode<Stored>(text)
  cast = try Cast.of(stored.depths)
  if key != key_of(cast) or stored.seal != seal_of(key, stored.place) { return none }
  Placed { cast, place: stored.place }
}

// Every tab gets them in the same order.
pub fn load() -> List<Placed> {
  keys = Storage.keys(area).filter(key => key.starts_with(prefix))
  keys.filter_map(key => read(key, try Storage.get(area, key)))
}

// These two return false if the browser refuses.
pub fn save(placed: Placed) -> Bool {
  claim before Storage.set(_, key, text) {
    key == key_of(placed.cast) and read(key, text else "") == placed
  }

  Storage.set(area, key_of(placed.cast), text_of(placed))
}

pub fn remove(cast: Cast) -> Bool { Storage.set(area, key_of(cast), none) }
