import ./holes { hole_near }

fn scene_with(raised: Hole?, tilt: Tilt = 0) -> Scene {
  pins = List.filled_by(hole_count, hole => {
    Pin { hole, friction: 500, depth: if raised == hole { 100 } else { 0 } }
  })

  Scene { pins, tilt, taps: [], marks: none }
}

test "only the part round a pin that moved is painted again, unless the board has tilted" {
  (middle, flat) = (hole_near(point(0.0, 0.0)), picture_of(scene_with(none)))
  expect flat.area_changed_since(flat) is none
  expect flat.area_changed_since(none) == whole_area
  expect picture_of(scene_with(none, tilt: 1)).area_changed_since(flat) == whole_area

  area = flat.area_changed_since(picture_of(scene_with(middle))) else panic("a pin moved")
  expect area.joined(pin_area(Camera(0), middle, 100)) == area
  expect (area.bottom_right - area.top_left).length() < 200.0
}

test "a shaft shows on a pin that stands above its neighbors, and on no other" {
  middle = hole_near(point(0.0, 0.0))
  looks = picture_of(scene_with(middle)).looks
  expect looks[middle].shows_shaft and looks.count(look => look.shows_shaft) == 1
}
