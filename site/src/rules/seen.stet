// Whether the eye would pick an outline out of its picture.
import ./geometry { Point }
import ./link { Link, Sighting }
import ./shape { Shape, brightness, color_at }

const least_speed = 4.0    // It has to move sideways by this many pixels a second.
const least_contrast = 18  // Its two sides have to differ this much in brightness.

// Whether the link's outline can be seen to move on both of its screens.
pub fn is_seen_moving(link: Link, picture: [Shape]) -> Bool {
  is_seen_moving_at(link.here, picture, link.shape)
    and is_seen_moving_at(link.there, picture, link.shape)
}

fn is_seen_moving_at(sighting: Sighting, picture: [Shape], shape: Int) -> Bool {
  sighting.speed.abs() >= least_speed and is_seen(picture, shape, sighting.at, sighting.normal)
}

// The two sides have to differ because of `shape`, whose outline this is. Where it's covered or
// faint, they may still differ because another edge runs through the same place.
pub fn is_seen(picture: [Shape], shape: Int, at: Point, normal: Point) -> Bool {
  seen = contrast(picture, at, normal)
  seen.abs() >= least_contrast
    and (seen - contrast(picture, at, normal, without: shape)).abs() >= least_contrast
}

fn contrast(picture: [Shape], at: Point, normal: Point, without: Int? = none) -> Int {
  aside = normal * 0.25
  brightness(color_at(picture, at + aside, without: without))
    - brightness(color_at(picture, at - aside, without: without))
}
