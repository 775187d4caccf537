import ./fixtures { set_at }
import ./geometry { Point, window_height }

fn heap_from(seed: Int) -> List<Television> {
  var rng = random.new(seed)
  stack(edit rng)
}

test "the sets fit in the window, and none overlaps another" (seed: Int) {
  sets = heap_from(seed)
  expect sets.size == 13
  for i, set in sets {
    expect set.cabinet.left >= 0.0 and set.cabinet.right() <= window_width
    expect set.cabinet.top >= 0.0 and set.cabinet.bottom() <= window_height
    for other in sets[..i] {
      (across, down) = set.cabinet.overlap(other.cabinet)
      expect across <= 0.0 or down <= 0.0
    }
  }
}

test "most of each set's base rests on the shelf or on other sets" (seed: Int) {
  cabinets = heap_from(seed).map(set => set.cabinet)
  for cabinet in cabinets {
    if cabinet.bottom() == F64(shelf_top) { continue }
    under = cabinets.filter(other => other.top == cabinet.bottom())
    expect under.sum(other => max(cabinet.overlap(other).0, 0.0)) > cabinet.width * 0.8
  }
}

test "every screen is large enough to watch, inside a thick frame" (seed: Int) {
  for set in heap_from(seed) {
    screen = set.screen()
    expect screen.width >= 85.0 and screen.height >= 65.0
    (across, down) = screen.overlap(set.cabinet.inset(13.9))
    expect across.is_near(screen.width, 0.001) and down.is_near(screen.height, 0.001)
  }
}

test "neighbors share a side, and not just a corner" {
  set = set_at(0)
  expect are_neighbors(set, set_at(200)) and are_neighbors(set, set_at(-150, top: -200))
  expect are_neighbors(set, set_at(216, top: 100))
  expect not are_neighbors(set, set_at(230))
  expect not are_neighbors(set, set_at(200, top: 190))
  expect not are_neighbors(set, set)
}

test "neighbors face each other for at least 40 px, across at most 24, whichever is asked about" {
  set = set_at(0)
  for (left, top, borders) in [
    (200, 160, true), (200, 161, false), (0, 224, true), (0, 225, false),
  ] {
    other = set_at(F64(left), top: F64(top))
    expect are_neighbors(set, other) == borders and are_neighbors(other, set) == borders
  }
}

test "the joints cover every chink between two cabinets, and nothing above the heap" (seed: Int) {
  sets = heap_from(seed)
  (cabinets, covers) = (sets.map(set => set.cabinet), joints(sets))
  for cabinet in cabinets {
    for y in [cabinet.top + 0.5, cabinet.center().y, cabinet.bottom() - 0.5] {
      (chink, beyond) = (Point(cabinet.right() + 0.1, y), Point(cabinet.right() + 17.0, y))
      if cabinets.any(other => other.contains(beyond)) {
        expect covers.any(joint => joint.contains(chink))
      }
    }

    roof = Point(cabinet.center().x, cabinet.top - 0.5)
    expect covers.any(joint => joint.contains(roof)) == cabinets.any(other => other.contains(roof))
  }
}
