import /site/src/rules/fixtures { is_ring }
import /site/src/rules/geometry { Point }
import /site/src/rules/shape { color_at }

test "a channel keeps the same shapes and corners all through its film" {
  channel = each(Channel.all)
  first = channel.picture(0.0).map(shape => (shape.color, shape.outline.size))
  for step in 1..40 {
    picture = channel.picture(F64(step) * 0.61)
    expect picture.map(shape => (shape.color, shape.outline.size)) == first
    expect picture.all(shape => shape.outline.all(point => point.length().is_finite()))
  }
}

// A jump would come later on a late set, and give it away.
test "a film fills the window, and starts again without a jump" {
  channel = each(Channel.all)
  (last, first) = (channel.picture(loop_seconds - 0.000001), channel.picture(0.0))
  for column in 0..27 {
    for row in 0..22 {
      point = Point(F64(column) * 40.0 + 7.3, F64(row) * 40.0 + 11.9)
      expect color_at(first, point) != 0 and color_at(last, point) == color_at(first, point)
    }
  }
}

// The evidence is only examined on the first time through.
test "a film repeats every 24 seconds, and a late set starts on its end" {
  channel = each(Channel.all)
  for laps in [-1.0, 1.0, 1000.0] {
    expect channel.picture(23.25 + laps * 24.0) == channel.picture(23.25)
  }

  expect channel.picture(23.25) != channel.picture(23.0)
}

// A cut has its own shape on both sides, or else the two halves of one ring.
test "in every film, just the edges that cut through a ring are marked as cuts" {
  set_time_limit(120s)
  picture = each(Channel.all).picture(each(0.3, 7.1, 19.25))
  for shape in picture {
    parts = if is_ring(shape) {
      picture.filter(it => is_ring(it) and it.color == shape.color)
    } else {
      [shape]
    }

    for corner, from in shape.outline {
      edge = shape.outline[(corner + 1) % shape.outline.size] - from
      if edge.length() < 1.0 { continue }
      aside = Point(-edge.y, edge.x) / edge.length() * 0.1
      sides = [from + edge / 2.0 + aside, from + edge / 2.0 - aside]
      is_cut = sides.all(side => parts.any(part => part.covers(side)))
      expect is_cut == not shape.is_uncut(F64(corner), F64(corner + 1))
    }
  }
}
