// Finds the witnesses in one picture. A witness is a neighbor of the suspect's that an outline
// links it to, where that outline is broken by the fault and can be seen moving.
import ./broken { is_broken }
import ./distortion
import ./heap { are_neighbors }
import ./link { Link, blink, crossings, longest_hidden }
import ./placement { Placement }
import ./seen { is_seen_moving }
import ./shape { Shape }

// A screen's edge is rounded and in shadow, so an outline has to be further in than this.
const screen_edge = 9.0

// A placement's picture, and the same one a blink later. If its suspect is late, that set shows
// `late` instead.
pub data Glimpse {
  placement: Placement,
  now: List<Shape>,
  soon: List<Shape>,
  late: List<Shape>? = none,
}

pub fn Glimpse.new(placement: Placement, seconds: F64) -> Glimpse {
  claim identical(result.placement, placement)

  (channel, lead) = (placement.channel, distortion.as_found(placement.fault).lead)
  Glimpse {
    placement,
    now: channel.picture(seconds),
    soon: channel.picture(seconds, later: blink),
    late: if lead != 0.0 { channel.picture(seconds + lead) } else { none },
  }
}

// Whether this link makes that set a witness.
pub spec fn Glimpse.tells(self, link: Link, set: Int) -> Bool {
  link.there.screen == set and is_seen_moving(link, @now)
}

pub spec fn Glimpse.has_witness(self, set: Int) -> Bool {
  any link in @links() { @tells(link, set) }
}

pub fn Glimpse.witnesses(self) -> Set<Int> {
  claim every set in result { @placement.is_neighbor(set) }
  claim every set: Int { result.has(set) == @has_witness(set) }

  links = @links()
  var found = Set<Int>()
  for i, link in links {
    invariant every set: Int {
      found.has(set) == (any before in links[..i] { @tells(before, set) })
    }

    if not found.has(link.witness()) and is_seen_moving(link, @now) { found.add(link.witness()) }
  }

  found
}

// The links that the fault would break, whether or not they can be seen.
pub fn Glimpse.links(self) -> List<Link> {
  claim every link in result {
    link.here.screen == @placement.suspect and @placement.is_neighbor(link.there.screen)
  }

  claim every link in result { link.is_uncut(@now) }

  (sets, suspect) = (@placement.sets, @placement.suspect)
  screens = sets.map(set => set.screen().inset(screen_edge))
  nearby = screens[suspect].inset(-longest_hidden)
  var found = List<Link>()
  for i, shape in @now {
    for (a, b) in crossings(shape.outline, @soon[i].outline, screens, nearby) {
      (here, there) = if a.screen == suspect { (a, b) } else { (b, a) }
      link = Link { shape: i, here, there }
      is_link = here.screen == suspect
        and are_neighbors(sets[suspect], sets[there.screen])
        and link.is_uncut(@now)
        and is_broken(link, self)
      if is_link { found.push(link) }
    }
  }

  found
}
