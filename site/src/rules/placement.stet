// A fault in one set of a heap, under one film. A deal tries placements until one has evidence.
import /site/src/channels/channel { Channel }
import ./fault { Fault }
import ./geometry { Rect }
import ./heap { Television, are_neighbors }

// The suspect is the set that has the fault.
pub data Placement { sets: [Television], channel: Channel, suspect: Int, fault: Fault }

pub fn Placement.suspect_screen(self) -> Rect { @sets[@suspect].screen() }

// The suspect is never its own neighbor, and nor is a set that stands apart from it.
pub spec fn Placement.is_neighbor(self, other: Int) -> Bool {
  0 <= @suspect < @sets.size
    and 0 <= other < @sets.size
    and other != @suspect
    and are_neighbors(@sets[@suspect], @sets[other])
}
