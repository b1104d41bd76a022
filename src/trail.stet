// The cells that a reader has jumped from in one book, so that they can go back.
import ./book { Place }

const places_kept = 50

// The oldest is first. They're places and not positions, so they keep their words in any table.
pub data Trail { places: List<Place> = [] } where places.size <= places_kept

pub fn Trail.add(edit self, place: Place) {
  claim @is_after_leaving(old self, place)

  @places = @places.last_items(places_kept - 1) + [place]
}

// The latest place is one step back.
pub fn Trail.place_back(self, steps: Size) -> Place? { @places.get(@places.size - steps) }

// Removes the place that's this many steps back, and all later ones.
pub fn Trail.retrace(edit self, steps: Size) {
  require steps <= @places.size
  claim @is_after_retracing(old self, steps)

  @places.truncate(@places.size - steps)
}

// The place is one step back, and each of the 49 before it is a step further than it was.
pub spec fn Trail.is_after_leaving(self, before: Trail, place: Place) -> Bool {
  @places.size == min(before.places.size + 1, 50)
    and @places[@places.size - 1] == place
    and every steps in 1..@places.size {
      @places[@places.size - 1 - steps] == before.places[before.places.size - steps]
    }
}

pub spec fn Trail.is_after_retracing(self, before: Trail, steps: Int) -> Bool {
  @places.size == before.places.size - steps and @places.is_prefix_of(before.places)
}
