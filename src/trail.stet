// The cells that a reader has jumped from in one book, so that they can go back.
import ./book { Place }

const places_kept = 50

// The oldest is first. They're places and not positions, so they keep their words in any table.
pub data Trail { places: List<Place> = [] } where places.size <= places_kept

pub fn Trail.add(edit self, place: Place) {
  @places = @places.last_items(places_kept - 1) + [place]
}

// The latest place is one step back.
pub fn Trail.place_back(self, steps: Size) -> Place? { @places.get(@places.size - steps) }

// Removes the place that's this many steps back, and all later ones.
pub fn Trail.retrace(edit self, steps: Size) {
  require steps <= @places.size

  @places.truncate(@places.size - steps)
}
