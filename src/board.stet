// What the search needs to know about the names that are on the map at the moment.

import ./geometry { Rect }

// The room that one name would take in one of its positions. `worth` is what leaving that name
// off would cost.
pub data Footprint { name: Size, worth: u16, boxes: [Rect] }

// Totals over each pair of boxes that overlap. `area` is what they share. `stakes` is the lesser of
// their names' worths, which is the price of ending the collision by leaving one off.
pub data Overlap { area: Int = 0, stakes: Int = 0 }

// A board is made from a list of footprints, and names each by its index. All start hidden.
pub trait Board {
  // Puts a hidden footprint on the map.
  show(edit self, footprint: Size)

  // Takes a shown footprint off the map.
  hide(edit self, footprint: Size)

  // Measures a footprint, shown or not, against those of other names that are shown.
  overlap(self, footprint: Size) -> Overlap

  // Returns the other names that a footprint overlaps, once each and in rising order.
  blockers(self, footprint: Size) -> List<Size>
}
