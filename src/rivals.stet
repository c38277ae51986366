// Rivals are neighbors whose targets overlap, so that only one of them can go home. Only a
// roll-back has any, since a new plan has to keep neighbors apart, and an old one needn't.
import ./site { PointId, Site }

pub fn are_rivals(hotel: Site, a: PointId, b: PointId) -> Bool {
  hotel.overlaps(a, hotel.target(a), b, hotel.target(b))
}
