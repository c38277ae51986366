// Makes moves on paper, one at a time. Its caller chooses what to park, and it sends home the
// points that this frees.
import ./planning { Position, Step, is_home }
import ./rivals { are_rivals }
import ./site { PointId, Site }
import ./waiting { is_clear }

pub type Rehearsal {
  hotel: read Site,
  pub readonly positions: List<Position>,
  pub readonly steps: List<Step> = [],
  pub readonly parked: Set<PointId> = Set(),  // by this rehearsal, and not yet home
}

pub fn Rehearsal.new(hotel: Site, take positions: List<Position>) -> Rehearsal {
  Rehearsal { hotel, positions }
}

// Sends home this point if it can go, and then every point that this lets go.
pub fn Rehearsal.send_home_if_free(edit self, first: PointId) {
  var candidates: List<PointId> = [first]
  while candidates.pop() is some(point) {
    if is_home(@hotel, @positions, point) or not @positions[point].can_move { continue }
    step = Step.home(@hotel, point)
    if not is_clear(@hotel, @positions, step) or @parked_rival(point) is not none { continue }

    @make(step)
    _ = @parked.swap_remove(point)
    candidates.extend(@hotel.points[point].neighbors)
  }
}

pub fn Rehearsal.park(edit self, step: Step) {
  @make(step)
  _ = @parked.add(step.point)
  for neighbor in copy @hotel.points[step.point].neighbors { @send_home_if_free(neighbor) }
}

// In a roll-back, a point gives way to a rival that has been parked, which would otherwise be left
// on its spare.
pub fn Rehearsal.parked_rival(self, point: PointId) -> PointId? {
  @hotel.points[point].neighbors.first_where(
    other => @parked.has(other) and are_rivals(@hotel, point, other)
  )
}

fn Rehearsal.make(edit self, step: Step) {
  @positions[step.point].channel = step.to
  @steps.push(step)
}
