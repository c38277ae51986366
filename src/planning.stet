// The terms that all planning shares. A point is "home" when it's on its target. A plan is only a
// proposal: the airspace decides whether a move is safe when it's due, by checks of its own.
import ./site { Channel, PointId, Site }

pub data Position {
  channel: Channel,
  other_channels: List<Channel> = [],  // those that it may be on instead, which it holds too
  can_move: Bool = true,
} where other_channels.is_empty() or not can_move

pub fn Position.holds(self, channel: Channel) -> Bool {
  @channel == channel or @other_channels.has(channel)
}

pub fn is_home(hotel: Site, positions: [Position], point: PointId) -> Bool {
  positions[point].channel == hotel.target(point) and positions[point].other_channels.is_empty()
}

// Holds still every point but `movers`.
pub fn with_only(take positions: List<Position>, movers: Set<PointId>) -> List<Position> {
  for point, edit position in positions {
    if not movers.has(point) { position.can_move = false }
  }

  positions
}

pub data Step { point: PointId, to: Channel }

pub fn Step.home(hotel: Site, point: PointId) -> Step { Step { point, to: hotel.target(point) } }

// A step either sends its point home, or parks it.
pub fn Step.is_park(self, hotel: Site) -> Bool { @to != hotel.target(@point) }

pub fn after(take positions: List<Position>, steps: [Step]) -> List<Position> {
  for step in steps { positions[step.point].channel = step.to }
  positions
}

// Why a point can't get home.
pub type Obstacle =
  | cannot_move
  | waits_for(PointId)
  | no_spare
  | rivals(PointId, PointId)  // in a roll-back, it's on a cycle, and its group holds both
  | gives_way_to(PointId)     // in a roll-back, its rival is parked, or a parked point waits for it

// The steps bring home every point that has no obstacle.
pub data Plan { steps: List<Step>, obstacles: Map<PointId, Obstacle> }

pub fn Plan.leaves_a_cycle(self) -> Bool { @obstacles.any((_, obstacle) => obstacle is :no_spare) }
