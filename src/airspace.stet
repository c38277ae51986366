// Which channels each point may be on, and the safety rules for moving one. Only this module can
// make a Retune, so whatever plans the moves needs no proof of its own.
import ./site { Channel, PointId, RoomId, Site }

// What the controller last said about a point.
pub data Reading {
  channel: Channel,
  next_channel: Channel? = none,  // set while the point is carrying out a retune
  is_serving: Bool = true,
  devices: Size = 0,
  // The controller only takes a retune or a cancel that quotes this, and then raises it.
  revision: Int = 0,
}

// A point's entry in a survey. All that's taken from a bad one is the valid channels that it names.
pub type Listing = sound(Reading) | bad(problem: Text, channels: List<Channel>) | unlisted

fn Listing.channels(self) -> List<Channel> {
  match self {
    :sound(Reading { channel, next_channel: some(next), .. }) => [channel, next]
    :sound(reading) => [reading.channel]
    :bad(_, channels) => channels
    :unlisted => []
  }
}

pub data Move { from: Channel, to: Channel, revision: Int }

// Permission to send a move to the controller.
pub type Retune { pub readonly point: PointId, pub readonly move: Move }

pub type Stage =
  | idle
  | reserved(Channel)  // its guests are being nudged, and nothing has been sent that could move it
  | unconfirmed(Move)

// All that a run knows of a point.
pub data PointState {
  reading: Reading,
  stage: Stage = :idle,
  // Other channels that it has since been listed on, in a bad entry or at an earlier revision. The
  // latter may have been an outdated reply, or the point may have been reset.
  disputed: List<Channel> = [],
}

pub fn PointState.occupies(self, channel: Channel) -> Bool {
  // **Both channels.** A point with an unconfirmed move is on both, whatever the controller says.
  claim if @stage is :unconfirmed(move) and (channel == move.from or channel == move.to) { result }
  claim if channel == @reading.channel or @reading.next_channel == channel { result }
  claim if @stage == :reserved(channel) or @disputed.has(channel) { result }
  claim if result and channel != @reading.channel and @reading.next_channel != channel {
    @stage == :reserved(channel)
      or @disputed.has(channel)
      or (@stage is :unconfirmed(move) and (channel == move.from or channel == move.to))
  }

  @occupies_any(held => held == channel)
}

fn PointState.occupies_any(self, matches: fn(Channel) -> Bool) -> Bool {
  is_claimed = match @stage {
    :idle => false
    :reserved(to) => matches(to)
    :unconfirmed(move) => matches(move.from) or matches(move.to)
  }

  is_claimed
    or matches(@reading.channel)
    or (@reading.next_channel is some(next) and matches(next))
    or @disputed.any(matches)
}

pub spec fn may_be_on(state: PointState, channel: Channel) -> Bool {
  state.reading.channel == channel
    or state.reading.next_channel == channel
    or state.disputed.has(channel)
    or (state.stage is :unconfirmed(_) and state.occupies(channel))
}

fn PointState.dispute(edit self, channels: [Channel]) {
  claim every channel: Channel {
    @disputed.has(channel)
      == ((old @disputed).has(channel) or (channels.has(channel) and channel != @reading.channel))
  }

  for channel in channels {
    if channel != @reading.channel { @disputed.push_unique(channel) }
  }
}

pub fn Reading.is_steady(self) -> Bool { @is_serving and @next_channel is none }

// Whether rooms can rely on this point.
pub fn PointState.is_working(self) -> Bool {
  claim result == (@stage is :idle and @reading.is_serving and @reading.next_channel is none)

  @stage is :idle and @reading.is_steady()
}

pub type Airspace { pub readonly hotel: Site, pub readonly states: List<PointState> }
  claim @states.size == @hotel.points.size
  claim every method { identical(@hotel, old @hotel) }
  // **Only the controller ends the doubt.** A move stays unconfirmed until the point is seen
  // serving at a later revision, after which the move can no longer arrive.
  claim every method {
    every id in 0..@states.size {
      if (old @states)[id].stage is :unconfirmed(move) {
        @states[id].stage == :unconfirmed(move)
          or (@states[id].reading.revision > move.revision
            and @states[id].reading.is_serving
            and @states[id].reading.next_channel is none)
      }
    }
  }

pub fn Airspace.new(take hotel: Site, take states: List<PointState>) -> Airspace {
  require states.size == hotel.points.size
  claim identical(result.hotel, hotel) and result.states == states

  Airspace { hotel, states: states }
}

// The two harms, stated over the whole hotel.

spec fn has_clash(air: Airspace, a: Int, a_channel: Channel, b: Int, b_channel: Channel) -> Bool {
  air.hotel.points[a].neighbors.has(b)
    and air.states[a].occupies(a_channel)
    and air.states[b].occupies(b_channel)
    and air.hotel.overlaps(a, a_channel, b, b_channel)
}

spec fn is_covered(air: Airspace, room: Int) -> Bool {
  any id in air.hotel.rooms[room].points { air.states[id].is_working() }
}

spec fn does_no_harm(before: Airspace, after: Airspace) -> Bool {
  count = before.states.size
  (every a in 0..count {
    every b in 0..count {
      every x: Channel {
        every y: Channel {
          if has_clash(after, a, x, b, y) { has_clash(before, a, x, b, y) }
        }
      }
    }
  })
    and (every id, room in before.hotel.rooms {
      if is_covered(before, id) and not room.is_outage_allowed { is_covered(after, id) }
    })
}

spec fn is_taken_near(air: Airspace, point: PointId, channel: Channel) -> Bool {
  any id, other in air.hotel.points {
    other.neighbors.has(point) and any held: Channel {
      air.states[id].occupies(held) and air.hotel.overlaps(point, channel, id, held)
    }
  }
}

// Whether a room that has to stay covered has no working point but this one.
spec fn is_needed(air: Airspace, point: PointId) -> Bool {
  any room in air.hotel.rooms {
    room.points.has(point)
      and not room.is_outage_allowed
      and every id in room.points { id == point or not air.states[id].is_working() }
  }
}

fn Airspace.can_do_without(self, room: RoomId, point: PointId) -> Bool {
  @hotel.rooms[room].is_outage_allowed
    or @hotel.rooms[room].points.any(other => other != point and @states[other].is_working())
}

fn Airspace.is_in_way(self, other: PointId, point: PointId, to: Channel) -> Bool {
  require other < @states.size and point < @states.size

  @states[other].occupies_any(held => @hotel.overlaps(point, to, other, held))
}

pub fn Airspace.is_safe(self, point: PointId, to: Channel) -> Bool {
  require point < @states.size

  // A move is refused for these reasons, and for no others.
  claim result
    == (@states[point].reading.is_serving
      and @states[point].reading.next_channel is none
      and @hotel.points[point].radio.supports(to)
      and not is_taken_near(self, point, to)
      and not is_needed(self, point))

  @states[point].reading.is_steady()
    and @hotel.points[point].radio.supports(to)
    and @hotel.points[point].neighbors.all(other => not @is_in_way(other, point, to))
    and @hotel.points[point].rooms.all(room => @can_do_without(room, point))
}

spec fn with_stage(states: [PointState], point: PointId, stage: Stage) -> [PointState] {
  states.with_item_at(point, PointState { ..states[point], stage })
}

// Holds a channel for a point, and stops counting on it for coverage. Returns false if that
// isn't safe.
pub fn Airspace.reserve(edit self, point: PointId, to: Channel) -> Bool {
  require point < @states.size
  claim does_no_harm(old self, self)
  claim result == ((old @states)[point].stage is :idle and (old self).is_safe(point, to))
  claim @states == if result { with_stage(old @states, point, :reserved(to)) } else { old @states }

  if @states[point].stage is not :idle or not @is_safe(point, to) { return false }
  @states[point].stage = :reserved(to)
  true
}

// Gives up a reservation.
pub fn Airspace.release(edit self, point: PointId) {
  require point < @states.size and @states[point].stage is :reserved(_)
  claim @states == with_stage(old @states, point, :idle)

  @states[point].stage = :idle
}

// Turns a reservation into a retune. The rules are checked again, since another point may have
// failed while the guests were leaving.
pub fn Airspace.commit(edit self, point: PointId) -> Retune? {
  require point < @states.size
  claim does_no_harm(old self, self)
  claim (result is not none)
    == ((old @states)[point].stage is :reserved(to) and (old self).is_safe(point, to))
  claim if result is some(retune) {
    retune.point == point
      and retune.move.from == @states[point].reading.channel
      and retune.move.revision == @states[point].reading.revision
      and (old @states)[point].stage == :reserved(retune.move.to)
      and @states == with_stage(old @states, point, :unconfirmed(retune.move))
  } else {
    @states == old @states
  }

  // **No clash.** No point that interferes with this one may be on a channel that overlaps its new
  // one.
  claim if result is some(retune) {
    every id, other in @hotel.points {
      every held: Channel {
        if other.neighbors.has(point) and @states[id].occupies(held) {
          held != retune.move.to and not @hotel.overlaps(point, retune.move.to, id, held)
        }
      }
    }
  }

  // **A channel that it can use,** whoever proposed the move.
  claim if result is some(retune) { @hotel.points[point].radio.supports(retune.move.to) }

  // **No dark room.** Each of its rooms has a working point left, unless staff allow otherwise.
  claim if result is not none {
    every id, room in @hotel.rooms {
      if room.points.has(point) and not room.is_outage_allowed { is_covered(self, id) }
    }
  }

  :reserved(to) = @states[point].stage else return none
  if not @is_safe(point, to) { return none }

  reading = @states[point].reading
  move = Move { from: reading.channel, to, revision: reading.revision }
  @states[point].stage = :unconfirmed(move)
  Retune { point, move }
}

spec fn is_listed_on(listing: Listing, channel: Channel) -> Bool {
  (listing is :sound(listed) and (listed.channel == channel or listed.next_channel == channel))
    or (listing is :bad(_, named) and named.has(channel))
}

// Takes in what the controller says about a point, and returns the move that this settles, if any.
// A point whose entry is missing, bad or outdated keeps its channels but can't be relied on.
pub fn Airspace.observe(edit self, point: PointId, listing: Listing) -> Move? {
  require point < @states.size
  claim @states == (old @states).with_item_at(point, @states[point])

  // **The picture is the controller's.** A current reading is stored as it is. Without one, the
  // point keeps every channel that it held, gains any that it's listed on, and covers no room.
  claim if listing is :sound(latest) and latest.revision >= (old @states)[point].reading.revision {
    @states[point].reading == latest and @states[point].disputed.is_empty()
  } else {
    @states[point].reading == Reading { ..(old @states)[point].reading, is_serving: false }
      and @states[point].stage == (old @states)[point].stage
      and not @states[point].is_working()
      and every channel: Channel {
        @states[point].disputed.has(channel)
          == ((old @states)[point].disputed.has(channel)
            or (is_listed_on(listing, channel) and channel != @states[point].reading.channel))
      }
  }

  // **No blind eye.** A point holds the channels that its entry names, even if it's bad or
  // outdated.
  claim every channel: Channel {
    if is_listed_on(listing, channel) { @states[point].occupies(channel) }
  }

  // A move is settled as soon as its point is seen serving at a later revision.
  claim if (old @states)[point].stage is :unconfirmed(move)
      and @states[point].reading.revision > move.revision
      and @states[point].reading.is_serving
      and @states[point].reading.next_channel is none {
    result == move and @states[point].stage is :idle
  } else {
    result is none and @states[point].stage == (old @states)[point].stage
  }

  edit state = @states[point]
  if listing is :sound(latest) and latest.revision >= state.reading.revision {
    (state.reading, state.disputed) = (latest, [])
  } else {
    state.reading.is_serving = false
    state.dispute(listing.channels())
  }

  :unconfirmed(move) = state.stage else return none
  if state.reading.revision <= move.revision or not state.reading.is_steady() { return none }
  state.stage = :idle
  move
}
