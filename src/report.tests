import ./airspace { Move, Reading }
import ./samples { hotel_of, rolled_back }

test "each outcome has a heading, and each unfinished point a reason" {
  hotel = hotel_of([(1, 2), (1, 1), (1, 2), (1, 2), (1, 2), (1, 2), (1, 2), (1, 2)], rooms: [[5]])
  air = Airspace.new(hotel, [
    PointState { reading: Reading { channel: 2 } },
    PointState { reading: Reading { channel: 1, is_serving: false } },
    PointState { reading: Reading { channel: 9 } },
    PointState { reading: Reading { channel: 1, is_serving: false } },
    PointState { reading: Reading { channel: 1 } },
    PointState { reading: Reading { channel: 1 } },
    PointState {
      reading: Reading { channel: 2, is_serving: false, revision: 1 },
      stage: :unconfirmed(Move { from: 1, to: 2, revision: 0 }),
    },
    PointState { reading: Reading { channel: 2, next_channel: 3 } },
  ])
  report = Report.new(air, Set.of([4]), Map())
  expect not report.is_complete()
  expect report.render() == """
    completed: 2
      a: channel 2
      b: channel 1 (it's out of service)
    parked: 1
      c: channel 9 (wants 2, but the window closed)
    unmoved: 3
      d: channel 1 (wants 2, but it's out of service)
      e: channel 1 (wants 2, but its moves keep failing)
      f: channel 1 (wants 2, but it's the only working point for room 101)
    unconfirmed: 2
      g: channel 1 or 2 (wants 2)
      h: channel 2 or 3 (wants 2)

    """
}

test "in a roll-back, a point is completed on its old channel and unmoved on its new one" {
  air = Airspace.new(rolled_back(hotel_of([(1, 2), (1, 1), (1, 2), (1, 2), (1, 2)])), [
    PointState { reading: Reading { channel: 1 } },
    PointState { reading: Reading { channel: 1 } },
    PointState { reading: Reading { channel: 9 } },
    PointState { reading: Reading { channel: 2 } },
    PointState {
      reading: Reading { channel: 1 },
      stage: :unconfirmed(Move { from: 1, to: 2, revision: 0 }),
    },
  ])
  expect Report.new(air, Set(), Map()).render() == """
    completed: 2
      a: channel 1
      b: channel 1
    parked: 1
      c: channel 9 (wants 1, but the window closed)
    unmoved: 1
      d: channel 2 (wants 1, but the window closed)
    unconfirmed: 1
      e: channel 1 or 2 (wants 1)

    """
}
