import ./radio { Radio }
import ./samples { at, hotel_of }
import ./spectrum_model { mhz_80 }

test "a script isn't taken up once its spare or its target has changed" {
  script: List<Step> = [
    Step { point: 0, to: 9 },
    Step { point: 1, to: 1 },
    Step { point: 0, to: 2 },
  ]
  expect replay(hotel_of([(1, 2), (2, 1)], [(0, 1)], [9]), at([1, 2]), script).0 == script
  expect replay(hotel_of([(1, 2), (2, 1)], [(0, 1)], [8]), at([1, 2]), script).0.is_empty()
  expect replay(hotel_of([(1, 3), (2, 1)], [(0, 1)], [2, 9]), at([1, 2]), script).0.is_empty()
}

test "a script's spare has to be supported, and clear of where neighbors are and want to be" {
  limited = Radio { ..mhz_80, channels: [52, 104, 120, 149] }
  hotel = hotel_of(
    [(36, 52), (52, 36), (100, 116)],
    [(0, 1), (0, 2)],
    [104, 120, 132, 149],
    radios: [limited, mhz_80, mhz_80],
  )
  spare = each(hotel.spare_channels)
  script = [Step { point: 0, to: spare }, Step { point: 1, to: 36 }, Step { point: 0, to: 52 }]
  expect replay(hotel, at([36, 52, 100]), script).0.size == if spare == 149 { 3 } else { 0 }
}
