import ./spectrum_model { ghz_2_4, mhz_20, mhz_40, mhz_80 }

test "2.4 GHz has channels 1 to 13, which overlap if they differ by less than 4" {
  expect ghz_2_4.fits(1) and ghz_2_4.fits(13) and not ghz_2_4.fits(14)
  expect ghz_2_4.overlaps(1, ghz_2_4, 4) and not ghz_2_4.overlaps(1, ghz_2_4, 5)
}

test "a 5 GHz point takes up its channel's whole block" {
  expect mhz_80.overlaps(44, mhz_20, 36) and mhz_80.overlaps(44, mhz_20, 48)
  expect not mhz_80.overlaps(48, mhz_80, 52) and not mhz_40.overlaps(144, mhz_80, 149)
  expect mhz_20.fits(165) and not mhz_40.fits(165) and not mhz_80.fits(165)
}

test "the bands don't overlap, unless a channel doesn't fit its point" {
  expect not ghz_2_4.overlaps(13, mhz_80, 36)
  expect ghz_2_4.overlaps(149, mhz_80, 36) and ghz_2_4.overlaps(1, mhz_80, 165)
}

test "a point supports its listed channels, or else all that fit it" {
  limited = Radio { ..mhz_80, channels: [36, 149] }
  expect limited.supports(36) and not limited.supports(40) and limited.fits(40)
  expect mhz_80.supports(40) and not mhz_80.supports(38)
  expect not Radio { ..mhz_80, channels: [] }.supports(36)
}

test "with no band, every channel is supported, and only equal ones overlap" (
  a: Channel,
  b: Channel,
) {
  plain = Radio {}
  expect plain.supports(a) and plain.overlaps(a, plain, a)
  expect plain.overlaps(a, plain, b) == (a == b)
}

test "every pair of radios and channels agrees with the model" {
  a = each(ghz_2_4, mhz_20, mhz_40, mhz_80)
  b = each(ghz_2_4, mhz_20, mhz_40, mhz_80)
  for mine in 1..=180 {
    expect a.fits(mine) == spectrum_model.fits(a, mine)
    for theirs in 1..=180 {
      expect a.overlaps(mine, b, theirs) == spectrum_model.overlap(a, mine, b, theirs)
    }
  }
}
