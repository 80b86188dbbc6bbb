test "each part is its exact proportion to the nearest hundred, and halfway goes up" {
  expect split(30_000, [90_000, 65_000]) == [17_400, 12_600]
  expect split(10_000, [33_200, 33_300, 33_500]) == [3_300, 3_300, 3_400]

  // The first is 3,349.9, which is short of halfway.
  expect split(10_000, [33_499, 66_501]) == [3_300, 6_700]
}

test "a missing hundred goes to the part that lost most, or else the earliest" {
  expect split(10_000, [33_300, 33_400, 33_300]) == [3_300, 3_400, 3_300]
  expect split(10_000, [50_000; 3]) == [3_400, 3_300, 3_300]
  expect split(200, [50_000; 5]) == [100, 100, 0, 0, 0]
}

test "a hundred too many comes off the part that gained most, or else the latest" {
  expect split(10_000, [33_700, 33_600, 32_700]) == [3_400, 3_300, 3_300]
  expect split(10_000, [33_500, 66_500]) == [3_400, 6_600]
  expect split(700, [50_000; 14]) == List.filled(7, 100) + List.filled(7, 0)
}

test "one part takes the odd rupiah of an amount that isn't round" {
  expect split(12_345, [123_450]) == [12_345]
  expect split(12_345, [47_000, 76_450]) == [4_700, 7_645]
  expect split(12_375, [47_000, 76_750]) == [4_700, 7_675]
  expect split(1, [0, 500, 500]) == [0, 1, 0]
}

test "no part is over its price, even if it then can't be round" {
  expect split(10_000, [199, 10_000]) == [100, 9_900]
  expect split(10_200, [160, 10_040]) == [160, 10_040]
  expect split(200, [70, 80, 60]) == [70, 80, 50]
}

test "the largest amounts are exact" {
  dearest = 10_000_000_000_000
  expect split(14 * dearest - 1, [dearest; 14]) == List.filled(13, dearest) + [dearest - 1]
}
