expect list(2, 2, 512).map(job => (job.source, job.start)) == [(0, 0), (0, 512), (1, 0), (1, 512)]

test "the parts are even, and there are more of them as the work grows" {
  (count, points, sizes) = each<(Size, Size, List<Size>)>(
    (0, block, [0]),
    (15, block, [15]),
    (17, block, [8, 9]),
    (32, block, [8, 8, 8, 8]),
    (800, block, List.filled(8, 100)),
    (800, 8 * block, [800]),
  )

  expect in_parts(list(1, count, points), points).map(part => part.size) == sizes
}
