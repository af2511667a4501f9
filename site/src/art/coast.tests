import ../rules/helpers { slope }

test "a contour goes round the land and round each pond" {
  expect borders(Land(slope), :peaks).size == 2 * (1 + 7)
  expect borders(Land(slope), :plains).size == 2 * (5 + 7) + 4
  expect contour(Land(slope), :hills).bytes.count(byte => byte == 'M') == 1
  expect contour(Land(slope), :plains).bytes.count(byte => byte == 'M') == 2
}
