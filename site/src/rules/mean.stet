// Means, rounded as they're shown.

pub fn rounded_mean(sum: Int, count: Int) -> Int {
  require count > 0

  claim is_mean(result, sum, count)

  size = (2 * sum.abs() + count) / (2 * count)
  if sum < 0 { -size } else { size }
}

// It's the nearest whole number to the true mean, and of two that are as near, the further from 0.
pub spec fn is_mean(mean: Int, sum: Int, count: Int) -> Bool {
  gap = 2 * (mean * count - sum)
  if sum < 0 { -count <= gap < count } else { -count < gap <= count }
}

expect [14, 15, 25, -14, -15, -25].map(sum => rounded_mean(sum, 10)) == [1, 2, 3, -1, -2, -3]
