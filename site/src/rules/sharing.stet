// How Fit and Even out share frames among the moves.

// Each move starts at its least length. Each remaining frame of `total` then goes to the one with
// the greatest weight for its length so far.
pub fn share_out(total: Int, least: [Int], weights: [Int]) -> List<Int> {
  require weights.size == least.size and least.all(it => it >= 1) and weights.all(it => it >= 0)
  require total == least.sum() or (total > least.sum() and weights.any(it => it > 0))
  claim result.size == least.size and result.sum() == total
  claim every i in 0..least.size {
    result[i] >= least[i] and (weights[i] > 0 or result[i] == least[i])
  }

  var lengths = least.list()
  for _ in least.sum()..total {
    next = neediest(lengths, weights)
    lengths[next] += 1
  }

  lengths
}

// The ratios are compared by multiplying out, so that a tie is exact. The earliest wins one.
fn neediest(lengths: [Int], weights: [Int]) -> Int {
  proved require weights.size == lengths.size and lengths.size > 0
  proved require every i in 0..lengths.size { lengths[i] >= 1 and weights[i] >= 0 }
  claim 0 <= result < lengths.size
  claim every i in 0..lengths.size { weights[i] * lengths[result] <= weights[result] * lengths[i] }
  claim every i in 0..result { weights[i] * lengths[result] < weights[result] * lengths[i] }

  var best = 0
  for i in 1..lengths.size {
    if weights[i] * lengths[best] > weights[best] * lengths[i] { best = i }
  }

  best
}

expect share_out(0, [], []) == []
expect share_out(13, [2, 1, 2], [10, 0, 20]) == [4, 1, 8]
expect share_out(8, [2, 2, 2], [5, 5, 5]) == [3, 3, 2]
expect share_out(40, [30, 2], [1, 1]) == [30, 10]
