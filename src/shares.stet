// Divides whole numbers in proportion, with nothing lost to rounding.

// Divides `amount` among the items in proportion to their weights.
pub fn divide(amount: Int, weights: [Int]) -> List<Int> {
  require amount >= 0
  proved require every weight in weights { weight >= 0 }
  proved require amount == 0 or weights.sum() > 0

  claim result.size == weights.size and result.sum() == amount
  claim every share in result { share >= 0 }
  claim if amount <= weights.sum() {
    every i in 0..weights.size { result[i] <= weights[i] }
  }

  var shares = List<Int>(), amount_left = amount, weight_left = weights.sum()
  for at, weight in weights {
    invariant shares.size == at and shares.sum() + amount_left == amount
    invariant weight_left == weights[at..].sum() and amount_left >= 0
    invariant amount_left == 0 or weight_left > 0
    invariant if amount <= weights.sum() {
      amount_left <= weight_left and every i in 0..at { shares[i] <= weights[i] }
    }

    share = portion(amount_left, weight, weight_left)
    shares.push(share)
    amount_left -= share
    weight_left -= weight
  }

  shares
}

// Returns `part / whole` of `amount`, rounded down.
pub fn portion(amount: Int, part: Int, whole: Int) -> Int {
  require amount >= 0 and 0 <= part <= whole

  claim 0 <= result <= amount
  claim if whole > 0 { result == amount * part / whole }
  claim if part == whole and whole > 0 { result == amount }
  claim if part == 0 { result == 0 }
  claim if amount <= whole { result <= part and amount - result <= whole - part }

  if whole == 0 { return 0 }
  amount.mul_div(part, whole, :floor) else panic("a part of an Int fits in one")
}
