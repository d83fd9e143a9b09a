// Solves circular equations exactly, such as a = 100 + b/2 and b = 100 + a/2.
import ./ratio { Ratio }

// Gives one unknown as a constant plus multiples of the unknowns, which are known by position.
pub data Equation { constant: Ratio, factors: Map<Int, Ratio> = Map() }

// Returns the value of each equation's unknown. Returns none if some circle of equations feeds back
// at least as much as it takes in, so that anything that entered it would grow forever.
//
// This is Gaussian elimination. It's quickest if an unknown that many equations use comes last.
pub fn solve(take equations: List<Equation>) -> List<Ratio>? {
  // Rewrite each equation so that it only uses later unknowns.
  for unknown in 0..equations.size {
    for earlier in 0..unknown {
      if equations[unknown].factors.swap_remove(earlier) is some(factor) {
        equations.edit_two(unknown, earlier, (into, from) => into.add_multiple(factor, from))
      }
    }

    if equations[unknown].factors.swap_remove(unknown) is some(feedback) {
      // x = rest + feedback * x, so x = rest / (1 - feedback).
      gain = try (try Ratio.one().checked_sub(feedback)).reciprocal()
      equations[unknown].scale(gain)
    }
  }

  var values = List.filled(equations.size, Ratio.zero())
  for unknown, equation in reverse equations { values[unknown] = equation.evaluate(values) }
  values
}

fn Equation.add_multiple(edit self, multiple: Ratio, other: Equation) {
  @constant = @constant.add(multiple.mul(other.constant))
  for unknown, factor in other.factors {
    edit sum = @factors.get_or_insert(unknown, Ratio.zero())
    sum = sum.add(multiple.mul(factor))
  }
}

fn Equation.scale(edit self, gain: Ratio) {
  @constant = @constant.mul(gain)
  for _, edit factor in @factors { factor = factor.mul(gain) }
}

fn Equation.evaluate(self, values: [Ratio]) -> Ratio {
  var sum = @constant
  for unknown, factor in @factors { sum = sum.add(factor.mul(values[unknown])) }
  sum
}
