// Solves circular equations exactly, such as a = 100 + b/2 and b = 100 + a/2.
import ./ratio { Ratio }

// Gives one unknown as a constant plus multiples of the unknowns, which are known by position.
pub data Equation { constant: Ratio, factors: Map<Int, Ratio> = Map() }

// Shows that a circle of equations feeds back at least as much as it takes in. If each unknown goes
// up by its rise, its equation goes up by at least as much. Not all of the rises are zero.
pub data Divergence { rises: List<Ratio> }

// Returns the value of each equation's unknown. Fails with a Divergence if anything that entered
// some circle of equations would grow forever.
//
// This is Gaussian elimination. It's quickest if an unknown that many equations use comes last.
pub fn solve(take equations: List<Equation>) -> List<Ratio> {
  // Rewrite each equation so that it only uses later unknowns.
  for unknown in 0..equations.size {
    for earlier in 0..unknown {
      if equations[unknown].factors.swap_remove(earlier) is some(factor) {
        equations.edit_two(unknown, earlier, (into, from) => into.add_multiple(factor, from))
      }
    }

    if equations[unknown].factors.swap_remove(unknown) is some(feedback) {
      // x = rest + feedback * x, so x = rest / (1 - feedback).
      gain =
        Ratio.one().checked_sub(feedback)?.reciprocal() else fail divergence_at(equations, unknown)
      equations[unknown].scale(gain)
    }
  }

  var values = List.filled(equations.size, Ratio.zero())
  for unknown, equation in reverse equations {
    values[unknown] = equation.constant.add(equation.variable_part(values))
  }

  values
}

// Raises the unknown that feeds back too much by one, and the earlier ones by what that adds to
// them. Their equations have to use only later unknowns.
fn divergence_at(equations: [Equation], unknown: Size) -> Divergence {
  var rises = List.filled(equations.size, Ratio.zero())
  rises[unknown] = Ratio.one()
  for earlier in reverse 0..unknown { rises[earlier] = equations[earlier].variable_part(rises) }
  Divergence { rises }
}

fn Equation.add_multiple(edit self, multiple: Ratio, other: Equation) {
  @constant = @constant.add(multiple.mul(other.constant))
  for unknown, factor in other.factors {
    edit sum = @factors.get_or_insert(unknown, Ratio.zero())
    sum = sum.add(multiple.mul(factor))
  }
}

fn Equation.scale(edit self, gain: Ratio) {
  @constant = @constant.mul(gain)
  for _, edit factor in @factors { factor = factor.mul(gain) }
}

fn Equation.variable_part(self, values: [Ratio]) -> Ratio {
  var sum = Ratio.zero()
  for unknown, factor in @factors { sum = sum.add(factor.mul(values[unknown])) }
  sum
}
