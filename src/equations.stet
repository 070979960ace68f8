// Solves linear equations as they arrive, each for its last symbol.
import ./polynomial { Polynomial, Symbol, variable }

// No solution mentions a symbol that has been solved for.
pub type Equations { solutions: Map<Symbol, Polynomial> = Map() }

// What one more equation would add to those that are known.
pub data Step { symbol: Symbol, solution: Polynomial }

pub fn Equations.new() -> Equations { Equations {} }

// Writes a value in the symbols that are still free.
pub fn Equations.reduce(self, value: Polynomial) -> Polynomial { value.substituted(@solutions) }

// Returns none if the equation already holds. It mustn't contradict the others.
pub fn Equations.step_for(self, left: Polynomial, right: Polynomial) -> Step? {
  difference = @reduce(left.minus(right))
  if difference.is_zero() { return none }
  symbol = difference.symbols().last() else panic("the equations have a solution")
  solution = variable(symbol).minus(difference.over(difference.coefficient([symbol])))
  Step { symbol, solution }
}

pub fn Equations.is_fixed(self, value: Polynomial) -> Bool {
  @reduce(value).to_constant() is not none
}

pub fn Equations.apply(edit self, step: Step) {
  values = Map.of_pairs([(step.symbol, step.solution)])
  for _, edit solution in @solutions {
    if solution.mentions(step.symbol) { solution = solution.substituted(values) }
  }

  @solutions[step.symbol] = step.solution
}

pub fn Equations.equate(edit self, left: Polynomial, right: Polynomial) {
  if @step_for(left, right) is some(step) { @apply(step) }
}
