// Solves linear equations as they arrive, each for its last symbol.
import ./polynomial { Polynomial, Symbol, variable }

// No solution mentions a symbol that has been solved for.
pub type Equations { solutions: Map<Symbol, Polynomial> = Map() }

// What one more equation would add to those that are known.
pub data Step { symbol: Symbol, solution: Polynomial }

pub fn Equations.new() -> Equations { Equations {} }

// Writes a value in the symbols that are still free.
pub fn Equations.reduce(self, value: Polynomial) -> Polynomial { value.substituted(@solutions) }

// Returns none if the equation already holds. It mustn't contradict the others.
pub fn Equations.step_for(self, left: Polynomial, right: Polynomial) -> Step? {
  difference = @reduce(left.minus(right))
  if difference.is_zero() { return none }
  symbol = difference.symbols().last() else panic("the equations have a solution")
  solution = variable(symbol).minus(difference.over(difference.coefficient([symbol])))
  Step { symbol, solution }
}

// Says whether taking a step would make a constant of a value that can still vary.
pub fn Equations.would_fix(self, step: Step, value: Polynomial) -> Bool {
  reduced = @reduce(value)
  reduced.mentions(step.symbol) and step.applied_to(reduced).to_constant() is not none
}

pub fn Equations.apply(edit self, step: Step) {
  for _, edit solution in @solutions {
    if solution.mentions(step.symbol) { solution = step.applied_to(solution) }
  }

  @solutions[step.symbol] = step.solution
}

pub fn Equations.equate(edit self, left: Polynomial, right: Polynomial) {
  if @step_for(left, right) is some(step) { @apply(step) }
}

fn Step.applied_to(self, value: Polynomial) -> Polynomial {
  value.substituted(Map.of_pairs([(@symbol, @solution)]))
}
