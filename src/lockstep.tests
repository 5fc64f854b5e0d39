// Draws one statement after another, and runs each on both the engine and the model.
import random
import ./cell { PageSize }
import ./engine { Engine }
import ./model { Model }
import ./pages { Pages }
import ./statement { Answer, Refusal, Statement }
import ./workload { Workload, names, pick }

pub data Lockstep { engine: Engine, plain: Model, workload: Workload, rng: random.Rng }

pub type Outcome = answered(Answer) | refused(Refusal)

// `expected` is what the model made of the statement, and `actual` is what the engine did.
pub data Turn { name: Text, statement: Statement, expected: Outcome, actual: Outcome }

pub fn Lockstep.new(seed: Int, page_size: PageSize, workload: Workload) -> Lockstep {
  Lockstep {
    engine: Engine.new(Pages.new(page_size)),
    plain: Model { page_size },
    workload,
    rng: random.new(seed),
  }
}

// This doesn't compare the two outcomes, so that a test can do without the model's rules.
pub fn Lockstep.take_turn(edit self) -> Turn {
  name = names[@rng.below(names.size)]
  statement = pick(@plain, name, @workload, edit @rng)
  expected = Outcome.answered(@plain.run(name, statement)) catch refusal { :refused(refusal) }
  actual = Outcome.answered(@engine.run(name, statement)) catch refusal { :refused(refusal) }
  Turn { name, statement, expected, actual }
}
