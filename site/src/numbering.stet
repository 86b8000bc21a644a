// The server gives a step by its `position` among its request's unticked ones, from 0. The parent
// sees its `number` among all of them, from 1. Only this file turns the one into the other.
import ../../share/step { Step }
import ../../src/deciding { Asked }

// `count` is how many steps its request has, ticked or not.
pub data NumberedStep { step: Step, number: Int, count: Int }

pub fn NumberedStep.is_last(self) -> Bool { @number == @count }

fn count_of(asked: Asked) -> Int { asked.ticked.size + asked.to_do.size }

pub fn has_several_steps(asked: Asked) -> Bool { count_of(asked) > 1 }

pub fn number_at(position: Int, ticked: [Step]) -> Int { ticked.size + position + 1 }

pub fn unticked_at(position: Int, asked: Asked) -> NumberedStep {
  number = number_at(position, asked.ticked)
  NumberedStep { step: asked.to_do[position], number, count: count_of(asked) }
}

pub fn ticked(asked: Asked) -> List<NumberedStep> { all(asked)[..asked.ticked.size] }

pub fn with_id(step_id: Int, asked: Asked) -> NumberedStep? {
  all(asked).first_where(it => it.step.id == step_id)
}

fn all(asked: Asked) -> List<NumberedStep> {
  steps = asked.ticked + asked.to_do
  List.filled_by(steps.size, i => NumberedStep { step: steps[i], number: i + 1, count: steps.size })
}
