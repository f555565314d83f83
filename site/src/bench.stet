// What's on the workbench: the animal that's being made, and the plan for it.
import ./rules/animal { Animal }
import ./rules/plan { Plan }

pub var plan = Plan(:horse)

pub fn choose(animal: Animal) { @plan = Plan(animal) }
