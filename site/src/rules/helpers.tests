import random
import ./animal { Animal }
import ./plan { Mark, Plan, Pull }
import ./ring { Bead, Span, Stretch }

pub fn tie(start: Bead, span: Span, pull: Pull = :snug) -> Mark {
  Mark { kind: :tie(pull), stretch: Stretch { start, span } }
}

pub fn chill(start: Bead, span: Span) -> Mark {
  Mark { kind: :chill, stretch: Stretch { start, span } }
}

pub fn plan_of(marks: [Mark], animal: Animal = :horse) -> Plan {
  var made = Plan(animal)
  for mark in marks { made.add(mark) }
  made
}

// A giraffe with all of its ties and cooled stretches used, on one half of the loop.
pub fn crowded_plan(seed: Int) -> Plan {
  var made = Plan(:giraffe), chance = random.new(seed)
  first = chance.below(120)
  while made.ties_left() + made.chills_left() > 0 {
    start = (first + chance.below(60)) % 120
    mark = if made.ties_left() > 0 {
      tie(start, 5 + chance.below(1 + chance.below(56)), pull: Pull.all[chance.below(3)])
    } else {
      chill(start, 2 + chance.below(9))
    }

    _ = made.add(mark) catch :already_there {}
  }

  made
}
