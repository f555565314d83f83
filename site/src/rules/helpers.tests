import ./animal { Animal }
import ./plan { Mark, Plan, Pull }
import ./ring { Bead, Span, Stretch }

pub fn tie(start: Bead, span: Span, pull: Pull = :snug) -> Mark {
  Mark { kind: :tie(pull), stretch: Stretch { start, span } }
}

pub fn chill(start: Bead, span: Span) -> Mark {
  Mark { kind: :chill, stretch: Stretch { start, span } }
}

pub fn plan_of(marks: [Mark], animal: Animal = :horse) -> Plan {
  var made = Plan(animal)
  for mark in marks { made.add(mark) }
  made
}
