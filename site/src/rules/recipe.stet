// A plan as a line of text, such as "snug.10.12-chill.11.3", to save or to put in a link. Each mark
// is its kind, its first bead and its span.
import ./animal { Animal }
import ./plan { Kind, Mark, Plan, Pull, Refusal, mark_on }
import ./ring { Bead, Span, Stretch }

pub fn write(plan: Plan) -> Text { plan.marks.map(write_mark).join("-") }

fn write_mark(mark: Mark) -> Text {
  kind = match mark.kind {
    :tie(pull) => pull.name
    :chill => "chill"
  }

  "{kind}.{mark.stretch.start}.{mark.stretch.span}"
}

// This is none if the text isn't a plan that the animal allows.
pub fn parse(animal: Animal, text: Str) -> Plan? {
  claim if result is some(read_back) { read_back.animal == animal }

  var parsed = Plan(animal)
  if text.is_empty() { return parsed }
  for part in text.split('-') {
    add_written(edit parsed, try parse_mark(part)) catch _ { return none }
  }

  parsed
}

// Two opposite beads could once be tied twice, by drawing a thread each way. So that such a save or
// link still opens, the two become one, with the pull of the tighter.
fn add_written(edit parsed: Plan, mark: Mark) {
  twin = parsed.find_twin(mark) else return parsed.add(mark)
  if parsed.marks[twin].stretch == mark.stretch { fail Refusal.already_there }
  if mark.kind is :tie(pull)
      and parsed.marks[twin].kind is :tie(first)
      and pull.length < first.length {
    parsed.set_pull(twin, pull)
  }
}

fn parse_mark(text: Str) -> Mark? {
  [word, start, span] = text.split('.').list() else return none
  kind: Kind = if word == "chill" { :chill } else { :tie(try Pull.from_name(word)) }
  stretch = Stretch { start: try Bead.of(try start.to_int()), span: try Span.of(try span.to_int()) }
  mark_on(stretch, kind)
}

// How the stall's old master ties each animal. A beginner is shown the first tie.
pub fn masters(animal: Animal) -> Plan { masters_plans[Int(animal)] }

const masters_plans: List<Plan> = Animal.all.map(read_masters)

fn read_masters(animal: Animal) -> Plan {
  parse(animal, masters_text(animal)) else panic("the master's recipe breaks the rules")
}

table masters_text(animal: Animal) -> Text {
  :horse    => "tight.36.11-snug.118.13-tight.12.10-snug.47.11-snug.63.27-slack.68.12-slack.103.14"
    + "-chill.67.7-chill.114.2"
  :goldfish => "snug.105.13-snug.119.19-slack.28.5-snug.82.12-chill.9.6-chill.90.4"
  :swan     => "tight.68.22-tight.74.6-slack.95.15-slack.115.13-chill.104.7-chill.116.3"
  :rabbit   => "snug.71.12-snug.83.11-snug.48.50-slack.118.10-snug.36.7-chill.43.10-chill.26.8-chill.1.4"
  :elephant => "slack.34.13-slack.8.12-snug.51.16-slack.118.5-snug.34.57-chill.62.5"
  :giraffe  =>
    "snug.8.9-slack.18.7-snug.30.8-tight.41.10-tight.66.26-slack.74.5-snug.111.8-chill.116.3"
}
