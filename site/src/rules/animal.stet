// The animals that can be blown, and how many ties each one allows.

pub table Animal | title: Str | ties_allowed: Int {
  horse          | "Horse"    | 7
  goldfish       | "Goldfish" | 4
  swan           | "Swan"     | 4
  rabbit         | "Rabbit"   | 5
  elephant       | "Elephant" | 5
  giraffe        | "Giraffe"  | 7
}
