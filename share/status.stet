// How a job stands, as the screens show it. `tone` is the class of its badge.
pub table Status | label: Str   | tone: Literal | has_passed: Bool {
  open           | "Open"       | ""            | false
  claimed        | "Claimed"    | "claimed"     | false
  redo           | "To redo"    | "danger"      | false
  finished       | "To inspect" | "finished"    | false
  // A pole or a span that has passed is connected once everything back to the supply has too.
  passed         | "Passed"     | "success"     | true
  connected      | "Connected"  | "lit"         | true
  // These two say the same of a house.
  cut_off        | "Cut off"    | "cut-off"     | true
  ready          | "Ready"      | "lit"         | true
}
