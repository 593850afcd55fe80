// How a job stands, as the screens show it. `tone` is the class of its badge.
pub table Status | label: Str   | tone: Literal {
  open           | "Open"       | ""
  claimed        | "Claimed"    | "claimed"
  redo           | "To redo"    | "danger"
  finished       | "To inspect" | "finished"
  // A pole or a span that has passed is connected once everything back to the supply has too.
  passed         | "Passed"     | "success"
  connected      | "Connected"  | "lit"
  // These two say the same of a house.
  cut_off        | "Cut off"    | "cut-off"
  ready          | "Ready"      | "lit"
}
