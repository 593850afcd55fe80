// What can happen to a job. `verb` goes between the person and the job, as in "Rafiq claimed Pole
// 4".
pub table Happening | verb: Str {
  added             | "added"
  edited            | "edited"
  removed           | "removed"
  claimed           | "claimed"
  handed_back       | "handed back"
  finished          | "finished"
  resumed           | "went back to work on"
  passed            | "passed"
  sent_back         | "sent back"
  reopened          | "reopened"
  began_helping     | "began helping on"
  stopped_helping   | "stopped helping on"
}
