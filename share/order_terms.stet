// What the foreman asks of a work order's draft.
import ./plans { Hours, JobId }

pub type CrewHours = Hours
  where 1 <= it.units <= 99_990, "Enter from 0.1 to 9,999 hours, in tenths."

pub data OrderTerms { hours: CrewHours, promised: List<JobId> = [], left_out: List<JobId> = [] }
