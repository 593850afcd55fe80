# Notes

## Open questions
Each says what the app does until the owner decides otherwise.
- **Is a home "wired" before its wiring has passed?** No. "Cut off" marks a home whose own wiring has passed while a job between it and the supply hasn't. One that's only finished is "to inspect".
- **Does a finished job have hours left?** No. So a path that only waits for the inspector costs no hours, and ranks first. A claimed job, or one that was sent back, counts in full.
- **Whose work is a job that changed hands?** It's the work of everyone who ever claimed it, so none of them may pass it, even after becoming an inspector.
- **May the foreman inspect, or an inspector do wiring?** No to both. The foreman may do wiring.
- **May one house feed another?** No. Only the supply, a pole or a span feeds a job.
- **Should claiming a house be enough to see its phone number?** It is. So any of the crew can read an open house's number by claiming it and handing it back, though the history shows that they did. A script can read every open house's in seconds. The alternative is for the foreman to approve each claim first.
- **Should a foreman be able to make an inspector single-handed?** They can. So a foreman can invite a second address of their own as an inspector, and pass their own wiring. The alternative is to need a second person's approval.
- **May a house be renamed after it has passed?** Yes, to correct it. So the foreman can give a ready house the name of one that's cut off, and only the history shows it. The alternative is to have it reopened first.
- **May two people have the same name?** Yes. Their lines in the history then look alike, even if one took the name on purpose. The alternative is that only the foreman changes the name of someone who has been let in.
- **Should there be a limit on how many steps one person takes?** There's none. The history is kept for good in the server's memory, so one of the crew could fill that with a script, unless they're disabled in time.
- **Should a path count the unwired houses along it?** No, only one that it ends at. So a pole with twenty unwired houses ranks no higher than a pole with one. The alternative is to count them, along with their hours.
- **Should the screens be in Bangla?** They're in English. Names and notes can be in any script, but a phone number has to be in the digits 0 to 9.

## Rules that always hold
Who may see and do what:
- A visitor, or someone who has joined and is waiting to be let in, sees nothing of the village and changes nothing in it.
- The crew, the inspectors and the foreman see every job and its history.
- A household's phone number is seen only by the foreman, the inspectors and whoever holds its job, until that passes. Only the foreman changes it, and that isn't put in the history.
- Only the foreman lets people in and gives out roles.
- Only the foreman adds, edits or removes a job.
- Only the crew and the foreman claim jobs, each for themselves. Only whoever holds a job finishes it. They can hand it back, and the foreman can do that for them.
- Only an inspector passes a job or sends it back, and only once it's finished.
- Only an inspector or the foreman reopens a job that has passed.

The work:
- Nobody passes their own work.
- A job has one holder at a time, and nobody can claim it from under them.
- A home is ready only when its own wiring and every job back to the supply have passed.
- Reopening a job takes readiness from exactly the homes that it feeds, and changes neither its plan nor any other job. So those homes are ready again as soon as it passes again.
- Only a pass or a reopening changes which homes are ready.
- Every job leads back to the supply. No line runs in a loop, and no house feeds another job.
- Work that's finished or passed can't be moved to another feeder or turned into another kind of job.
- A job can be removed only while it's open and feeds nothing. Its number isn't used again.
- Every change to a job is recorded under the name of whoever made it. The record says truly what happened, and is never changed.

## Other rules that a user would notice
- A path runs from the supply to one job. It gains each home that would become ready if all of its jobs passed, which includes cut-off homes on its side branches.
- A path is listed only if its last job gains a home. Of two that gain as much for each hour, the one with more homes comes first, and then the one that's first in the drawing.
- "Looking ahead" takes the best path ten times over. That's a guide, and needn't be the quickest way to light the whole village.
- My work offers the crew up to eight open jobs, in the order of the best path that each is on. It shows an inspector first the job whose pass would make the most homes ready.
- Jobs can be claimed and passed in any order, whether or not their feeder is done.
- An estimate is from 0.1 to 999 hours, in tenths.
- Sending back and reopening need a reason. A job that's sent back returns to whoever finished it, and one that's reopened is free for anyone to claim. It shows the reason until it passes.
- Anyone can change their own name. A line of the history keeps the name that its maker had then, and adds their new one, as in "Rafiq (now Rafiq Mia)". Lines from the first release have no saved name, and show only the new one.
- The history comes ten lines at a time, newest first, both for the village and for one job.
- Whoever finished a job can take that back until it's inspected.
- Someone who is disabled or given another role keeps the jobs that they hold, until those are handed back.
- If a job is finished while the foreman is editing it, the form puts back its kind and its feeder, and keeps the rest of the edit.
