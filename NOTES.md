# Notes

## Rules that always hold
Who may see and do what:
- A visitor, or someone who has joined and is waiting to be let in, sees nothing of the village and changes nothing in it. Everyone else sees every job, its history and the work order.
- Only the foreman lets people in and gives out roles, and needs no second person for that. "Let in as crew" lets in only someone who is still waiting and isn't disabled when the press arrives. Otherwise it changes nothing, and says so. A role from a person's menu is given whatever they are by then.
- Only the foreman adds, edits or removes a job, or drafts, issues or ends a work order.
- Only the crew and the foreman claim jobs, each for themselves, and a job has one holder at a time. Only its holder finishes it, and can take that back until it's inspected. They can hand it back, and the foreman can do that for them.
- Only the crew and the foreman help, each for themselves, and only on a job that someone else has claimed. That needs no approval, and one person can help on several jobs. Only a helper stops their own help, and only while the job is claimed. A helper takes none of the holder's steps.
- Only an inspector passes a job or sends it back, and only once it's finished. Only an inspector or the foreman reopens a job that has passed.
- Nobody passes their own work. A job is the work of everyone who ever claimed it or helped on it, even if they've since stopped or become an inspector. They can still send it back.

The jobs:
- A home is ready only when its own wiring and every job back to the supply have passed. Only a pass or a reopening changes which homes are ready.
- Reopening a job takes readiness from exactly the homes that it feeds, and changes neither its plan nor any other job. So those homes are ready again as soon as it passes again.
- Every job leads back to the supply, with no loop. Only the supply, a pole or a span feeds a job.
- Work that's finished or passed can't be moved to another feeder or turned into another kind of job.
- A job can be removed only while it's open and feeds nothing. Its number isn't used again.
- Starting or stopping help changes no job's stage or hours, and no path, work order or home's readiness. Helpers stay listed until the job is handed back or reopened, which clears the list.
- Every change to a job is recorded under the name of whoever made it. The record says truly what happened, and is never changed.
- In Add jobs, typing during a save never changes what the next job is offered. Once the job is saved, each field that was typed in or chosen from since the press keeps what it has, and the others show what they would have anyway.

A household's phone number:
- It's seen only by the foreman, the inspectors and whoever holds its job, until that passes. Claiming the house is enough, and helping on it isn't.
- Only the foreman changes it, and that isn't put in the history.
- It's lost only when the foreman clears it, replaces it or removes the job. So an edit that would turn its house into a pole or a span is refused whole, and says to clear the number first.

The work order:
- A draft stays within its hours, has every promised home and no job that was left out, and no other choice that does would make more homes ready.
- While either picker holds text that hasn't been picked, other than spaces, there's no draft to see or issue. The screen names the field, the text stays, and the draft comes back once it's picked or cleared. The pickers are locked while an order is being issued.
- The village has one order at most. Its homes are fixed when it's issued, and it counts one as ready exactly when the board does.
- Drafting, issuing or ending an order changes no job, and adds no line to the history.

## Other rules that a user would notice
Jobs and steps:
- An estimate is from 0.1 to 999 hours, in tenths.
- A home is "wired" only once its wiring has passed. One that's only finished is "to inspect".
- Jobs can be claimed and passed in any order, whether or not their feeder is done, and whether or not they're in the work order.
- Sending back and reopening need a reason, which the job shows until it passes. A job that's sent back returns to whoever finished it, and one that's reopened is free for anyone to claim.
- A press is stopped once if someone else has changed the job while the screen was open, unless that change brought a new button. Help and Reopen are new each time that they appear. Starting or stopping help stops nobody's press, so several people can press Help at once. Once someone's step is accepted, neither it nor any earlier change to that job stops their next press on that screen, whichever button it is.
- Help is on a job's screen, and Stop helping is wherever the job has its buttons. That screen lists the helpers after the holder, by their names now, in the order that they last started.
- Someone who is disabled or given another role keeps the jobs that they hold, until those are handed back. They stay listed as a helper too, and one who has become an inspector can still stop.
- The screens are in English. Names and notes can be in any script, but a phone number has to be in the digits 0 to 9.

Adding and editing:
- Pressing Add job selects the name, ready for the next one. A second press during the save is ignored, and a save that fails leaves the form as it is. Picking the feeder that's already showing doesn't count as choosing it, since a browser doesn't report that.
- If a job is finished while the foreman is editing it, the form puts back its kind and its feeder, and keeps the rest of the edit.
- A house can be renamed after it has passed, and only the history shows its old name.

Paths and My work:
- A finished job has no hours left, so a path that only waits for the inspector costs none, and ranks first. A claimed job, or one that was sent back, counts in full.
- A path runs from the supply to one job. It gains each home that would become ready if all of its jobs passed, which includes cut-off homes on its side branches.
- Of two paths that gain as much for each hour, the one with more homes comes first, and then the one that's first in the drawing.
- "Looking ahead" takes the best path ten times over. That needn't be the quickest way to light the whole village.
- My work offers the crew up to eight open jobs. The work order's come first, labelled and in the drawing's order, and then the others, in the order of the best path that each is on.
- My work shows an inspector the work order's jobs first, labelled. Among those, and among the rest, the job whose pass would make the most homes ready comes first.
- "Helping with" lists the claimed jobs that the person is helping on, each with its holder, in the drawing's order. It's hidden when it's empty.

The history:
- It comes ten lines at a time, newest first, both for the village and for one job. It's kept for good, and there's no limit on how many steps one person takes.
- Starting and stopping help each add a line, as in "Salma began helping on School span". Clearing the helpers adds none of its own.
- Anyone can change their own name, and two people may have the same one. A line of the history, or a work order, keeps the name that its maker had then and adds their new one, as in "Rafiq (now Rafiq Mia)". Lines from the first release have no saved name, and show only the new one.

A draft:
- The foreman gives the crew's hours, from 0.1 to 9,999 in tenths, and may pick promised homes and jobs to leave out. Each picker lists the first 50 that match what has been typed. A promise is ignored if its home is ready, or has been removed or turned into a pole or a span. So is the leaving out of a job that has passed or been removed.
- A draft is a set of homes that aren't ready. Its jobs are those from the supply to these homes that haven't passed, and its hours are what's left of those jobs, each counted once. A tie goes to fewer hours, and then to the draft with the first home in the drawing that only one of them has.
- It shows its homes, the hours used and spare, and its jobs with their numbers, in the drawing's order, divided into those to build and those to inspect.
- There's no draft if a promised home needs a job that was left out. The screen names the first such home in the drawing, and the first such job on the way to it from the supply. Otherwise, if the promised homes need more hours, it says how many they need. If no home fits, it says so.
- For 2,000 jobs, a draft takes about a second at most, whatever the hours.

An order:
- Issuing a draft replaces any other order. It's refused if the draft's homes, or the hours that it uses, have changed since the foreman saw it, and the new draft is shown. Ending an order is refused if it has been replaced or ended since they saw it.
- An order shows who issued it and when, the hours it was given, how many of its homes are ready, and its jobs and hours left. The board shows its progress above the recommendation, and can mark its jobs and homes in the drawing, in place of a path.
- It follows the village as it is now. One of its homes counts only while it's on the list as a house. A job that's reopened or moved onto the way to one of them joins it, even if that takes it over its hours, or the job was left out of the draft.
- It shows as done while all its homes are ready, and stays until it's ended or replaced, even through a restart. One with no homes left is done, with 0 of 0 ready.
