# Notes

## Open questions
None.

## Rules that always hold
Who may see and do what:
- A visitor, or someone who has joined and is waiting to be let in, sees nothing of the village and changes nothing in it.
- The crew, the inspectors and the foreman see every job and its history, and the work order.
- A household's phone number is seen only by the foreman, the inspectors and whoever holds its job, until that passes. Claiming the house is enough, and needs nobody's approval. A helper doesn't see it. Only the foreman changes it, and that isn't put in the history.
- Only the foreman lets people in and gives out roles, and needs no second person to make an inspector.
- "Let in as crew" lets in only someone who is still waiting and isn't disabled when the press arrives. Otherwise it changes nothing, and says so. A role from a person's menu is given whatever they are by then.
- Only the foreman adds, edits or removes a job.
- Only the foreman drafts, issues or ends a work order.
- Only the crew and the foreman claim jobs, each for themselves, so an inspector does no wiring. Only whoever holds a job finishes it. They can hand it back, and the foreman can do that for them.
- Only the crew and the foreman start helping on a job, each for themselves, and only while someone else has it claimed. Only a helper stops their own help, and only while the job is claimed.
- Being a helper doesn't let anyone finish a job, take back its finishing or hand it back.
- Only an inspector passes a job or sends it back, and only once it's finished. The foreman doesn't inspect.
- Only an inspector or the foreman reopens a job that has passed.

The work:
- Nobody passes their own work. A job is the work of everyone who ever claimed it or helped on it, even if they've since become an inspector. That holds after they've stopped helping, or the list was cleared. They can still send it back.
- A job has one holder at a time, and nobody can claim it from under them.
- Starting or stopping help changes no job's stage or hours, and no path, work order or home's readiness.
- Helpers stay listed when a job is finished, taken back, sent back or passed. Handing it back or reopening it clears the list, so whoever claims it next starts with none.
- A home is ready only when its own wiring and every job back to the supply have passed.
- Reopening a job takes readiness from exactly the homes that it feeds, and changes neither its plan nor any other job. So those homes are ready again as soon as it passes again.
- Only a pass or a reopening changes which homes are ready.
- Every job leads back to the supply. No line runs in a loop. Only the supply, a pole or a span feeds a job, and never a house.
- Work that's finished or passed can't be moved to another feeder or turned into another kind of job.
- Typing in Add jobs during a save never changes the kind or the feeder that the next job is offered.
- A household's phone number is lost only when the foreman clears it, replaces it or removes the job. So an edit that would turn a house with a number into a pole or a span is refused whole, and says to clear the number first.
- A job can be removed only while it's open and feeds nothing. Its number isn't used again.
- Every change to a job is recorded under the name of whoever made it. The record says truly what happened, and is never changed.

The work order:
- A draft stays within its hours, its promises and the jobs left out, and no other choice that does would make more homes ready.
- No order is issued while its form holds a name that hasn't been picked.
- The village has one order at most. Its homes are fixed when it's issued.
- An order counts a home as ready exactly when the board does.
- Drafting, issuing or ending an order changes no job, and adds no line to the history.

## Other rules that a user would notice
- A home is "wired" only once its wiring has passed. "Cut off" marks one whose own wiring has passed while a job between it and the supply hasn't. One that's only finished is "to inspect".
- A finished job has no hours left, so a path that only waits for the inspector costs none, and ranks first. A claimed job, or one that was sent back, counts in full.
- A path runs from the supply to one job. It gains each home that would become ready if all of its jobs passed, which includes cut-off homes on its side branches. It doesn't count the unwired houses along it, but only one that it ends at.
- A path is listed only if its last job gains a home. Of two that gain as much for each hour, the one with more homes comes first, and then the one that's first in the drawing.
- "Looking ahead" takes the best path ten times over. That's a guide, and needn't be the quickest way to light the whole village.
- My work offers the crew up to eight open jobs. The work order's come first, labelled and in the drawing's order, and then the others, in the order of the best path that each is on.
- My work shows an inspector the work order's jobs first, labelled. Among those, and among the rest, the job whose pass would make the most homes ready comes first.
- Jobs can be claimed and passed in any order, whether or not their feeder is done, and whether or not they're in the work order.
- An estimate is from 0.1 to 999 hours, in tenths.
- Sending back and reopening need a reason. A job that's sent back returns to whoever finished it, and one that's reopened is free for anyone to claim. It shows the reason until it passes.
- A house can be renamed after it has passed, and only the history shows its old name.
- Anyone can change their own name, and two people may have the same one. A line of the history keeps the name that its maker had then, and adds their new one, as in "Rafiq (now Rafiq Mia)". Lines from the first release have no saved name, and show only the new one.
- The history comes ten lines at a time, newest first, both for the village and for one job.
- There's no limit on how many steps one person takes, and the history is kept for good.
- A press is stopped once if someone else has changed the job while the screen was open, unless that change brought a new button. Once someone's step is accepted, neither it nor any earlier change to that job stops their next press on that screen, whichever button it is.
- Whoever finished a job can take that back until it's inspected.
- Someone who is disabled or given another role keeps the jobs that they hold, until those are handed back. They stay listed as a helper too, and one who has become an inspector can still stop.
- Pressing Add job selects the name, ready for the next one, and the form can be filled in during the save. A second press meanwhile is ignored. Once the job is saved, each field that was typed in or chosen from since the press keeps what it has, and the others show what they would have without that. Picking the feeder that's already showing doesn't count as choosing, since a browser doesn't report it. A save that fails leaves the form as it is.
- If a job is finished while the foreman is editing it, the form puts back its kind and its feeder, and keeps the rest of the edit.
- The screens are in English. Names and notes can be in any script, but a phone number has to be in the digits 0 to 9.

Helping:
- Help is on a job's screen. It needs nobody's approval, and one person can help on several jobs. Stop helping is there too, and wherever a job is listed with its buttons.
- A job's screen lists its helpers after its holder, by their names now, in the order that they started. Someone who stops and starts again goes to the end.
- My work has "Helping with": the claimed jobs that the person is helping on, each with its holder, in the drawing's order. It's hidden when it's empty.
- Starting and stopping each add a line to the history, as in "Salma began helping on School span" and "Salma stopped helping on School span". Clearing the list adds no line of its own.
- A press isn't refused just because someone has started or stopped helping since the screen was drawn, so several people can press Help at once. Any other change to the job stops a late Help or Stop helping, as it does every step.

A draft:
- The foreman gives the crew's hours, from 0.1 to 9,999 in tenths, and may pick promised homes and jobs to leave out. A promise is ignored if its home is ready, or has been removed or turned into a pole or a span. So is the leaving out of a job that has passed or been removed. Each picker lists the first 50 that match what has been typed.
- While either picker holds text that hasn't been picked, other than spaces, there's no draft to see or issue. The screen names the field and says to pick from the list or clear it, and the text stays. A draft that was asked for comes back once that's done. The pickers are locked while an order is being issued.
- A draft is a set of homes that aren't ready. Its jobs are those from the supply to these homes that haven't passed, and its hours are what's left of those jobs, each counted once.
- It has as many homes as the hours allow, with every promised home and no job that was left out. A tie goes to fewer hours, and then to the draft with the first home in the drawing that only one of them has.
- It shows its homes, the hours used and spare, and its jobs with their numbers, in the drawing's order, divided into those to build and those to inspect.
- There's no draft if a promised home needs a job that was left out. The screen names the first such home in the drawing, and the first such job on the way to it from the supply. Otherwise, if the promised homes need more hours, it says how many they need. If no home fits, it says so.
- For 2,000 jobs, a draft takes about a second at most, whatever the hours.

An order:
- Issuing a draft replaces any other order. It's refused if the draft's homes, or the hours that it uses, have changed since the foreman saw it, and the new draft is shown. Ending an order is refused if it has been replaced or ended since they saw it.
- An order shows who issued it and when, the hours it was given, how many of its homes are ready, and its jobs and hours left. It keeps the name that its issuer had then, as a line of the history does.
- One of its homes counts only while it's on the list as a house.
- Its jobs and hours follow the village as it is now. So a job that's reopened or moved onto the way to one of its homes joins it, even if that takes it over its hours, or the job was left out of the draft.
- It shows as done while all its homes are ready, and stays until it's ended or replaced, even through a restart. One with no homes left is done, with 0 of 0 ready.
- The board shows its progress above the recommendation, and can mark its jobs and homes in the drawing, in place of a path.
