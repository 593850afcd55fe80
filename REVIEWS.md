# Reviews

## 2027-01-09, at 11eaf3e
One small bug. I found no lost data, no wrong readiness, ranking or draft, and no way to see or change what isn't one's own.

### Bugs
**1. Stop helping is refused as out of date when nothing has changed since the person pressed Help.**
- Input: School span is open, and Salma has its screen open. Rafiq claims it, and her screen shows that, and offers Help. She presses Help, and is listed. She then presses Stop helping on the same screen, either five seconds or two hours later. Nobody has done anything in between.
- The right answer: she's no longer listed. The ticket says that a helper can stop while the job is claimed, and NOTES.md stops only a late press. Hers isn't late, since she had already acted on the claim, and the button appeared after it.
- What it did: it said "That wasn't saved, because this has changed since you opened it. Please check it and try again." She stayed listed, and a second press worked. This is how a gang would usually start, with the screen open while one of them claims the job.
- It does the same if the foreman edits the job's note while her screen is open. Help is stopped once, rightly, and then Stop helping is stopped for the same edit. If she opens the screen after the claim and nobody edits the job, both work at the first press.

To see it, give this to `stet eval src/main.stet`. It should print `[]`, and prints `["salma"]`.

    team = team_at_work(); tab = team.salma.open_tab("/jobs/4"); wait(2s); fixtures.act(team.rafiq, :claim_job, 4); wait(5s); tab.click("Help on School span"); wait(5s); tab.click("Stop helping on School span"); wait(5s); team.nasrin.send(Server.details.of_job(4)).helpers

### For the owner to decide
These look deliberate, but each could hurt someone. I tried each.
- **The recommendation can miss the best stretch while houses are unwired.** Take a span of 4 hours with ten unwired houses of 1 hour each, and a lone house of 4 hours. The board recommends the lone house, at 0.25 homes an hour, and rates the span's paths at 0.20. The span with all its houses would give 0.71. A path counts only the unwired house that it ends at, so only a work order's draft weighs them together.
- **Any of the crew can read the phone number of any house that's open,** by claiming it and handing it back. The history shows those two steps.
- **A house that's saved as a pole by mistake loses its phone number for good.** There's no warning, and changing it back doesn't restore the number.
- **One press of Help bars someone from ever passing that job,** even if they stop at once. If they later become the only inspector, nobody can pass it until there's another. NOTES.md has this as an open question.
- **Someone can take a workmate's name, and the screens can't tell the two apart.** Rafiq renamed himself "salma" and helped on Salma's job. It showed "salma" as both holder and helper, and "salma began helping on Ghat pole".
- **Someone who becomes an inspector while holding a job no longer has it in My work,** though nobody else can claim it until it's handed back.

### What I tried
- The built server against a model of my own, on ten random villages of 900 rounds each, with changes of role and kills. It agreed on every step that was accepted or refused, the helpers and "Helping with", readiness, hours left and the whole ranking. About 7,800 drafts matched a search of every set of homes, ties included, and so did each reason for having no draft.
- Villages of 2,000 jobs in three shapes: a line of 1,000 poles with a house on each, the same line with all its houses at the end, and one pole with 1,999 houses. With the jobs open, finished and cut off, no query took over 0.31 s.
- On the page: double clicks on Pass and Help, lost replies, a restart during Help, drafting and sending back while offline, and reloading or going back with a form half filled. Also an edit that meets another edit or a finish, a feeder that's removed under the form, and 500 random presses.
- Odd input: hours such as "1,5", "২" and "9,999", Bangla names, a blank phone number, and pages of a table that don't exist.
- Accounts: joining when already invited, inviting a member, withdrawing one, and restarting with a member's address as ADMIN_EMAIL.
- Pictures of the board, a job, Paths and People on a phone, and of a board of 400 jobs. This machine's browser drew Bangla as empty boxes, so I couldn't judge how Bangla names look.
