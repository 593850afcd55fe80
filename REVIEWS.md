# Reviews

## 2027-01-09, at 11eaf3e
One small bug. I found no lost data, no wrong readiness, ranking or draft, and no way to see or change what isn't one's own.

### Bugs
**1. Stop helping is refused as out of date when nothing has changed since the person pressed Help.**
- Input: School span is open, and Salma has its screen open. Rafiq claims it, and her screen shows that, and offers Help. She presses Help, and is listed. She then presses Stop helping on the same screen, either five seconds or two hours later. Nobody has done anything in between.
- The right answer: she's no longer listed. The ticket says that a helper can stop while the job is claimed, and NOTES.md stops only a late press. Hers isn't late, since she had already acted on the claim, and the button appeared after it.
- What it did: it said "That wasn't saved, because this has changed since you opened it. Please check it and try again." She stayed listed, and a second press worked. This is how a gang would usually start, with the screen open while one of them claims the job.
- It does the same if the foreman edits the job's note while her screen is open. Help is stopped once, rightly, and then Stop helping is stopped for the same edit. If she opens the screen after the claim and nobody edits the job, both work at the first press.

To see it, give this to `stet eval src/main.stet`. It should print `[]`, and prints `["salma"]`.

    team = team_at_work(); tab = team.salma.open_tab("/jobs/4"); wait(2s); fixtures.act(team.rafiq, :claim_job, 4); wait(5s); tab.click("Help on School span"); wait(5s); tab.click("Stop helping on School span"); wait(5s); team.nasrin.send(Server.details.of_job(4)).helpers

### For the owner to decide
These look deliberate, but each could hurt someone. I tried each.
- **The recommendation can miss the best stretch while houses are unwired.** Take a span of 4 hours with ten unwired houses of 1 hour each, and a lone house of 4 hours. The board recommends the lone house, at 0.25 homes an hour, and rates the span's paths at 0.20. The span with all its houses would give 0.71. A path counts only the unwired house that it ends at, so only a work order's draft weighs them together.
- **Any of the crew can read the phone number of any house that's open,** by claiming it and handing it back. The history shows those two steps.
- **A house that's saved as a pole by mistake loses its phone number for good.** There's no warning, and changing it back doesn't restore the number.
- **One press of Help bars someone from ever passing that job,** even if they stop at once. If they later become the only inspector, nobody can pass it until there's another. NOTES.md has this as an open question.
- **Someone can take a workmate's name, and the screens can't tell the two apart.** Rafiq renamed himself "salma" and helped on Salma's job. It showed "salma" as both holder and helper, and "salma began helping on Ghat pole".
- **Someone who becomes an inspector while holding a job no longer has it in My work,** though nobody else can claim it until it's handed back.

### What I tried
- The built server against a model of my own, on ten random villages of 900 rounds each, with changes of role and kills. It agreed on every step that was accepted or refused, the helpers and "Helping with", readiness, hours left and the whole ranking. About 7,800 drafts matched a search of every set of homes, ties included, and so did each reason for having no draft.
- Villages of 2,000 jobs in three shapes: a line of 1,000 poles with a house on each, the same line with all its houses at the end, and one pole with 1,999 houses. With the jobs open, finished and cut off, no query took over 0.31 s.
- On the page: double clicks on Pass and Help, lost replies, a restart during Help, drafting and sending back while offline, and reloading or going back with a form half filled. Also an edit that meets another edit or a finish, a feeder that's removed under the form, and 500 random presses.
- Odd input: hours such as "1,5", "২" and "9,999", Bangla names, a blank phone number, and pages of a table that don't exist.
- Accounts: joining when already invited, inviting a member, withdrawing one, and restarting with a member's address as ADMIN_EMAIL.
- Pictures of the board, a job, Paths and People on a phone, and of a board of 400 jobs. This machine's browser drew Bangla as empty boxes, so I couldn't judge how Bangla names look.

## 2027-01-09, a second review, at 13f5b28
Two new bugs, both in the foreman's forms, and another way to meet the bug above, which is still there. I found nothing wrong in the server. Give each indented line to `stet eval src/main.stet`.

### Bugs
**1. On a slow connection, Add jobs offers the wrong feeder, so a home can be marked Ready before its pole is built.**
- Input: every request takes a second. On Add jobs, the foreman adds Bazar pole, the house Amena, and then Lane pole. While Lane pole is being saved, they type the next name, Jamal. They wait for "Added Lane pole as job 3", press Add job, and go on to add Kamal.
- The right answer: Jamal and Kamal are fed from Lane pole. The screen says "Each pole or span that you add is offered as the next job's feeder", and that's what happens if the name is typed after the reply.
- What it did: the form kept "Jamal", but offered Bazar pole, with no warning, and both houses were saved under that. Once Bazar pole and Jamal had passed, Jamal was Ready while Lane pole was still open. It should have been Cut off. The Fed from field does show Bazar pole, so only a foreman who checks it each time would notice.
- The kind can be wrong too. After Bazar pole and Lane span, a "Lane pole" that was typed early was saved as a house on Bazar pole.

I saw both in Chromium, against the built server. This should print `"Lane pole"`, and prints `"Bazar pole"`.

    team = team_at_work(); tab = team.foreman.open_tab("/jobs/new?from=1"); tab.type("Name", "Lane pole"); tab.type("Estimated hours", "3"); tab.set_network(:late_request(2s)); tab.click("Add job"); tab.type("Name", "Jamal"); wait(10s); tab.type("Estimated hours", "2"); tab.click("Add job"); wait(10s); fixtures.row_for(team.foreman, 15).feeder_name

**2. A draft ignores a promised home or a left-out job that's typed in but not picked, and doesn't say so.**
- Input: the foreman enters 7 hours, types "School span" under "Jobs to leave out", whose hint is "Name or number", and presses Draft and then Issue. They don't pick it from the list or press Enter.
- The right answer: an order for Babul and Ghat pole, as when it's picked, or else a message that it hasn't been picked. NOTES.md says that a draft keeps to its promises and the jobs left out, and the form looks filled in.
- What it did: it drafted and issued an order to build School span, while the field still read "School span". In the same way, "Clinic" under "Promised homes" gave a draft without the clinic, in Chromium. Leaving the field by Tab doesn't pick it either.

This should have no School span, and prints `["School span", "Ghat pole"]`.

    team = team_at_work(); tab = team.foreman.open_tab("/order"); tab.type("Crew's hours", "7"); tab.type("Jobs to leave out", "School span"); tab.click("Draft"); wait(2s); tab.click("Issue this order"); wait(2s); tab.texts(test_tabs.css(".issued .to-build a"))

**3. The first review's bug isn't only about helping: Claim is refused after one's own Reopen.**
- Input: the foreman has Babul's screen open while it's claimed, finished and passed. They reopen it there, and then press Claim. Nobody has done anything in between.
- The right answer: they hold it, since the latest change was their own.
- What it did: it said "this has changed since you opened it". A second press worked.

This should print `"Foreman"`, and prints `""`.

    team = team_at_work(); tab = team.foreman.open_tab("/jobs/3"); wait(2s); team.complete(3); wait(5s); tab.click("Reopen Babul"); tab.type("What's wrong?", "Storm"); tab.click("Reopen"); wait(5s); tab.click("Claim Babul"); wait(5s); fixtures.row_for(team.foreman, 3).worker

### For the owner to decide
- **Looking at a job from a draft loses the draft.** After a press on one of its jobs and then Back, the hours and the promised homes are empty, and have to be entered again.
- **Sorting Paths by the most homes an hour puts the best path last,** if that one only needs inspecting. The screen's usual order is right.

### What I tried
- Upgrades: data from the builds of 15d8a67, da6d22c and 2aeffca, taken through each in turn, and from the first and the last straight to today's. Jobs, totals, paths, a phone number, sessions and an order were kept, and Help worked on an old claim. Going back a release is refused with a reason.
- Saved data: a second server on the same folder is refused, and so is a journal that's missing, empty or has a changed byte. One that's cut in half starts without what was cut, and warns only in the log.
- Typing during a slow save in Add jobs, the phone form and Invite. A reason that's being written while its job is taken back or reopened, and a job that's removed under its screen.
- In Chromium: a phone set to Bangla, with hours in Bangla digits, and names with markup, line breaks, NUL, emoji and right-to-left marks. Also Zoom to the path and a picker at 2,000 jobs, and an open screen whose user loses the job or is disabled.
- Searching the table of jobs, inviting one address twice in different cases, a disabled person's invitation, and calls from another site, which were refused.
- Thirty boards at once at 2,000 jobs took 0.3 s. At 10,000 jobs, the board took 1.1 s, a draft 0.3 s and Paths 5.7 s.
- Not tried: `stet release` and its backup script, and real mail. This machine still has no Bangla font.
