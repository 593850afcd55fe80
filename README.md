# Next Homes to Light

A work board for a village wiring crew. The foreman lists poles, cable spans and house wiring, each with its hours and the job that feeds it. The crew claim and finish jobs, and help on each other's, and an inspector passes them or sends them back. The board draws the lines from the supply, marks the homes that are wired but cut off, and recommends the path that lights the most homes for each hour of work left. The foreman can also give the crew a work order, for the most homes that their hours can light.

    ADMIN_EMAIL=you@example.com ADMIN_PASSWORD=… stet run --watch

Open http://127.0.0.1:8081, and sign in with those as the foreman. Others join, or are invited, and the foreman gives them their roles under People. `stet run` prints the mail that it would send. It and the tests need Node 22.15 or later, and the tests also use Chromium and Python 3.

NOTES.md has the rules and any open questions. Start reading at src/state.stet for the data and its rules, src/access.stet for who may do what, src/readiness.stet for what makes a home ready, src/network.stet and src/ranking.stet for the sums, and src/drafting.stet and src/progress.stet for the work order. The screens are in site/src/.

## What's proved
The proofs are about the server, and about calls that return. They take the word of Stet's store and sign-in code. What the page does with the server's answers is only tested, and it may stop a press that the server would accept.

For every change that the server saves, even by code that's added later:
- No account passes a job that it has ever claimed or helped on. Nothing stops a foreman from giving one person two accounts.
- Each step is taken in order, by someone in the right role. Only the foreman changes the list of jobs or a phone number.
- A phone number goes when its job is removed. Otherwise it's changed or cleared only by itself, and never along with a job, the order or another number. A house that has one can't become a pole or a span.
- People start and stop only their own help, and only while the job is claimed. Only the crew and the foreman start, and each joins the end of the list. Otherwise the list stays as it is until the job is open again. Clearing it then isn't proved, but is checked on every call.
- Starting or stopping help changes no job's plan, stage or holder, no other job, no work order and no home's readiness.
- Reopening a job takes readiness from exactly the homes that it feeds, and changes neither its plan nor any other job.
- Only a pass or a reopening changes which homes are ready, so no edit to the list can. A home is known here by its job's number, and the foreman can still change its name.
- A job's feeder is the supply, or a pole or a span on the list. A job is only ever given a feeder that leads back to the supply. Finished or passed work keeps its feeder and its kind.
- A job is removed only while it's open and feeds nothing, and its number is never used again.
- Every change to a job adds one line to the history, but changing a phone number adds none. The line says what happened, to which job, when, and who did it, under the name that they had then. It has a reason just when the job was sent back or reopened. No other line is added, and none is ever changed.
- Only the foreman issues or ends a work order, and that changes no job and adds no line to the history. What was issued is never edited, and a new order replaces it under a new number.

For what the server does today:
- The server accepts a step, such as Claim, Finish or Pass, exactly when that person may take it and saw the job as it is now, apart from who is helping. The step leaves that job at the right stage. Help adds the caller to its helpers, and Stop helping takes just them off. Reopen takes readiness from just the homes of the job that was asked for.
- A home is marked Ready exactly when its own wiring and every job back to the supply have passed. It's marked Cut off exactly when its own wiring has passed and one of those jobs hasn't. That holds for the board's drawing, the table of jobs and a job's screen.
- The board and the table have every job once, and the board's counts of ready and cut-off homes agree with its marks. A job's screen lists just the homes that it feeds.
- The board recommends a path until every home is ready. Its hours and its number of homes are right, and no other path gains more homes for each hour. A path runs from the supply to one job, so it includes the wiring of one house at most. Wiring several houses on one line can beat it, and only a work order's draft looks for that.
- Only the foreman gets a draft. It stays within its hours, has every promised home that isn't ready, and needs no job that was left out. No other such choice has more homes, or as many for fewer hours. Its hours used and spare are right. When there's no draft, the reason that's given is true, and so are the home and job that it names or the hours that it asks for.
- An order is issued only if the homes and hours that the foreman saw are still those of such a draft. It's saved with those homes, the hours given, the issuer's account and the time. End is accepted exactly when the foreman names the current order.
- On the board and on its own screen, an order counts just those of its homes that are on the list as houses. It counts one as ready by the same rule as the board's marks, and is done exactly when they all are. Its jobs are just those from the supply to its homes that haven't passed, and its hours are what's left of them.
- "Let in as crew" is accepted only for someone who is waiting and isn't disabled. That it then makes them crew is only tested.
- Every query about the village refuses someone who is waiting.
- Setting, changing or clearing a household's phone number makes no difference to what any query about the village tells someone who may not see it, even in a refusal. src/privacy.stet lists those queries, and a new one has to be added there. One function alone can read a number, and it gives that only to the foreman, an inspector or the job's holder. Any of the crew can become the holder of an open job by claiming it.

For every network, in the functions that rank its paths:
- A path is listed just if its last job gains a home, and only once. Each has the right jobs, hours and homes. They're in order of homes for each hour, with ties as NOTES.md has them.
- "Looking ahead" takes the best path each time, counts no job or home twice, and stops early only once every home is lit.

For every network, in the function that drafts an order:
- Passing a draft's jobs makes all of its homes ready. No other jobs at all, within the same hours, promises and jobs left out, would make more homes ready.

## What's checked as it runs
- That the walk which orders the jobs gives each a place, once and after its feeder. If it didn't, the query would fail, and show no wrong mark.
- That in the drawing's order each job is followed by all that it feeds, which a draft relies on. If it weren't, drafting would fail, and give no wrong draft.
- That whoever claims a job or starts helping on it is counted among those who worked on it, which the proof about passing relies on. If they weren't, the step would fail, and save nothing.
- That a job which is handed back or reopened has no helpers left, and that a job's holder is never among its helpers. Otherwise the step would fail, and save nothing.
- That only the foreman sets someone else's name.
- The rules about feeders, on rows that another release saved. The other rules are about changes, and say nothing of such rows.

## What's only tested
src/routes.tests compares the server with a plain model of NOTES.md, on generated actions. That and the other tests cover:
- That a valid addition, edit, removal or phone number is accepted and saved as it was given, that those who may see a number do, and that the reason which is saved is the one that was typed.
- The other statuses and totals, the history as it's listed, with its pages and the names that it shows, My work, each path's title and rate, which jobs and homes the board marks for a path, and the way from the ranking to the rest of the Paths screen.
- The jobs that a cut-off home is said to be waiting for.
- The helpers' names on a job's screen, "Helping with", and that the paths are the same after someone helps.
- That a tie between drafts goes to the first home in the drawing. src/drafting.tests compares drafts with a search of every set of homes.
- That a draft which hasn't changed can be issued, the name that's shown for its issuer, and the lists of homes and jobs that are made from a draft or an order for its screen.
- The order of the drawing, and all that the page does with the server's answers.
- That visitors see nothing, and that only the foreman lets people in and gives out roles.
- That no mutation's reply gives away a phone number, to the rest of the crew or to someone who once held the job.
- On the page, with drawn cases: what Add jobs shows after typing during a save, that a name which isn't picked stops a draft, and just which changes stop a press on a job's screen.
- Edits from screens that are out of date, lost replies, crashes and restarts.
- People acting at once. The gate runs each of nine races about 200 times, with the callers arriving at different moments.
- A village of 2,000 jobs, whose board took the server 0.04 s, and whose Paths screen took 0.2 s. My work took 0.04 s for someone who was helping on nearly all of them. A draft took the server at most 0.05 s, whatever the hours, and one of all 2,000 jobs was on the screen in 0.4 s. Those times grow with the square of the number of jobs. So does a draft's memory, which would pass a request's limit of 256 MiB at about 11,000 unlit homes. It worked with 10,000.

## Stet's parts
The page uses the look, data_table, zoomable, dialog, toasts, tabs, menus, combobox's MultiSelect, relative_time, avatar and icons. It leaves these:
- tree_view, since the drawing has to show spans, poles and lit houses, and the table of jobs already lists them line by line.
- data_table for a work order's homes and jobs, since those are plain lists that are read whole, in the drawing's order.
- combobox for choosing a feeder, since that's usually filled in already, and a phone's own picker needs no typing.
- panes, since the board becomes one column on a phone, and tooltips, since a phone has no pointer to rest.

## Putting it online
For a hosting service, run `stet release --verify --target x86_64-linux-gnu` and then `stet deploy docker`, which adds a Dockerfile and out/backup. Ship everything in out/, and give it these settings. `stet doc DEPLOY BACKUPS` has the rest.
- HOST=0.0.0.0 serves other machines, and PORT is 8080 by default. HOSTS lists the names that people call it by, separated by commas, such as notes.example.com or a router's nas.lan or nas.fritz.box. The server refuses any other, apart from an address or a local name such as localhost.
- STET_BEHIND_PROXY=https says that a proxy in front of it handles TLS. With no proxy, as on a local network, set it to `none`. Passwords and cookies then travel unencrypted.
- DATA is the folder that it saves in, which has to be on a disk that lasts. After the first start, set DATA_THERE=1, so that it won't start empty if that disk is missing. Back it up with `out/backup --from FOLDER --to NEW_FOLDER`, and never with cp.
- ADMIN_EMAIL and ADMIN_PASSWORD add a foreman. Use an address that's yours, since its mail can reset the password. If no foreman can sign in, a new address adds another. Foremen can demote or disable each other.
- SMTP is the mail relay's HOST:PORT, and SMTP_LOGIN is user:password@HOST if it needs a login. MAIL_FROM is the sender's address, and SITE_URL is where a mail's links lead.
