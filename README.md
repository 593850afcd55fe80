# Next Homes to Light

This is a work board for a crew that's wiring a village. The foreman lists the poles, cable spans and houses, each with its hours and the job that feeds it. The crew claim and finish those jobs, and an inspector passes them or sends them back. The board draws the lines from the supply, marks the homes that are wired but still cut off, and recommends the path that lights the most homes for each hour of work left. The foreman can also issue a work order, for the most homes that the crew's hours can light.

## Take one home to Ready
You need Stet, and Node 22.15 or later. Start the server from this folder:

    ADMIN_EMAIL=foreman@example.com ADMIN_PASSWORD=light-the-village stet run --watch

It saves in data/, and prints its mail in the terminal. You'll play three people. To change between them, press your name at the top of the page, and then **Sign out**.

1. **List the jobs.** Open http://127.0.0.1:8081, and sign in with that address and password. Press **Add the first job**, and add these four.

   | Kind | Name | Fed from | Estimated hours |
   |-|-|-|-|
   | Pole | Bazar pole | The supply | 3 |
   | House wiring | Amena | Bazar pole (no. 1) | 2 |
   | Cable span | School span | Bazar pole (no. 1) | 4 |
   | House wiring | Chandni | School span (no. 3) | 1 |

2. **Read the recommendation.** Open **Board**. It shows 0 of 2 homes ready, and 10 h of work left. Under "Light these next" it says "1 home for 5 h", and lists Bazar pole and Amena. Chandni's path ranks second, since it takes 8 h.
3. **Join twice.** Sign out, and press **Create an account**. Join as Rafiq, with rafiq@example.com and the same password, and enter the code that the terminal prints. The page says "The foreman hasn't let you in yet." Sign out, and join in the same way as Nasrin, with nasrin@example.com.
4. **Let them in.** As the foreman, open **People**. Press **Let in as crew** beside Rafiq, and choose **Make inspector** from the menu beside Nasrin.
5. **Do the work.** As Rafiq, open **My work**. Press **Claim** and then **Finish**, for both Amena and Bazar pole. The board now counts 2 jobs to inspect, and recommends "1 home, once inspected".
6. **Inspect the house.** As Nasrin, open **My work**, and press **Pass** for Amena. The board marks her house Cut off, because its pole hasn't passed.
7. **Inspect the pole.** Pass Bazar pole too. Amena's house is now lit in the drawing, and the board shows 1 of 2 homes ready. It recommends Chandni next, as "1 home for 5 h".

NOTES.md has the rest of the rules, and AGENTS.md is for whoever changes the code.

## What's proved
`stet prove --thorough` checks the proofs. They're about the server and about calls that return, and they take the word of Stet's store and sign-in code. The page is only tested, and it may stop a press that the server would accept. A point that begins *Always* covers every change that the server saves, even by code that's added later. The others are about today's code.

**The brief's three rules**
1. A home is marked Ready exactly when its own wiring and every job back to the supply have passed. That holds for the board, the table of jobs and a job's screen.
2. *Always:* No account passes a job that it has ever claimed or helped on. Nothing stops a foreman from giving one person two accounts.
3. *Always:* Reopening a job takes readiness from exactly the homes that it feeds, and changes neither its plan nor any other job.

**Jobs and the board**
- *Always:* Only the foreman changes the list of jobs, and no edit to it changes which homes are ready. The foreman can still change a home's name.
- *Always:* A job is only given a feeder that leads back to the supply, and never a house. Finished or passed work keeps its feeder and its kind. A job is removed only while it's open and feeds nothing, and its number isn't used again.
- A home is marked Cut off exactly when its own wiring has passed and a job on its way from the supply hasn't. The board and the table have every job once, and the board's counts of ready and cut-off homes agree with its marks. A job's screen lists just the homes that it feeds.

**Steps, helping and the history**
- *Always:* Steps are taken in sequence, by someone in the right role. People start and stop only their own help, while the job is claimed, and that changes no job's plan, stage or holder, no work order and no home's readiness.
- The server accepts a step exactly when that person may take it and saw the job as it is now, apart from who is helping. The step leaves the job at the right stage.
- *Always:* Each change to a job adds one line to the history, which says what happened, when, and who did it. No other line is added, and none is changed.

**The recommendation**
- The board recommends a path until every home is ready. Its hours and its number of homes are right, and no other path gains more homes for each hour. A path includes the wiring of one house at most, so wiring several on one line can beat it. Only a work order's draft looks for that.
- The function that ranks the paths lists just those whose last job gains a home, once each and in order, with the right jobs, hours and homes. The one behind "Looking ahead" takes the best path each time, and counts nothing twice.

**The work order**
- *Always:* Only the foreman issues or ends an order. That changes no job, and what was issued is never edited.
- Only the foreman gets a draft. It stays within its hours, has every promised home that isn't ready, and needs no job that was left out. No other such choice has more homes, or as many for fewer hours. When there's no draft, the reason that's given is true.
- An order is issued only if the homes and hours that the foreman saw are still those of such a draft. It counts a home as ready by the board's rule, and its jobs and hours left are right.

**Access and phone numbers**
- Every query about the village refuses someone who is waiting. "Let in as crew" is accepted only for someone who is waiting and isn't disabled.
- *Always:* Only the foreman changes a household's phone number, and no other change loses it, except removing its job.
- A number makes no difference to what the queries in src/privacy.stet tell anyone but the foreman, an inspector or the job's holder. Any of the crew can become the holder of an open job by claiming it.

## What's checked as it runs
These aren't proved. If one were false, the call would fail, and show and save nothing.
- The drawing's order has each job once, after its feeder, and followed by all that it feeds. The marks and the drafts rely on that.
- Whoever claims a job or helps on it is counted among those who worked on it. The rule about passing relies on that.
- An open job has no helpers, and a job's holder isn't among its helpers.
- Only the foreman sets someone else's name.

When the server starts, it also checks the rules about feeders on rows that another release saved. The other rules say nothing of such rows.

## What's only tested
`stet test --thorough --scripts` runs the tests, which also need Chromium and Python 3. They compare the server with a plain model of NOTES.md on generated actions, and they cover the following.
- **The page:** all that it does with the server's answers, including the example above and which presses are stopped.
- **Saving:** that a valid addition, edit, removal, reason or phone number is accepted and saved as it was given, and that a draft which hasn't changed can be issued.
- **What's listed:** the other statuses and totals, the drawing's order, the jobs that a cut-off home waits for, the helpers, the history's pages and names, and My work.
- **Paths and orders:** the way from the ranking, a draft or an order to the lists on their screens, and that a tie between drafts goes to the first home in the drawing.
- **Access:** that visitors see nothing, that only the foreman lets people in and gives out roles, and that letting someone in makes them crew. Also that those who may see a phone number do, and that no mutation's reply gives one away.
- **Trouble:** people acting at once, screens that are out of date, lost replies, crashes and restarts.
- **Size:** a village of 2,000 jobs, whose board or draft takes the server about 0.05 s, and whose Paths screen takes 0.2 s. Those times grow with the square of the number of jobs. So does a draft's memory, which would pass a request's limit of 256 MiB at about 11,000 unlit homes.

## Putting it online
For a hosting service, run `stet release --verify --target x86_64-linux-gnu` and then `stet deploy docker`, which adds a Dockerfile and out/backup. Ship everything in out/, and give it these settings. `stet doc DEPLOY BACKUPS` has the rest.
- HOST=0.0.0.0 serves other machines, and PORT is 8080 by default. HOSTS lists the names that people call it by, separated by commas, such as notes.example.com or a router's nas.lan or nas.fritz.box. The server refuses any other, apart from an address or a local name such as localhost.
- STET_BEHIND_PROXY=https says that a proxy in front of it handles TLS. With no proxy, as on a local network, set it to `none`. Passwords and cookies then travel unencrypted.
- DATA is the folder that it saves in, which has to be on a disk that lasts. After the first start, set DATA_THERE=1, so that it won't start empty if that disk is missing. Back it up with `out/backup --from FOLDER --to NEW_FOLDER`, and never with cp.
- ADMIN_EMAIL and ADMIN_PASSWORD add a foreman. Use an address that's yours, since its mail can reset the password. If no foreman can sign in, a new address adds another. Foremen can demote or disable each other.
- SMTP is the mail relay's HOST:PORT, and SMTP_LOGIN is user:password@HOST if it needs a login. MAIL_FROM is the sender's address, and SITE_URL is where a mail's links lead.

## Stet's parts
The page uses the look, data_table, zoomable, dialog, toasts, tabs, menus, combobox's MultiSelect, relative_time, avatar and icons. It leaves these:
- tree_view, since the drawing has to show spans, poles and lit houses.
- data_table for a work order's homes and jobs, since those are plain lists that are read whole.
- combobox for choosing a feeder, since that's usually filled in already, and a phone's own picker needs no typing.
- panes, since the board becomes one column on a phone, and tooltips, since a phone has no pointer.
