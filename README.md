# Next Homes to Light

A work board for a village wiring crew. The foreman lists poles, cable spans and house wiring, each with its hours and the job that feeds it. The crew claim and finish jobs, and an inspector passes them or sends them back. The board draws the lines from the supply, marks the homes that are wired but cut off, and recommends the path that lights the most homes for each hour of work left.

    ADMIN_EMAIL=you@example.com ADMIN_PASSWORD=… stet run --watch

Open http://127.0.0.1:8081, and sign in with those as the foreman. Others join, or are invited, and the foreman gives them their roles under People. `stet run` prints the mail that it would send. It and the tests need Node 22.15 or later, and the tests also use Chromium and Python 3.

NOTES.md has the rules and the open questions. Start reading at src/state.stet for the data and its rules, src/access.stet for who may do what, and src/network.stet and src/ranking.stet for the sums. The screens are in site/src/.

## What's proved
For every mutation:
- No account passes a job that it has ever claimed. Nothing stops a foreman from giving one person two accounts.
- Each step is taken in order, by someone in the right role. Only the foreman changes the list of jobs or a phone number.
- A job's feeder is the supply, or a pole or a span on the list. Finished or passed work keeps its feeder and its kind.
- Every change to a job adds a line to the history under its maker's name, and no line is ever changed. What the line says happened is only tested.

For every network, in the functions that work these out:
- A home is ready exactly when it and every job back to the supply have passed.
- If one job stops being passed and nothing else changes, just the homes that it feeds stop being ready. That the Reopen button changes only that job is tested.
- Each ranked path has the right jobs, hours and homes, with none counted twice. The paths are in order of homes for each hour, and none whose last job gains a home is left out.

One function alone can read a household's phone number, and it gives that only to the foreman, an inspector or the job's holder.

## What's only tested
- Turning the saved jobs into that network, and its answers into each screen's statuses, totals and lists.
- That no path at all beats the first, the order of ties, "Looking ahead", and the drawing.
- That visitors and people who are waiting see nothing. Reading a job takes a `Member`, which they can't get.
- Screens that are out of date, people acting at once, lost replies, crashes and restarts.
- A village of 2,000 jobs, whose board took the server 0.04 s. That time grows with the square of the number of jobs.

That no line runs in a loop is checked on every change.

## Stet's parts
The page uses the look, data_table, zoomable, dialog, toasts, tabs, menus, relative_time, avatar and icons. It leaves these:
- tree_view, since the drawing has to show spans, poles and lit houses, and the table of jobs already lists them line by line.
- combobox for choosing a feeder, since that's usually filled in already, and a phone's own picker needs no typing.
- panes, since the board becomes one column on a phone, and tooltips, since a phone has no pointer to rest.

## Putting it online
For a hosting service, run `stet release --verify --target x86_64-linux-gnu` and then `stet deploy docker`, which adds a Dockerfile and out/backup. Ship everything in out/, and give it these settings. `stet doc DEPLOY BACKUPS` has the rest.
- HOST=0.0.0.0 serves other machines, and PORT is 8080 by default. HOSTS lists the names that people call it by, separated by commas, such as notes.example.com or a router's nas.lan or nas.fritz.box. The server refuses any other, apart from an address or a local name such as localhost.
- STET_BEHIND_PROXY=https says that a proxy in front of it handles TLS. With no proxy, as on a local network, set it to `none`. Passwords and cookies then travel unencrypted.
- DATA is the folder that it saves in, which has to be on a disk that lasts. After the first start, set DATA_THERE=1, so that it won't start empty if that disk is missing. Back it up with `out/backup --from FOLDER --to NEW_FOLDER`, and never with cp.
- ADMIN_EMAIL and ADMIN_PASSWORD add a foreman. Use an address that's yours, since its mail can reset the password. If no foreman can sign in, a new address adds another. Foremen can demote or disable each other.
- SMTP is the mail relay's HOST:PORT, and SMTP_LOGIN is user:password@HOST if it needs a login. MAIL_FROM is the sender's address, and SITE_URL is where a mail's links lead.
