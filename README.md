# Makkin

A corrections board for knitting patterns. *Makkin* is the Shetland word for knitting.

A designer types a pattern much as she'd print it, and later corrects any line for some or all sizes:

    # Brim [4 (5, 6) times]
    *K2, p2* to end. [96 (108, 120) sts]

A knitter saves their size and counts their rows. The app unfolds the repeats, and remembers which text each row was knitted from. So it shows them the corrections ahead, those that they've passed, and exactly how many rows to undo. NOTES.md has the rules and the open questions.

## Starting it

    ADMIN_EMAIL=you@example.com ADMIN_PASSWORD=a-long-password stet run --watch

Open http://127.0.0.1:8081, sign in as that admin, and write a pattern in the Studio. Anyone else can join as a knitter, by a mailed code, which `stet run` prints. Admins make people designers on the People screen, and can demote or disable each other.

To check it, run `stet prove` and `stet test --scripts`. The tests need Node 22.15 or later, Chromium and Python 3. After changing a saved type, run `stet accept`.

## Reading the code
- share/ has the knitting, as plain functions that both sides use. Start at guide.stet, which unfolds one size, and work.stet, which counts the rows to undo.
- src/ is the server. state.stet has the data and its rules, and access.stet says who may see what.
- site/ is the page.

## What's proved
Of every change that the server can make:
- Only its designer changes a pattern, and only their owner changes a draft or a project.
- A published pattern is never removed. Its sizes, lines and repeats stay as they were published, and its corrections are only ever added to.
- A project is only ever put at a size and a row that its pattern has.

Of the functions in share/, whenever they return:
- Unfolding gives each pass over each line exactly once, in order.
- A row reads as the last correction to its line says, whichever pass it's in.
- Posting a correction leaves the lines and corrections of every other size as they were.
- A row that was knitted from today's text is never counted as wrong. Any other knitted row is, unless the knitter chose to leave it in.
- The rows to undo take out every wrong row, and stop at the first. After undoing them and knitting on from the latest text, there's nothing more to undo.

The compiler checks that only two functions, apart from the store's rules, can look inside a draft or a project. Each is proved to succeed only for the owner of the row that's asked for.

## What's only tested
- Reading the designer's text and numbers, picking out a project's size, and deciding whether a correction would change a size's line.
- Recording which text a row was knitted from, and which rows are left in. For rows knitted away from the screen, the app takes the knitter's word.
- Sorting corrections into ahead and passed, each one's own count, and all that the page shows.
- That no reply gives away another person's project or draft. Nothing covers how long a reply takes.
- Stale screens, races, lost replies, crashes and accounts.
- Speed. With every limit in NOTES.md reached at once, test/largest.py lists one person's projects in about a second.

## Stet's parts
The page uses the look, data_table, diff_view, code_view, dialog, menus, tabs, toasts, avatar and icons. It leaves out these:
- sortable, since a pattern's lines are typed or pasted as one text.
- combobox's MultiSelect, since a designer should see every size, ticked or not, before she posts a correction.
- shortcuts and tooltips, since the counter has one main button and its controls say what they do.

## Putting it online
Stet's pages are experimental, and `stet doc KNOWN.pages` lists their known bugs.

For a hosting service, run `stet release --verify --target x86_64-linux-gnu` and then `stet deploy docker`, which adds a Dockerfile and out/backup. Ship everything in out/, and give it these settings. `stet doc DEPLOY BACKUPS` has the rest.
- HOST=0.0.0.0 serves other machines, and PORT is 8080 by default. HOSTS lists the names that people call it by, separated by commas, such as notes.example.com or a router's nas.lan or nas.fritz.box. The server refuses any other, apart from an address or a local name such as localhost.
- STET_BEHIND_PROXY=https says that a proxy in front of it handles TLS. With no proxy, as on a local network, set it to `none`. Passwords and cookies then travel unencrypted.
- DATA is the folder that it saves in, which has to be on a disk that lasts. After the first start, set DATA_THERE=1, so that it won't start empty if that disk is missing. Back it up with `out/backup --from FOLDER --to NEW_FOLDER`, and never with cp.
- ADMIN_EMAIL and ADMIN_PASSWORD add an admin. Use an address that's yours, since its mail can reset the password. If no admin can sign in, a new address adds another.
- SMTP is the mail relay's HOST:PORT, and SMTP_LOGIN is user:password@HOST if it needs a login. MAIL_FROM is the sender's address, and SITE_URL is where a mail's links lead.
