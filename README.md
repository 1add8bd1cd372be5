# Makkin

A corrections board for knitting patterns. *Makkin* is the Shetland word for knitting.

A designer types a pattern much as she'd print it, and later corrects any line for some or all sizes:

    # Brim [4 (5, 6) times]
    *K2, p2* to end. [96 (108, 120) sts]

A knitter saves their size and counts their rows. The app unfolds the repeats, and remembers which text each row was knitted from. So it shows them the corrections ahead, those that they've passed, and exactly how many rows to undo. NOTES.md has the rules and the open questions.

## Shaping
A stitch count with no sign is a total. One with a sign is a change from the row before, which runs on through every pass and block:

    Cast on. [40 (44, 48) sts]
    # Arm [3 (4, 5) times]
    M1, knit to end, m1. [+2 sts]
    Knit. [+0 sts]
    # Top [2 times]
    Decrease evenly. [-20 (22, 24) sts]

In the first size, those rows end with 40, 42, 42, 44, 44, 46, 46, 26 and 6 stitches. The one sign comes first, and covers every size. A draft can't be published, or a correction posted, if any row would end below 0 or above 9,999.

Later totals follow a correction, but that doesn't make their rows wrong. If the text that someone knitted from leaves them with another count, the counter gives that too.

## Rewordings
Tick "Only a rewording: the knitting is the same" when someone who followed the old words has knitted just what the new ones ask for, as when you add "taking care not to twist" to a cast-on, or mend a spelling. Nobody then has to undo anything, or is asked which words they used. They get a card marked "Rewording", and the counter shows the new words.

Leave it unticked if anyone might have knitted something different. The app refuses a rewording that changes a stitch count, but otherwise it takes your word, and the mark can't be changed once it's posted.

If you ticked it by mistake, and the new words were wrong, correct the line back without the tick. If it was the old words that were wrong, put those back with the tick, and then post the new ones without it. Do that before any other correction to the line, and the rows that were knitted before the mistake count as if you had posted those words without the tick. There are two things to know:
- **This may take back a good rewording too.** Each rewording links its old and new instructions, unless a chain of links joins them already. An ordinary correction that changes only the instruction, between two that are joined, removes every link in the chain between them. So if you reword A to B and B to C, and then correct C to A, B is no longer the same as either.
- **Rows that are knitted under a mistaken tick are saved as its new words, unasked,** even if the knitter followed the old ones.

## Retiring a pattern
A correction can't add a row or change a repeat. For that, copy the pattern to a new draft, publish it and retire the first. Its knitters see "Retired" in their lists, and a link to its page above their counters, so say why in its description. They can still finish, and you don't learn who they are.

## Near misses
A published pattern's rows are fixed, so the preview and Publish refuse four kinds of line, and show how to write it:
1. A block's name that has both a digit and the word "time" or "times", in any case, such as `# Brim (4 times)`.
2. An instruction that still holds a total or a change in square brackets, besides the one that ends its line, such as `Knit. [80 sts] Purl. [80 sts]`.
3. An instruction with round or square brackets that hold a digit but no letter, and aren't read as the sizes' numbers, such as `K 10 [12, 14]` or `K 3 (-, 4)`.
4. An instruction with a list of sizes' numbers whose first number comes straight after a slash (/ or ⁄), a comma or a point (. or ·), with no space, such as `2 1/2 (3, 4)`, `10,5 (11, 12)` or `K2,10 (12, 14)`. Write `2.5 (3, 4)`, or add a space, as in `K2, 10 (12, 14)`.

The last three also hold for a new correction. Such a draft can still be saved, and patterns that are already published read as they did. Other near misses, such as `# Brim x4`, are taken as plain words, so read the preview.

The fourth rule only knows those five marks, and only before a list's first number. After anything else, just the last number belongs to the list. So the second size reads `rows 1-4 (6, 8)` as "rows 1-6", but also `1 000 (950, 900)` as "1 950". A point between digits is a decimal point, so `K2.10 (12, 14)` begins with 2.10, and a comma inside the brackets always parts two sizes.

## Starting it

    ADMIN_EMAIL=you@example.com ADMIN_PASSWORD=a-long-password stet run --watch

Open http://127.0.0.1:8081, sign in as that admin, and write a pattern in the Studio. Anyone else can join as a knitter, by a mailed code, which `stet run` prints. Admins make people designers on the People screen, and can demote or disable each other.

To check it, run `stet prove` and `stet test --scripts`. The tests need Node 22.15 or later, Chromium and Python 3. After changing a saved type, run `stet accept`.

## Reading the code
- share/ has the knitting, as plain functions that both sides use. Start at guide.stet, which unfolds one size, totals.stet, which adds up its stitches, likeness.stet, which says which texts are the same knitting, and work.stet, which counts the rows to undo.
- src/ is the server. state.stet has the data and its rules, access.stet says who may see what, and privacy.stet proves that replies keep to that.
- site/ is the page.

## What's proved
These limits apply to all of the rules below:
- They start from the lines as the app read them. Reading what a designer typed, and showing the answers on the page, are only tested.
- They compare texts by whether they're "the same knitting". On a line that has never been reworded, that's proved to mean the very same text. On a reworded line, the rules below about rewordings are proved, but that the app finds exactly the chains of links that "Rewordings" describes is only tested, so there the rows to undo are only as right as that is.
- They don't cover a call that panics, and they take Stet's word for its store and for who is signed in.

Of every change that the server can make (src/state.stet):
- Only its designer changes a pattern, and only their owner changes a draft or a project.
- A published pattern is never removed. Its sizes, lines and repeats stay as they were published, and its corrections are only ever added to. A size only gets a correction that changes a line that it knits.
- A rewording keeps its line's written stitch count in each size that gets it.
- In a pattern that's published or corrected, every row's total in every size is from 0 to 9,999.
- A project keeps its pattern and its size, and is only ever put at a row that they have. Each change of row counts as a new move.
- A row that's still on the needles keeps the text that it was knitted from. A project never comes to name a text that hasn't been posted yet.
- The app's record of how the pattern read when a knitter came to the row in hand stays the same until they change row. That it's recorded rightly in the first place is only tested.
- Changing a project or saving a draft changes no pattern and nobody's name.

These are about changes, so they say nothing of data that another release saved.

Of rows and stitches (share/):
- Unfolding gives each pass over each line exactly once, in order.
- A row reads as the last correction to its line says, whichever pass it's in.
- A row's total is its line's written total by today's text, or else the row before's plus its change, starting from 0.
- If any total is outside the limits, the app finds the first such size and its first such row. Otherwise it finds none. The message, with its line's number, is only tested.
- A knitter's own count follows the count that each finished row was knitted from, and today's for the row in hand. If every finished row is right, it's the pattern's total.

Of corrections and rewordings (share/):
- Once a correction is posted, every pass over its line has the new text in the sizes that it's for. Every other row reads as it did, and no other size gets the correction.
- Once the form has settled which sizes a field's numbers are for, changing the ticks never gives one size another's numbers. Settling that, and joining the instruction to its count, are only tested.
- Correcting one line never changes whether another line's row is right, wrong or left in, however its total moves.
- When an ordinary correction is posted, a row that was knitted from the text that it replaces is no longer right.
- A rewording is refused for its count if it would change the written count in a size that it reaches, and only then. One that's accepted leaves every row of every size with the count that it had.
- A rewording adds nothing to anyone's rows to undo, whatever was posted, knitted or left in before it. A right row stays right, and one that's left in doesn't become wrong. That a wrong row stays wrong is only tested.
- However often a line is reworded, and its count alone corrected, a row that was knitted before all that is no worse off once the count is back to what it was.
- If a tick is taken straight back, in either of the ways above, each row that was knitted before it is right, wrong or left in just as if those words had been posted without the tick.

Of the rows to undo (share/):
- A knitted row is right if its text is the same knitting as today's. If not, it's left in if the knitter's last choice was to leave it, and the line is still the same knitting as it was then. Otherwise it's wrong.
- Leaving a line in excuses each of its wrong rows, and counting it again excuses none. Neither touches another line, or the text that a row was knitted from.
- The rows to undo go back to the first wrong row, and no further. After undoing them and knitting on from the latest text, there's nothing more to undo.
- The board has one card for each corrected line, with its latest correction. The card says to undo if any pass is wrong. Failing that, it's left in if any pass is, and failing that, it's ahead if a pass is still to come. Its count goes back to the first wrong pass, or if there's none, to the first that's left in.
- The list of texts that a row may have been knitted from leaves none out, and has no two that are the same knitting. That it gives their latest words, and that Done asks from it, are only tested.

Of what the server sends and accepts:
- A project is sent its saved rows, its own size's lines, every correction for that size in order, and no other. It's told whether its pattern is retired, and its entry in the list says the same. Showing that in place of "All clear" is only tested.
- A move to a given row is accepted if the screen has seen the last move, and the row and the text exist, and only then. Its new rows are saved with the text that the page named. It changes no note, and no other project.
- "Back a row" is accepted if the screen has seen the last move, and the last finished row is right or the page says that taking it out was confirmed, and only then. It takes out just that row.
- A choice to leave a line in is saved if the screen has seen the last move and shows that line's latest correction, and only then. The screen needn't have seen the last choice.
- Saving notes changes nothing else in the project.
- In a knitter's list, a project with a corrected row to come always has a correction ahead, or rows to undo.
- Removing a project removes that project and no other, and likewise for a draft.
- An accepted correction gives its text to each ticked size that knits the line, and reaches no other size. Its mark as a rewording is saved as it was sent. It doesn't change the pattern's details, or whether it's retired.

Of privacy (src/privacy.stet):
- No reply or refusal depends on anyone else's projects or drafts, or on whether they have any. That covers every export for projects, patterns, corrections and drafts, and reading or changing one's own name. A new export needs a proof of its own there, and test/privacy_proofs.py fails if that file doesn't call it.
- It leaves out the server's log and how long a reply takes, and supposes that a new row's id, which shows when it was made, doesn't depend on other people's saves.
- The compiler checks that only two functions, apart from the store's rules, can look inside a draft or a project. Each is proved to succeed only for the owner of the row that's asked for.

## What's checked as it runs
That only staff set someone else's name is checked at each change, and isn't proved. The store's other rules are checked then too.

## What's only tested
- Reading the designer's text and giving each size its numbers and its sign, refusing near misses and split first numbers, publishing what was read, parting the sizes whose words or signs differ, and copying a pattern to a draft.
- That a pattern which was saved before counts could be changes reads as it did, with only ordinary corrections. share/sheet.tests has the bytes of one.
- That a fair correction, draft or new project is accepted, the other limits, and retiring a pattern.
- All that the page shows and keeps on the device, and which text it says that a row was knitted from. For rows knitted away from the screen, the app takes the knitter's word.
- That the counter asks just when it should, which src/counter_model.tests tries on drawn presses and corrections. That no ticks in the form give a size another's numbers, which src/correction_form.tests tries for every choice of three sizes.
- That the list has all of a knitter's projects, and its exact figures other than the rows to undo.
- That the exports for accounts and people give away no project or draft, and that ids and headers don't. src/access.tests compares what outsiders are sent in pairs of worlds.
- That the parts work together without a panic. share/model.tests and src/model.tests compare each size's board, totals and refusals with a plain model's, on drawn patterns, corrections, rewordings, moves and choices. src/printings.tests sets a row through the page, from drawn printed copies.
- Stale screens, races, lost replies, crashes and accounts.
- That the built server sends each screen already drawn, with no panic, which test/first_draw.py tries in each state.
- Speed. With every limit in NOTES.md reached at once, test/largest.py lists one person's projects in a second or two.

## Stet's parts
The page uses the look, data_table, diff_view, code_view, dialog, menus, tabs, toasts, avatar and icons. It leaves out these:
- sortable, since a pattern's lines are typed or pasted as one text.
- combobox's MultiSelect, since a designer should see every size that she opened, ticked or not, before she posts a correction.
- shortcuts and tooltips, since the counter has one main button and its controls say what they do.

## Putting it online
Stet's pages are experimental, and `stet doc KNOWN.pages` lists their known bugs.

**Knitters' progress isn't private from whoever runs the server.** Its log has a line for each move, with the account's id and the project's, and its data folder and backups hold every size, row and note. It's private only from the app's users, so if a designer runs the server, she can see it.

A screen arrives already drawn, except in these cases, which Stet leaves to the browser and logs as "sent without server-side rendering": the Studio, a draft and the People screen, and any screen that's over 512 KB or takes over 250 ms, as the largest patterns do. A browser that isn't set to American English holds back a screen with a date on it until its scripts have come (`stet doc WEB.rendering`).

Back up before you deploy over a release that has no shaping or no rewordings. Its data opens as it is, but going back to that release then needs the backup. Rows to undo are worked out afresh from a line's corrections, so on a reworded line they may differ from what a release without links said.

For a hosting service, run `stet release --verify --target x86_64-linux-gnu` and then `stet deploy docker`, which adds a Dockerfile and out/backup. Ship everything in out/, and give it these settings. `stet doc DEPLOY BACKUPS` has the rest.
- HOST=0.0.0.0 serves other machines, and PORT is 8080 by default. HOSTS lists the names that people call it by, separated by commas, such as notes.example.com or a router's nas.lan or nas.fritz.box. The server refuses any other, apart from an address or a local name such as localhost.
- STET_BEHIND_PROXY=https says that a proxy in front of it handles TLS. With no proxy, as on a local network, set it to `none`. Passwords and cookies then travel unencrypted.
- DATA is the folder that it saves in, which has to be on a disk that lasts. After the first start, set DATA_THERE=1, so that it won't start empty if that disk is missing. Back it up with `out/backup --from FOLDER --to NEW_FOLDER`, and never with cp.
- ADMIN_EMAIL and ADMIN_PASSWORD add an admin. Use an address that's yours, since its mail can reset the password. If no admin can sign in, a new address adds another.
- SMTP is the mail relay's HOST:PORT, and SMTP_LOGIN is user:password@HOST if it needs a login. MAIL_FROM is the sender's address, and SITE_URL is where a mail's links lead.
