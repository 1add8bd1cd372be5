# Makkin

Makkin is a corrections board for knitting patterns, and its name is the Shetland word for knitting.

A designer publishes a pattern in several sizes, and can later correct any line for some or all of them. A knitter saves their size and counts their rows. Makkin remembers which text each row was knitted from, so it shows each knitter just the corrections for their size, and exactly how many rows they must undo. No other user can see a knitter's progress.

## Try it
With Stet installed, run this in the project's folder. It makes the folder data/, and adds an admin, who can both design and knit.

    ADMIN_EMAIL=ina@example.com ADMIN_PASSWORD=a-long-password stet run --watch

1. **Sign in** at http://127.0.0.1:8081, with that address and password.
2. **Publish a pattern.** Open "Studio", type `Sleeve` as the title, and press "Start a draft". Type `S, M, L` under "Sizes", and these lines under "Lines". Then press "Publish" and "Publish it".

   ```
   Cast on. [40 (44, 48) sts]
   # Arm [3 (4, 5) times]
   M1, knit to end, m1. [+2 sts]
   Knit. [+0 sts]
   # Top [2 times]
   Decrease evenly. [-20 (22, 24) sts]
   ```

3. **Cast on.** Choose "M (11 rows)" as your size, and press "Cast on".
4. **Knit five rows.** Press "Row 1 done", and go on until you've pressed "Row 5 done".
5. **Post a correction.** Open "Patterns" and then "Sleeve". Press "Correct" beside the line `Knit.`, change its instruction to `Purl.`, and press "Post correction".
6. **Read how many rows to undo.** Open "Your knitting" and then "Sleeve". You first knitted that line at row 3, so the screen says:

   > **Undo 3 rows**
   >
   > You knitted row 3 from the wrong text. Take out rows 3 to 5.

Anyone else can join as a knitter with a mailed code, which `stet run` prints instead of sending. Admins make people designers on the People screen, and can demote or disable each other.

## Writing a pattern
Write one line for each row, and end it with its stitch count. Wherever the sizes differ, give a number for each, as in `40 (44, 48)`. A line that begins with `#` starts a block, and may say how many times it's worked. A size that works a block 0 times skips it.

A stitch count with no sign is a total. One with a sign is a change from the row before, which runs on through every pass and block. The one sign comes first, and covers every size. So in size S, the Sleeve's rows end with 40, 42, 42, 44, 44, 46, 46, 26 and 6 stitches. No row may end below 0 or above 9,999.

A published pattern's rows are fixed, so the preview and Publish refuse four kinds of near miss, and show how to write the line. The last three are refused in a correction too.
1. A block's name has both a digit and the word "time" or "times", in any case, as in `# Brim (4 times)`.
2. An instruction holds a second stitch count in square brackets, as in `Knit. [80 sts] Purl. [80 sts]`.
3. Round or square brackets hold a digit but no letter, and can't be read as the sizes' numbers, as in `K 10 [12, 14]`.
4. A list's first number comes straight after a slash, a comma or a point, as in `2 1/2 (3, 4)` or `K2,10 (12, 14)`. Write `2.5 (3, 4)`, or add a space.

Other slips aren't caught, so read the preview. `# Brim x4` is taken as a plain name, and the second size reads `1 000 (950, 900)` as "1 950".

## Correcting a pattern
Press "Correct" beside a line, and leave ticked the sizes that are wrong. The form shows what each size will be told. If you change a stitch count, later totals follow it, but that doesn't make their rows wrong. Sizes whose words differ are shown on separate lines, as are those whose fractions were typed apart, such as 2 1/2 and 2 1/4.

**Rewordings.** Tick "Only a rewording: the knitting is the same" if someone who followed the old words has knitted just what the new ones ask for, as when you mend a spelling. Nobody then has to undo anything, or is asked which words they used. Makkin refuses a rewording that changes a stitch count, but otherwise it takes your word.

The tick can't be changed once it's posted. If it was a mistake, take it back before you make any other correction to that line:
- If the new words were wrong, correct the line back without the tick.
- If the old words were wrong, put them back with the tick, and then post the new ones without it.

Rows that were knitted under the mistaken tick are saved as its new words, unasked, even if the knitter followed the old ones. You may also take back a good rewording. Each rewording links its old and new instructions, unless a chain of links joins them already. An ordinary correction that changes only the instruction, between two that are joined, removes every link in that chain. So if you reword A to B and B to C, and then correct C to A, B is no longer the same as either.

**Retiring.** A correction can't add or remove a row, or change a repeat. For that, copy the pattern to a new draft, publish it and retire the first. Its knitters can still finish. They see "Retired" in their lists, and a link to its page above their counters, so say why in its description.

## What's proved and what's tested
These things are proved, starting from the lines as Makkin read them:
- Only its designer changes a pattern, and only its owner changes a draft or a project. A published pattern is never removed, and its lines change only by new corrections.
- No reply about patterns, corrections, drafts or projects depends on anyone else's drafts or projects. That leaves out the server's log and how long a reply takes, and supposes that a new id doesn't depend on other people's saves.
- Repeats unfold into each pass over each line, once and in order. A posted correction reaches every pass in the ticked sizes, and no other size. A project is sent every correction for its size, and no other.
- Each row's total follows from the written counts, and no pattern is published or corrected with a total outside the limits.
- A row that's still on the needles keeps the text that it was saved with. The rows to undo go back to the first wrong row that the knitter hasn't chosen to leave in, and no further. Correcting one line never makes another line's row wrong.
- Posting a rewording changes no stitch count, and adds nothing to anyone's rows to undo. If a tick is taken straight back, earlier rows count as if those words had been posted without it.

The proofs don't cover a call that panics, and they take Stet's word for its store and for who is signed in. Those about changes say nothing of data that another release saved. That only designers and admins set someone else's name is checked at each change, and isn't proved.

These things are only tested, some of them against a plain model:
- Makkin finds the right chains of links on a reworded line, so there the rows to undo are only as right as that is.
- It reads what a designer typed, refuses near misses, and copies and retires patterns.
- It accepts a fair draft, correction or new project, and keeps to its other limits.
- The page shows the right things, asks when it should, and names the right text for each row. For rows knitted away from the screen, it takes the knitter's word.
- Accounts work, and their routes give away no draft or project.
- Older data opens, and stale screens, races, lost replies and crashes do no harm.
- The built server draws its screens without a panic, and copes with every limit at once.

## Working on it
Run `stet prove` and `stet test --scripts` to check it. The tests need Node 22.15 or later, Chromium and Python 3. After you change a saved type, run `stet accept`. NOTES.md has the rules that must always hold, and the finer ones that aren't here.

- share/ has the knitting, as plain functions that both sides use. Start at guide.stet, which unfolds one size, and work.stet, which counts the rows to undo. The app never calls the files named `_proofs`.
- src/ is the server. Its data is in state.stet, and the rules for changing that are in state_rules.stet. access.stet says who may see what, and privacy.stet proves that replies keep to that.
- site/ is the page. It uses Stet's look, data_table, diff_view, code_view, dialog, menus, tabs, toasts, avatar and icons. It leaves out sortable, since lines are typed as one text, and MultiSelect, since a designer should see every size, ticked or not. It needs no shortcuts or tooltips, since the counter has one main button and its controls say what they do.

## Putting it online
**Knitters' progress isn't private from whoever runs the server.** Its log has a line for each move, with the account's id and the project's, and its data folder and backups hold every size, row and note.

For a hosting service, run `stet release --verify --target x86_64-linux-gnu` and then `stet deploy docker`, which adds a Dockerfile and out/backup. Ship everything in out/, and give it these settings:
- HOST=0.0.0.0 serves other machines, and PORT is 8080 by default. HOSTS lists the names that people call it by, separated by commas. The server refuses any other, apart from an address or a local name such as localhost.
- STET_BEHIND_PROXY=https says that a proxy in front of it handles TLS. With no proxy, as on a local network, set it to `none`. Passwords and cookies then travel unencrypted.
- DATA is the folder that it saves in, which has to be on a disk that lasts. After the first start, set DATA_THERE=1, so that it won't start empty if that disk is missing.
- ADMIN_EMAIL and ADMIN_PASSWORD add an admin. Use an address that's yours, since its mail can reset the password. If no admin can sign in, a new address adds another.
- SMTP is the mail relay's HOST:PORT, and SMTP_LOGIN is user:password@HOST if it needs a login. MAIL_FROM is the sender's address, and SITE_URL is where a mail's links lead.

Back the data up with `out/backup --from FOLDER --to NEW_FOLDER`, and never with cp. Do that before you deploy over a release that has no shaping or no rewordings, since going back to it needs the backup. Rows to undo are worked out afresh from a line's corrections, so on a reworded line they may differ from what a release without links said.

Stet's pages are experimental. Most screens arrive already drawn, but the Studio, a draft, People and any screen that's over 512 KB or takes over 250 ms are left to the browser, and logged as "sent without server-side rendering". A browser that isn't set to American English may hold a screen back until its scripts have come.
