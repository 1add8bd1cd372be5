# Reviews

## 2027-01-08, at 98c1773
The cases use the Sleeve in TICKET.md, and Ann knits size M.

### Bugs, worst first

**1. A first number with a fraction or a comma gives the other sizes numbers that nobody wrote.**
- Input: with sizes `S, M, L`, publish `Rib for 2 1/2 (3, 4) in. [40 sts]`, and cast on in M.
- Right answer: "Rib for 3 in.", since that's M's number. Or the line could be refused as a near miss, as `2½ (3, 4)` and `2 (2 1/2, 3)` are. README.md says that any other near miss is taken as plain words, and this one isn't.
- What it did: it published with no warning. M's counter says "Rib for 2 1/3 in.", and L gets "2 1/4". "As written" shows the line just as she typed it, so the designer only sees this in another size's rows. A correction is read in the same way.
- Likewise `10,5 (11, 12) cm` gives M "10,11 cm", `.5 (1, 2) in` gives ".1 in", and `1,000 (950, 900) m` gives "1,950 m".

**2. Taking back a mistaken tick as README.md says can clear a wrong row, or condemn a right one.**
- Input: the cast-on is reworded to "Cast on loosely.", and Ann then knits to row 9. An ordinary correction to "Cast on, 2 strands." gives her 9 rows to undo. The designer puts back "Cast on." with the tick, by mistake. As README.md says to, she corrects it back to "Cast on, 2 strands." without the tick.
- Right answer: 9 rows to undo again. Ann cast on with one strand, and both times that two strands were asked for, it was by an ordinary correction (NOTES.md, rule 7).
- What it did: 0 rows to undo, and her card says "Knitted as corrected".
- The other way round: reword to "Cast on loosely.", have Ann knit to row 9, and reword back to "Cast on.". Then post "Cast on, 2 strands." with the tick, by mistake, and correct it back to "Cast on." without. Ann should have nothing to undo, since her words were twice called the same as today's. She's told "Undo 9 rows".
- Both answers follow NOTES.md's line on parting two texts, so that line is at fault too.

**3. The built server panics on every load of the main screens.**
- Input: run tmp/main, sign in, publish any pattern and cast on. Load or reload `/`, `/patterns`, the pattern or the project.
- Right answer: the screen is sent already drawn, as `/account` is and as `/` is while it's empty, and nothing panics.
- What it did: each load logs `task stopped: Panic at site/src/swatch.stet:42 "a first draw can't keep a live value that borrows"`, with a trace, and then "a page was sent without server-side rendering". The reply is a 200 with no screen in it. The browser draws it once the scripts have loaded, and nothing is lost.

### For the owner to decide
Each of these was seen, and could hurt someone, though it looks deliberate.
1. **Rows that are knitted while a mistaken tick stands are saved as its new words, unasked.** Ann is at row 2 when "Knit." is changed to "Purl." with the tick. She sets her row to 9, and isn't asked which she used. The designer then puts it right as README.md says, and Ann has 0 rows to undo, even if she followed a printed "Knit.". Done does the same to a row that was in hand. This belongs with the open question in NOTES.md.
2. **A rewording may change the numbers in an instruction.** "M1, knit to end, m1." to "M3, knit to end, m3." is accepted with the tick, if the count stays `+2`. Should the form warn her?
3. **A rewording still looks like an error outside its card.** The table marks each pass "Corrected" in amber, the strip pins it, and the list says "1 correction ahead". The ticket wanted nobody alarmed.
4. **"Set my row" forgets wrong rows without asking, though "Back a row" asks.** With 7 rows to undo at row 9, a slip that saves row 1 clears them. Going forward again does ask which text was used.
5. **"Back a row" and then Done lose the warning on a row that was corrected in hand.** That row then takes one press, and is saved as right.
6. **"Set my row" doesn't quote reworded words.** After "Purl.", a rewording to "P all." and a correction to "Slip.", someone whose copy says "P all." finds no answer that says so.
7. **A copy can't be published as it stands after a rewording for all the sizes that knit a line.** Reword the Gusset, and the copy says "WRITE ONE LINE FOR ALL SIZES", since S and M skip it. Nor can it after a correction that begins with `#`, such as "#2 needles: knit.", which the copy reads as a heading.

### Tried, and found nothing wrong
- Rewordings before and after ordinary corrections and rows left in, and a correction or a rewording that arrives while Done is asking or while the designer's form is open.
- Lost, late and repeated requests and being offline, in posting a rewording. A lost reply to Publish, a double press on Done, odd row numbers, and the table's last page.
- Unsaved typing in two drafts, and over a newer save from another device.
- Other people's patterns, projects and accounts, by knitters, designers and an admin. A designer's open tab is sent nothing when a knitter moves.
- The built server and Chromium with 12 sizes, about 5,000 rows and 500 corrections of 400 characters, half of them rewordings. No screen took more than about 2 s, and the projects were the same after a kill. Posting those corrections in a burst took the data folder to about 1 GB for a while.

## 2027-01-08, a second review, at 2986ba3
The code is the same as at 98c1773, so the three bugs above are still open. This review looked elsewhere, using the built server and Chromium. The cases again use the Sleeve, and Ann knits size M.

### Bug

**1. A rewording gives a knitter rows to undo, if it's posted between a wrong stitch count and its repair.**
- Input: Ann has finished row 9. In the form, the designer then changes the cast-on three times:
  1. She corrects its count to `40 (46, 48)`, by mistake.
  2. She rewords it to "Cast on loosely.", with the tick.
  3. She corrects its count back to `40 (44, 48)`, and leaves the words alone.
- Right answer: 0 rows to undo. Ann cast on 44, as today's line asks, and the words have only been reworded. The ticket and NOTES.md's rule 16 say that a rewording never adds to anyone's rows to undo. She does get 0 if step 2 is left out, or comes before step 1.
- What it did: her project says "Undo 9 rows. You knitted row 1 from the wrong text", and her list has 9 too. The only difference on her card is the word "loosely".
- A change goes the same way. Correct the Arm's first line for M to `+4`, reword it to "M1L, knit to end, m1R.", and correct it back to `+2`. Ann has 8 rows to undo.
- README.md's proved rule about rewordings is only about the moment that one is posted, so it doesn't cover this.

### For the owner to decide
Each of these was seen, and could hurt someone, though it looks deliberate.
1. **Retiring a pattern tells its knitters nothing.** NOTES.md says to mend a missing row or a wrong repeat by publishing a copy and retiring the first. Someone partway through the first still sees "All clear" and "No corrections for size M", and knits on into the error. Only the pattern's own page says that it's retired, and that says "you can finish it".
2. **A repeat that's written another way is published as one pass, for good.** `# Brim x4`, `# Brim (twice)` and `# Brim, 4 (5, 6) repeats` are all accepted, and no correction can change a repeat. README.md says to read the preview.
3. **Adding a space counts as a correction.** "K1,P1 to end." to "K1, P1 to end.", without the tick, tells someone at row 9 to undo 9 rows, and the card shows only "Space added". NOTES.md says "A change of spacing isn't a correction", but that's true only of the kind and number of spaces where there already was one. Either that line or the form should change.
4. **After "Set my row", the row in hand is taken to be from today's text, even if she has just said that she's following the old one.** The cast-on and "Knit." are both corrected. Ann sets her row to 2, and answers "As it was first published". Row 3 is the corrected "Knit.", but the counter gives no warning, and one press saves it as right.
5. **A pattern whose designer has been disabled can still be started, and not even an admin can retire it.** Its new knitters are told "If the designer posts one, it will appear here", though no correction can come.

### Tried, and found nothing wrong
- Opening data that was saved by the releases before shaping (86eefea) and before rewordings (526f0ab), with corrections, a row left in and unsaved typing. A correction from a tab of the old release is refused, and it's told to reload.
- A data file that's cut short, and a second server on the same folder. Both refuse to start, and say why. An open project hears of a correction after the server has been down.
- Joining with an address that's been invited, inviting a member, withdrawing an invitation, and a designer acting on an invited designer or admin. Being demoted with the form open, being disabled with a project open, and Back after signing out.
- Cancelling Publish or having it refused, and then reloading. Notes that are changed on two devices. Going Back to another project with a dialog open. Double clicks on Cast on, Copy, Retire and "Back a row". Starting 110 projects from 8 callers at once, which left 100.
- Huge numbers, other scripts, markup and pasted line endings in a draft. Row numbers typed in English, German and Arabic browsers.
- A pattern of 5,000 separate lines in 12 sizes with 499 corrections, and one of 1,000 lines in Chinese with 499 long ones. No screen took more than about 3 s, and pasting 5,000 lines took under 1 s.
- A phone 360 pixels wide. It's all usable, though a long block name, or a long run with no spaces in the counter's warning, makes the project's screen scroll sideways.
