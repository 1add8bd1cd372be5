# Reviews

## 2027-01-08, at 98c1773
The cases use the Sleeve in TICKET.md, and Ann knits size M.

### Bugs, worst first

**1. A first number with a fraction or a comma gives the other sizes numbers that nobody wrote.**
- Input: with sizes `S, M, L`, publish `Rib for 2 1/2 (3, 4) in. [40 sts]`, and cast on in M.
- Right answer: "Rib for 3 in.", since that's M's number. Or the line could be refused as a near miss, as `2½ (3, 4)` and `2 (2 1/2, 3)` are. README.md says that any other near miss is taken as plain words, and this one isn't.
- What it did: it published with no warning. M's counter says "Rib for 2 1/3 in.", and L gets "2 1/4". "As written" shows the line just as she typed it, so the designer only sees this in another size's rows. A correction is read in the same way.
- Likewise `10,5 (11, 12) cm` gives M "10,11 cm", `.5 (1, 2) in` gives ".1 in", and `1,000 (950, 900) m` gives "1,950 m".

**2. Taking back a mistaken tick as README.md says can clear a wrong row, or condemn a right one.**
- Input: the cast-on is reworded to "Cast on loosely.", and Ann then knits to row 9. An ordinary correction to "Cast on, 2 strands." gives her 9 rows to undo. The designer puts back "Cast on." with the tick, by mistake. As README.md says to, she corrects it back to "Cast on, 2 strands." without the tick.
- Right answer: 9 rows to undo again. Ann cast on with one strand, and both times that two strands were asked for, it was by an ordinary correction (NOTES.md, rule 7).
- What it did: 0 rows to undo, and her card says "Knitted as corrected".
- The other way round: reword to "Cast on loosely.", have Ann knit to row 9, and reword back to "Cast on.". Then post "Cast on, 2 strands." with the tick, by mistake, and correct it back to "Cast on." without. Ann should have nothing to undo, since her words were twice called the same as today's. She's told "Undo 9 rows".
- Both answers follow NOTES.md's line on parting two texts, so that line is at fault too.

**3. The built server panics on every load of the main screens.**
- Input: run tmp/main, sign in, publish any pattern and cast on. Load or reload `/`, `/patterns`, the pattern or the project.
- Right answer: the screen is sent already drawn, as `/account` is and as `/` is while it's empty, and nothing panics.
- What it did: each load logs `task stopped: Panic at site/src/swatch.stet:42 "a first draw can't keep a live value that borrows"`, with a trace, and then "a page was sent without server-side rendering". The reply is a 200 with no screen in it. The browser draws it once the scripts have loaded, and nothing is lost.

### For the owner to decide
Each of these was seen, and could hurt someone, though it looks deliberate.
1. **Rows that are knitted while a mistaken tick stands are saved as its new words, unasked.** Ann is at row 2 when "Knit." is changed to "Purl." with the tick. She sets her row to 9, and isn't asked which she used. The designer then puts it right as README.md says, and Ann has 0 rows to undo, even if she followed a printed "Knit.". Done does the same to a row that was in hand. This belongs with the open question in NOTES.md.
2. **A rewording may change the numbers in an instruction.** "M1, knit to end, m1." to "M3, knit to end, m3." is accepted with the tick, if the count stays `+2`. Should the form warn her?
3. **A rewording still looks like an error outside its card.** The table marks each pass "Corrected" in amber, the strip pins it, and the list says "1 correction ahead". The ticket wanted nobody alarmed.
4. **"Set my row" forgets wrong rows without asking, though "Back a row" asks.** With 7 rows to undo at row 9, a slip that saves row 1 clears them. Going forward again does ask which text was used.
5. **"Back a row" and then Done lose the warning on a row that was corrected in hand.** That row then takes one press, and is saved as right.
6. **"Set my row" doesn't quote reworded words.** After "Purl.", a rewording to "P all." and a correction to "Slip.", someone whose copy says "P all." finds no answer that says so.
7. **A copy can't be published as it stands after a rewording for all the sizes that knit a line.** Reword the Gusset, and the copy says "WRITE ONE LINE FOR ALL SIZES", since S and M skip it. Nor can it after a correction that begins with `#`, such as "#2 needles: knit.", which the copy reads as a heading.

### Tried, and found nothing wrong
- Rewordings before and after ordinary corrections and rows left in, and a correction or a rewording that arrives while Done is asking or while the designer's form is open.
- Lost, late and repeated requests and being offline, in posting a rewording. A lost reply to Publish, a double press on Done, odd row numbers, and the table's last page.
- Unsaved typing in two drafts, and over a newer save from another device.
- Other people's patterns, projects and accounts, by knitters, designers and an admin. A designer's open tab is sent nothing when a knitter moves.
- The built server and Chromium with 12 sizes, about 5,000 rows and 500 corrections of 400 characters, half of them rewordings. No screen took more than about 2 s, and the projects were the same after a kill. Posting those corrections in a burst took the data folder to about 1 GB for a while.
