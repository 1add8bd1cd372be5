# Notes

## Open questions
None.

## Rules that must always hold
1. A visitor can only join or sign in. A knitter reads published patterns and their corrections, and keeps projects of their own. A designer can also write, publish and correct her own patterns, see who has an account, and invite or disable knitters. An admin is a designer who also gives out roles.
2. Only its designer changes a pattern, and nobody else sees or changes her drafts. Another designer can't, and nor can an admin.
3. No other user sees or changes my size, my row or my notes, or learns which patterns I'm knitting. That includes designers and admins.
4. A published pattern never disappears, and its rows are never renumbered. Its lines change only by corrections, and a correction is never edited or removed, nor is its mark as a rewording.
5. A correction applies to every pass through a repeat. My project is sent every correction for its size, and one for other sizes changes nothing in it.
6. The rows that I'm told to undo go back to the first one that I knitted from the wrong text, and no further. A row from the corrected text is never wrong, and once I've undone them, no wrong row is left but those that I chose to leave.
7. My project keeps its pattern and its size, which is one of that pattern's, and is never past that size's last row.
8. A row that's still on the needles keeps the text that it was knitted from, which is one that had been posted by then.
9. No single press on the counter saves a row that was corrected in my hands as right, unless it was only reworded, or forgets a wrong row.
10. Changing a correction's ticks alone never gives one size another's numbers, and a first number such as 2 1/2 or 10,5 is never split between sizes.
11. A row's total is its line's written total, or the row before's plus its change. It's from 0 to 9,999, whatever is corrected, and one that moves because another line was corrected never makes its row wrong.
12. A rewording changes no row's stitch count, and never adds to anyone's rows to undo, even once a count around it is put back.
13. If a designer takes a tick straight back as README.md says, rows knitted before it count as if she had posted those words without the tick.
14. A count with no sign is a total and a correction with no tick is an ordinary one, whenever they were saved. So patterns and projects from before there were signs or ticks read and count as they did.
15. While a pattern is retired, each of its projects says so, and is never "All clear".

## Other rules

### Writing a pattern
- Rows are numbered from 1 through the whole pattern, so one line may have different row numbers in different sizes. Totals start from 0, and a skipped block adds nothing.
- A count's sign may have a space after it. The minus may be -, − or –, and -0 is +0. A sign anywhere but first is refused.
- A draft with a near miss or a total outside the limits can still be saved. The refusal of such a total names the first size that fails, its first such row and that row's line, and a correction is refused for all sizes in the same way. A written total above 9,999 can't be read at all, so its refusal names only its line.
- For the near misses, a digit or a letter may be in any script, and ½ is neither. Brackets count only as a matched pair of one kind, and a stitch count needs a space before its unit. So `(12, 14]`, `[80sts]` and `[slip 2 sts]` are plain words.
- The fourth near miss knows just the marks `/`, `⁄`, `,`, `.` and `·`, and only before a list's first number. After anything else, just the last number belongs to the list, so the second size reads `rows 1-4 (6, 8)` as "rows 1-6". A point between digits is a decimal point, so `K2.10 (12, 14)` begins with 2.10, and a comma inside the brackets always parts two sizes.
- A near miss that's already published is read and shown as she typed it. A correction is checked whole, so one to that line has to mend it, even if only the stitch count changes.
- What a designer types in a draft stays on her device until she saves, publishes, discards or deletes it, for up to six months. It stays through a sign-out, and is shown only to her account.
- A pattern has up to 12 sizes, 5,000 rows in each size and 500 corrections. A size's name has up to 24 characters, a block's 60, and a draft's lines 60,000. A person has up to 100 projects.

### Showing and copying a pattern
- The counter and the tables give each row's total by today's text. The counter also gives a written change that isn't zero, and none for a written total. A line is quoted with its count as written, though always with a plain - and with "sts", and a lone zero change as +0.
- Sizes count as having different words, on the pattern's page, in the form and in a copy, if one has a total and another a change, or one a gain and another a loss. A change of zero goes with either sign, and if there are both, with the one that comes first. Texts that were typed apart count as different if one line for them would split a first number.
- A copy of a pattern has its corrections written in, and a size that skips a block keeps that block's lines as they were published. If that leaves a line with different words for different sizes, the designer has to write one line for all sizes before she can publish it. A pattern whose copy would be too long for a draft can't be copied.

### Posting a correction
- The form offers only the sizes whose line the designer opened. To correct the others, she opens their line.
- A correction leaves out any size whose line it wouldn't change, or that skips the block, even if that size was ticked. If that leaves none, it's refused.
- It may alter a change, or swap a change and a total. Changing the kind or number of spaces where there already was one isn't a correction. Adding a space where there was none is, and so is taking the only one away.
- Its instruction and its stitch count may each have numbers for all the sizes, for those that she opened, or for just those that are ticked. The form starts with every size's own stitch count, or if those can't be written as one, with those of the sizes that she opened.
- Numbers stay with the sizes that they were typed for, or if they fit none yet, with the first ticks that they do fit. If she then ticks another, the correction is refused until she types in that field again. Text with no list of numbers is for any size, unless it has a digit and that field differed between the sizes that she opened.
- The box for a rewording is unticked whenever the form opens. A rewording that would change the written count of a size that it reaches is refused for all sizes, even if no total would move, and the refusal names the first such size.

### Right and wrong rows
- A row is wrong unless the text that it was knitted from is the same knitting as today's, even if its total is the same. So if a designer corrects a line back to what it was, only the rows knitted in between are wrong.
- Two texts are the same knitting if their written counts are equal, and their instructions are equal or joined by links. Wherever a rule here compares a row's texts, those count as one. So a wrong row stays wrong through a rewording, and one that's left in stays left in, unless the line is reworded back to a text that the row was knitted from or left in against.
- A link is made in the sizes that its rewording reaches, whatever the count was then. Only the corrections that README.md describes remove it, so one that changes the count removes none, and a line may be corrected back to any of its joined texts.
- A knitter may leave wrong rows in. The correction stays on their board with its count, but no longer counts toward the rows to undo. While it has a pass to come, their list counts it as a correction ahead.
- If that line is corrected again, they're asked again. If it's then corrected back to the text that they had read when they left the rows in, those rows count as left in once more. A row remembers only the last choice to leave it in.
- A project has one card for each corrected line, with its latest correction. The pattern's own page lists them all, for every size. A line whose total has only moved gets no card, mark, warning or question.
- A rewording gets a card marked "Rewording", and the pattern's list marks it too. If its line has a row that's wrong or left in, the card is an ordinary one with today's words. Either way, the card also shows the line's last ordinary correction, if it has had one. In the table of rows, the pins and a knitter's list, a rewording counts as a correction.

### Counting rows
- The row that's saved is the last one finished. A move from a screen that shows an old row is refused. To change size, a knitter starts another project.
- A knitter's own count is the total of the row in hand, worked out from the count that each finished row was knitted from, left in or not, and today's for the row in hand. If it differs from the pattern's, the counter gives both, or if it's below 0, says that they haven't enough stitches. It isn't held to any limit on the way.
- If the row in hand has had more than one text since the knitter reached it, the counter warns of the earlier ones, and Done asks which they knitted from. It quotes each different text once, in its latest words and with its stitch count, says which is today's, and has none chosen. Cancelling saves nothing. Any other row takes one press.
- A screen that hasn't yet heard of a correction doesn't ask, and its Done saves the row with the text that it showed.
- Someone who jumps forward over a corrected line has to say which text they used, and is asked again if the corrections in question change. One answer covers the whole jump, so someone who changed texts partway sets their row in two steps. A rewording isn't among the answers unless its two texts have since been parted.
- Going back a row counts as undoing it, so the app forgets which text it was knitted from. If that row is wrong or left in, "Back a row" first asks whether it has really been taken out, and cancelling changes nothing. A right row takes one press, even if the row in hand was corrected. That press is refused if a correction makes the row wrong before it arrives.

### Designers and retiring
- There may be several designers, and each pattern belongs to the one who wrote it. Patterns aren't sold, so everyone who has joined may read them all.
- Nobody corrects or retires a pattern whose designer has left, by being demoted or disabled. Knitters can still start it.
- A retired pattern isn't listed and can't be started, but can still be read and corrected. In a knitter's list, its project keeps its place and its other marks, such as rows to undo or "Finished".
- Of two choices about leaving a line in, or about retiring a pattern, the last to arrive wins.
