# Notes

## Open questions
None.

## Rules that must always hold
Who may see and do what:
- A visitor can only join or sign in.
- A knitter reads published patterns and their corrections, and keeps projects of their own.
- A designer can also write patterns, and publish and correct her own. She can see who has an account, and invite or disable knitters.
- An admin is a designer who also gives out roles.

The rules:
1. Only its designer changes a pattern. Another designer can't, and nor can an admin.
2. Nobody else sees or changes a draft.
3. Nobody else sees or changes my size, my row or my notes, or learns which patterns I'm knitting. That includes designers and admins. It's private from the app's users, and not from whoever runs the server.
4. A published pattern never disappears, and its rows are never renumbered. Its lines change only by corrections, and a correction is never edited or removed, nor is its mark as a rewording.
5. A correction applies to every pass through a repeat.
6. My project is sent every correction for its size. A correction for other sizes changes nothing in it.
7. The rows that I'm told to undo go back to the first one that I knitted from the wrong text, and no further. Once I've undone them, no wrong row is left but those that I chose to leave.
8. A row that I knitted from the corrected text is never counted as wrong.
9. My project is always in one of its pattern's sizes, and never past that size's last row.
10. My project keeps its pattern and its size. A row that's still on the needles keeps the text that it was knitted from, which is one that had been posted by then.
11. No single press on the counter saves a row that was corrected in my hands as right, unless it was only reworded, or forgets a wrong row.
12. Changing a correction's ticks alone never gives one size another's numbers.
13. A row's total is its line's written total, or the row before's plus its change. It's from 0 to 9,999, whatever is corrected.
14. A total that moves because another line was corrected never makes its row wrong.
15. Patterns and projects that were saved before a count could be a change read and count as they did.
16. A rewording never adds to anyone's rows to undo, even once a count around it is put back.
17. A rewording changes no row's stitch count.
18. A correction that's posted without the tick, or was posted before there was one, is an ordinary one.
19. A first number such as 2 1/2 or 10,5 is never split between sizes.
20. If a designer takes a tick straight back as README.md says, rows knitted before it count as if she had posted those words without the tick.
21. While a pattern is retired, each of its projects says so, and is never "All clear".

## Other rules
- The row that's saved is the last one finished. Rows are numbered from 1 through the whole pattern, so one line may have different row numbers in different sizes.
- A stitch count with no sign is a total, and one with a sign is a change. Its one sign comes first, may have a space after it, and covers every size. The minus may be -, − or –, and -0 is +0. A sign anywhere else is refused.
- A change applies to the total of the row before in that size, on every pass and across blocks, starting from 0. A skipped block adds nothing.
- The counter and the tables give each row's total by today's text. The counter also gives a written change that isn't zero, and none for a written total. A line is quoted with its count as written, though always with a plain - and with "sts", and a lone zero change as +0.
- A draft in which a total would be below 0 or above 9,999 can be saved but not published. The refusal names the first size that fails, its first such row and that row's line. A correction that would do this to any row is refused for all sizes, in the same way. A written total above 9,999 can't be read at all, so its refusal names only its line.
- A row is wrong if the instruction or the written count that it was knitted from differs from today's, even if its total is the same, unless rewordings have made the two the same knitting. So if a designer corrects a line back to what it was, only the rows knitted in between are wrong.
- A rewording links a line's old and new instructions, in the sizes that it reaches and whatever the count was then, unless a chain of links joins them already. Two texts are the same knitting if their written counts are equal, and their instructions are equal or joined. That lasts through later corrections, so a line may be corrected back to any of them. Wherever a rule here compares a row's texts, those count as one. So a wrong row stays wrong, and one that's left in stays left in, unless the line is reworded back to a text that the row was knitted from or left in against.
- An ordinary correction that changes only the instruction, between two that are joined, removes every link in the chain between them, and no other. One that changes the count removes none. Links are worked out from all of a line's corrections, whichever release they were posted in.
- The box for a rewording is unticked whenever the form opens. A rewording that would change the written count of a size that it reaches is refused for all sizes, even if no total would move, and the refusal names the first such size.
- A rewording gets a card marked "Rewording", and the pattern's list marks it too. If its line has a row that's wrong or left in, the card is an ordinary one with today's words. Either way, the card also shows the line's last ordinary correction, if it has had one. In the table of rows, the pins and a knitter's list, a rewording counts as a correction.
- A correction may alter a change, or swap a change and a total. Later totals follow it, but their lines get no card, mark, warning or question.
- A knitter's own count is the total of the row in hand, worked out from the count that each finished row was knitted from, left in or not, and today's for the row in hand. If it differs from the pattern's, the counter gives both, or if it's below 0, says that they haven't enough stitches. It isn't held to any limit on the way.
- Sizes count as having different words, on the pattern's page, in the form and in a copy, if one has a total and another a change, or one a gain and another a loss. A change of zero goes with either sign, and if there are both, with the one that comes first.
- So do sizes whose texts were typed apart, if one line for them would split a first number, as "2 1/2 (4)" would for 2 1/2 and 2 1/4. A list that was accepted before that became a near miss is still shown as she typed it.
- A correction doesn't add or remove rows, or change a block's repeats. For that the designer copies the pattern to a new draft, publishes it and retires the first.
- A correction leaves out any size whose line it wouldn't change, or that skips the block, even if that size was ticked.
- The correction form offers only the sizes whose line the designer opened, and she can untick some. To correct the others, she opens their line.
- A correction's instruction and its stitch count may each have numbers for all the sizes, for those that she opened, or for just those that are ticked. The form starts with every size's own stitch count, or if those can't be written as one, with those of the sizes that she opened. Changing the kind or number of spaces where there already was one isn't a correction. Adding a space where there was none is, and so is taking the only one away.
- Numbers stay with the sizes that they were typed for, or if they fit none yet, with the first ticks that they do fit. If she then ticks another, the correction is refused until she types in that field again. Text with no list of numbers is for any size, unless it has a digit and that field differed between the sizes that she opened.
- For the near misses in README.md, a digit or a letter may be in any script, and ½ is neither. Brackets count only as a matched pair of one kind, and a stitch count needs a space before its unit. So `(12, 14]`, `[80sts]` and `[slip 2 sts]` are plain words.
- A correction is checked whole, so one to an old line has to mend its near miss, even if only its stitch count changes.
- If a line is corrected twice, a project has one card for it, with the later correction. The pattern's own page lists them all, for every size.
- If the row in hand has had more than one text since the knitter reached it, the counter warns of the earlier ones, and Done asks which they knitted from. It quotes each different text once, with its stitch count, says which is today's, and has none chosen. Texts that are the same knitting count as one, in their latest words. Cancelling saves nothing. Any other row takes one press.
- A screen that hasn't yet heard of a correction doesn't ask, and its Done saves the row with the text that it showed.
- Someone who jumps forward over a corrected line has to say which text they used, and is asked again if the corrections in question change. One answer covers the whole jump, so someone who changed texts partway sets their row in two steps. A rewording brings no question, and isn't among the answers unless its two texts have since been parted.
- A knitter may leave wrong rows in. The correction stays on their board with its count, but no longer counts toward the rows to undo. While it has a pass to come, their list counts it as a correction ahead. If that line is corrected again, they're asked again.
- If the line is then corrected back to the text that they had read when they left the rows in, those rows count as left in once more. A row remembers only the last choice to leave it in.
- Of two choices about leaving a line in, or about retiring a pattern, the last to arrive wins.
- Going back a row counts as undoing it, so the app forgets which text it was knitted from. If that row is wrong or left in, "Back a row" first asks whether it has really been taken out, and cancelling changes nothing. A right row takes one press, even if the row in hand was corrected. That press is refused if a correction makes the row wrong before it arrives.
- A move from a screen that shows an old row is refused.
- To change size, start another project.
- There may be several designers, and each pattern belongs to the one who wrote it. Patterns aren't sold, so everyone who has joined may read them all.
- Nobody corrects or retires a pattern whose designer has left, by being demoted or disabled. Knitters can still start it.
- A retired pattern isn't listed and can't be started. It can still be read, corrected and finished. Each of its projects is marked "Retired" in its knitter's list, beside any rows to undo, corrections ahead or "Finished", and keeps its place there. The project's screen says so above the counter, and links to the pattern's page. Its rows, counts and cards don't change.
- What a designer types in a draft stays on her device until she saves, publishes, discards or deletes it, for up to six months. It stays through a sign-out, and is shown only to her account.
- A copy of a pattern has its corrections written in, and a size that skips a block keeps that block's lines as they were published. If that leaves a line with different words for different sizes, the designer has to write one line for all sizes before she can publish it.
- A pattern has up to 12 sizes, 5,000 rows in each size and 500 corrections. A draft's lines have up to 60,000 characters, and a pattern whose copy would be longer can't be copied. A person has up to 100 projects.
