# Notes

## Rules that must always hold
1. My zones cover the hole exactly, in whole centimeters, with no gap and no overlap.
2. No zone is thinner than my minimum, whatever I accept, shift, place, move, take out or undo.
3. There's no boundary that I didn't accept, and a change touches only the depths that I chose, so a boundary stays where it is until I move it, take it out or undo it. `u` brings back exactly the decisions and proposals from before a change, however many I take back.
4. A sample weighs its drilled length in an average, however little of it was recovered, and each saved average comes with exactly the length that it was weighted over. Lost core and readings that weren't taken never count as zero.
5. A zone's recovery is the core that really came up from it.
6. I'm always offered the strongest boundary that's left, and never one whose refusal still stands.
7. A file of samples that names two holes in one of the hole columns never gives me a log.
8. No decision is made or taken back while the window is too small, which is under 60 columns or under 16 rows.
9. Every boundary in a log that I resume comes back at exactly its depth, with no others, or the review doesn't begin. Those count as boundaries that I accepted, but resuming isn't a change, so `u` never takes it back.
10. If I resume with the same samples and the same minimum, and finish without a change, I save the same log again.
11. With `--out`, an interrupted review in which I changed the boundaries leaves a log that resumes with exactly those boundaries, if the file can be made. No file is ever replaced.
12. No row of my samples or my log is ever left out without my being told. The limit is that a cell of several lines is read if it has fewer commas than a row. So two stray quotes can still hide a row that's short of cells, or one in a file whose header is itself lengthened by a stray quote.

## Other rules

### Reading the samples or a log
- Columns may be in any order, and their names in any case. Those that aren't needed may share a name, and needn't be UTF-8.
- A blank row is skipped, above the header too, but still counts in a message's line. A file with only blank rows is reported at line 1.
- A file that begins with either UTF-16 byte order mark is refused for its encoding.
- A file is refused, with the line first, for broken CSV, a needed column that's missing or repeated, a row with too few or too many cells, or a part of a centimeter.
- A cell that may hide a row is reported at the line where its row begins, ahead of that row's other mistakes, except broken CSV. A heading counts as a cell, and a lone CR as a line break.
- A mistake in the samples, or a hole that's shorter than the minimum, is reported before one in a resumed log, and that before a problem with `--out`.

### The samples
- Rows may be in any order. The hole runs from the top of the shallowest to the bottom of the deepest, so it needn't begin at 0, and core that was lost at either end needs a row with nothing recovered.
- They're also refused, with the line first, for overlapping rows, more recovered than drilled, a reading where nothing was recovered, or a reading that's negative or not a number, such as a lab's -99 or <0.01. A file with no samples is reported at its header's line.
- A reading is rounded to six places.
- Each hole column is checked by itself, even if two have the same heading. Names are compared byte for byte, apart from ASCII whitespace around them and the case of A to Z. The first row whose name differs from its column's first is the one reported, ahead of any overlap or any mistake in its numbers.

### A resumed log
- A zone's thickness is judged once the first zone has grown to the top of the hole, and the last to its bottom. A row isn't the last if another follows it, even one that can't be read.
- A refusal begins `rocklog: --resume: `. Within a row, the faults are looked for in this order: its cells, meeting the zone before, its depths in the samples, and its thickness. No line is named for a log that has no zones.

### Proposals and decisions
- A boundary is always between two samples, and a gap between rows counts as one sample. Since a tie goes to the shallowest, a contact in lost core is proposed at the top of the loss.
- A stretch runs from one decision to the next, whether accepted or refused, and has at most one proposal. That proposal's two sides are what's compared and drawn.
- A measure that has no readings on one side adds nothing to a boundary's strength, and one that never varies in the hole is left out. A boundary of no strength isn't proposed. Any strength under 0.1%, even none, is shown as `<0.1%`.
- A shift may come closer to a refusal than the minimum, but can't reach or pass it.
- A shift only lasts if it's accepted. Refusing a shifted proposal refuses it at the depth where it was proposed, so the depth on the screen may be offered next, and `u` brings a proposal back unshifted.
- Carrying a boundary onto another, or onto an end of the hole, counts as making a zone too thin.
- Accepting a depth that's accepted already isn't a change, and nor is putting a boundary down where it was. An undo or a shift that can't be done leaves the review as it was.
- A refusal that was replaced only comes back by `u`, and not when its boundary is moved away or taken out.

### Keys and the screen
- Keys that are pressed in a small window are dropped until the review has been redrawn. That includes Ctrl-Z, which is also dropped while a depth is being asked for, and while a boundary is being carried.
- Esc and a key that follows at once are two keys. So Alt and a letter act as Esc and that letter.
- A typed depth has to be in the hole and in whole centimeters, and goes by its value, so `3.`, `.5` and `103.500` will do. Of two places that are equally near, the cursor goes to the shallower. Pasted text is dropped. The answer may be of any length, and its end stays in view. The message about a wrong one stays until the question closes.
- From the log, `u` returns to the cursor if there is one, or else to any proposals.
- The log on the screen chooses its columns by all of its zones, so scrolling doesn't change them. If it's still too wide, its averages are cut before its depths.
- At every allowed size, a space at least separates the headings. A number, or a heading of the log, that doesn't fit on the screen ends in an ellipsis, and so does any row of the chart that can't show all of its numbers in full. The printed and saved logs are never cut.
- A list of keys only breaks between one key's words and the next key.

### The end of a review
- The lines below the printed table go by row and then by column, and cover the whole hole's row too. A dash gets no line.
- Only where the boundaries stand decides whether an unfinished log is saved. Refusals, a boundary that's still being carried, and changes that cancel out don't count. A second Ctrl-C or signal during that save is dropped, and if that save fails, the exit code doesn't change.
- The exit code is 0 for a finished log, 1 for a problem with a file or the terminal, 2 for a wrong option and 130 after Ctrl-C. A signal such as SIGTERM prints the log so far, and then ends the program with that signal.
