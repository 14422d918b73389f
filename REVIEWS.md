# Reviews

## 2027-01-08, at ee3faee

Two small bugs. Neither gives a wrong log or loses a decision, and nothing panicked.

Unless it's given, the samples' header is `from_m,to_m,recovered_m,hardness,fractures,copper`.

### Bugs, worst first

**1. A blank row above the header gets a good file refused.** This is how a spreadsheet writes an empty first row:

    ,,,,,
    from_m,to_m,recovered_m,hardness,fractures,copper
    0,2,2,1,,

- Right answer: the review begins, with one zone from 0.00 to 2.00 m. NOTES.md says "A blank row is skipped." That row is skipped below the header, and so is an empty line above it.
- What it did: exit code 1, and `rocklog: line 1: there's no column called from_m`, though there is one. A first line of one space does the same, and so does either line above the header of a `--resume` log.

**2. The chart can lose copper with nothing to show that it was cut.** The readings are allowed, but far-fetched. In a window of 60 by 16, give it twelve fully recovered 1 m samples from 1000 m, with fractures 12 and copper 1.25, six of hardness 1500000000000 and then six of 2200000000000.

- Right answer: copper is shown, or an ellipsis is. NOTES.md says that a number that doesn't fit on the screen "ends in an ellipsis".
- What it did: the chart has no copper and no ellipsis, as in `Average 1000.00–1006.00  100.0%  1500000000000.0  12.0`. The log still has copper.

### For the owner to decide

Each of these was seen. They follow the rules as written, but could hurt a user.

- **Should an interrupted review be saved?** After Ctrl-C or a signal, `--out` isn't written, and `--resume` refuses the printed table, so each boundary has to be entered again. The same goes for the second of two reviews that finish with the same `--out`. If the terminal drops during a review, there's no table either, and that session's decisions are lost.
- **Should the wrong log be noticed?** A log whose `hole_id` is B resumes on samples whose `hole_id` is A. Holes that are sampled every meter will often fit each other's depths. The samples file itself also passes for a log, if it has no gap and no sample under the minimum.
- **Should resuming say that the last zone grew?** A saved log of 0–4, 4–8 and 8–12 that has lost its last row resumes as 0–4 and 4–12, just like a deepened hole. The only sign is `Resumed with 2 zones.` A samples file that's cut inside its last number isn't noticed either.
- **Should a log remember its minimum?** One with a 1 m zone is refused until `-m 1` is given again, as NOTES.md already asks.
- **Should more headings name a hole?** With `drillhole` as an extra first column, `A,0,6,6,10,,` and `B,100,106,6,50,,` still give a zone from 6 to 106 m with 6.0% recovered.
- **Should one wild reading be able to hide a contact?** Take six 1 m samples of hardness 10, six of 50, and then `12,14,2,99999999,,`. Accepting 12.00 m says that no proposals are left, since the contact at 6.00 m rounds to no strength. With 999999 it's offered, but as `<0.1%`, which looks like noise.

### What was tried

All of it ran on the built program, on a pseudo-terminal.

- 300 random holes, with gaps, lost core, blank readings, repeated values and shuffled rows. Each had 50 random keys, a save, a resume, 50 more keys, a save and an unchanged resume. The boundary, its strength and the count of zones after each key, and every saved log, matched a separate model in exact fractions. The unchanged resume always saved the same bytes.
- Logs that were cut at every byte, doubled, out of order, in odd encodings, with notes of several lines, linked, piped or replaced during the review, and with thin zones at either end.
- `--out` as a folder, a pipe, a dangling or looping link, a name of 255 and 256 bytes, and the same file in two reviews at once.
- Odd spellings of numbers, and the largest readings and depths.
- Keys in one burst, keys after `q`, pasted text, Esc with another key, Ctrl-Z and `fg`, four signals, and a terminal that stalls or drops.
- The keys of all five pages at every width from 60 to 130, and windows from 1 by 1 to 500 by 200.
- 200,000 samples, resumed as 1,000 zones and as 200,000. Opening, and each key that was tried, took under a second.
