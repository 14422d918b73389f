# Reviews

## 2027-01-08, at ee3faee

Two small bugs. Neither gives a wrong log or loses a decision, and nothing panicked.

Unless it's given, the samples' header is `from_m,to_m,recovered_m,hardness,fractures,copper`.

### Bugs, worst first

**1. A blank row above the header gets a good file refused.** This is how a spreadsheet writes an empty first row:

    ,,,,,
    from_m,to_m,recovered_m,hardness,fractures,copper
    0,2,2,1,,

- Right answer: the review begins, with one zone from 0.00 to 2.00 m. NOTES.md says "A blank row is skipped." That row is skipped below the header, and so is an empty line above it.
- What it did: exit code 1, and `rocklog: line 1: there's no column called from_m`, though there is one. A first line of one space does the same, and so does either line above the header of a `--resume` log.

**2. The chart can lose copper with nothing to show that it was cut.** The readings are allowed, but far-fetched. In a window of 60 by 16, give it twelve fully recovered 1 m samples from 1000 m, with fractures 12 and copper 1.25, six of hardness 1500000000000 and then six of 2200000000000.

- Right answer: copper is shown, or an ellipsis is. NOTES.md says that a number that doesn't fit on the screen "ends in an ellipsis".
- What it did: the chart has no copper and no ellipsis, as in `Average 1000.00–1006.00  100.0%  1500000000000.0  12.0`. The log still has copper.

### For the owner to decide

Each of these was seen. They follow the rules as written, but could hurt a user.

- **Should an interrupted review be saved?** After Ctrl-C or a signal, `--out` isn't written, and `--resume` refuses the printed table, so each boundary has to be entered again. The same goes for the second of two reviews that finish with the same `--out`. If the terminal drops during a review, there's no table either, and that session's decisions are lost.
- **Should the wrong log be noticed?** A log whose `hole_id` is B resumes on samples whose `hole_id` is A. Holes that are sampled every meter will often fit each other's depths. The samples file itself also passes for a log, if it has no gap and no sample under the minimum.
- **Should resuming say that the last zone grew?** A saved log of 0–4, 4–8 and 8–12 that has lost its last row resumes as 0–4 and 4–12, just like a deepened hole. The only sign is `Resumed with 2 zones.` A samples file that's cut inside its last number isn't noticed either.
- **Should a log remember its minimum?** One with a 1 m zone is refused until `-m 1` is given again, as NOTES.md already asks.
- **Should more headings name a hole?** With `drillhole` as an extra first column, `A,0,6,6,10,,` and `B,100,106,6,50,,` still give a zone from 6 to 106 m with 6.0% recovered.
- **Should one wild reading be able to hide a contact?** Take six 1 m samples of hardness 10, six of 50, and then `12,14,2,99999999,,`. Accepting 12.00 m says that no proposals are left, since the contact at 6.00 m rounds to no strength. With 999999 it's offered, but as `<0.1%`, which looks like noise.

### What was tried

All of it ran on the built program, on a pseudo-terminal.

- 300 random holes, with gaps, lost core, blank readings, repeated values and shuffled rows. Each had 50 random keys, a save, a resume, 50 more keys, a save and an unchanged resume. The boundary, its strength and the count of zones after each key, and every saved log, matched a separate model in exact fractions. The unchanged resume always saved the same bytes.
- Logs that were cut at every byte, doubled, out of order, in odd encodings, with notes of several lines, linked, piped or replaced during the review, and with thin zones at either end.
- `--out` as a folder, a pipe, a dangling or looping link, a name of 255 and 256 bytes, and the same file in two reviews at once.
- Odd spellings of numbers, and the largest readings and depths.
- Keys in one burst, keys after `q`, pasted text, Esc with another key, Ctrl-Z and `fg`, four signals, and a terminal that stalls or drops.
- The keys of all five pages at every width from 60 to 130, and windows from 1 by 1 to 500 by 200.
- 200,000 samples, resumed as 1,000 zones and as 200,000. Opening, and each key that was tried, took under a second.

## 2027-01-08, at dc8cd18

No new bug, and nothing panicked. The code is the same as in the review above, so its two bugs and six questions still stand. This review looked where that one didn't.

Unless it's given, the samples' header is the same as above. "Twelve" is twelve fully recovered 1 m samples from 0 m, six of hardness 10 and then six of 50, with no other readings.

### For the owner to decide

Each of these was seen. They follow the rules as written, but could hurt a user. The worst is first.

- **Should ditto marks in a note be able to hide a row?** In a file typed by hand, two bare `"` are valid CSV for one note of several lines, so the second one's row is part of that note:

      from_m,to_m,recovered_m,hardness,fractures,copper,note
      0,2,2,10,,,granite
      2,4,2,10,,,"
      4,6,2,90,,,"
      6,8,2,10,,,shale

  With no warning, 4–6 m becomes lost core, and the log has 75.0% recovered and hardness 10.0. The four rows would give 100.0% and 30.0. In the same way, Twelve with the log `from_m,to_m,note` / `0,4,oxide` / `4,8,"` / `8,12,"` resumes with two zones, and no boundary at 8.00 m.
- **Should the log say how much of a zone was assayed?** `0,1,1,10,,5` and `1,100,99,10,,` give a 100 m zone with 100.0% recovered and copper 5.000. Nothing in the printed or saved log shows that the grade comes from 1 m. That's likely while assays are still arriving.
- **Should two assays count as much as a whole hole of hardness?** Take twelve 1 m samples whose hardness alternates 10 and 11 down to 6 m, and then 50 and 51. The first proposal is 6.00 m, at 99.9%. Add copper 0.010 at 2–3 m and 0.011 at 3–4 m, and it's 3.00 m, at 66.9%.
- **Should keys typed before the review appears count?** Run `sleep 1; rocklog twelve.csv`, and type `cat` and Enter during the wait. The review opens with 6.00 m accepted, before she could have seen it. It does say `Accepted 6.00 m.`, and `u` is offered.
- **Should piped samples work, or be refused more clearly?** `cat twelve.csv | rocklog /dev/stdin` exits with 1, and says `can't use the terminal: the path or the operation is invalid`. `rocklog <(cat twelve.csv)` works.

### What was tried

All but the last ran on the built program, on a pseudo-terminal.

- What's drawn: 200 random holes, each with 120 random keys and resizes, for about 18,000 screens. The strip of readings, the `▲`, the chart's numbers in both zooms and the on-screen log's numbers all matched a separate exact model, or ended in an ellipsis.
- Scrolling to each row of a log of 60 zones, at three sizes. Shrinking the window, pressing keys and enlarging it left the screen as it was, with the depth question open too.
- 21 odd keys and terminal replies, many with `a`, `r`, `q` or `u` inside them. None made a decision.
- Ctrl-Z, followed by `bg`, by each of three signals, or by a resize and `fg`.
- Empty, repeated and misspelled options, 15 values of `--min-thickness`, redirected input and output, and a file name that isn't UTF-8.
- A save whose folder was renamed during the review, and one over the limit on file size. Each printed the log, exited with 1 and left no file behind.
- Semicolons, tabs, bare CRs, inch marks, a repeated header or row, control characters in a hole's name, and a saved log given as the samples.
- A held key on 200,000 samples. With up to 1,000 zones, 100 presses took under 3 s. With 200,000 zones, 100 presses of Down on the log took 14 s.
- Exact ties, several million with repeats, in a copy of the strength's floating-point arithmetic. Rounding never put the deeper boundary first.
