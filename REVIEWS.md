# Reviews

## 2027-01-06, at e58a77d
**No bug found.**

### Tried, on the built server
- **The file:** about 90 odd cells, headings and layouts, such as zeros in disguise, near misses for a trace, exponents, a byte-order mark, and the same content twice. The example file cut at every byte, read through a link and a slow pipe, and replaced while in use. Two million rows, which load in 2 s.
- **Totals:** README.md's examples, and a trace in recipes and a formula. Rounding at a half and at a billion. A value, a trace, a zero and an unknown, each under 32 preparations that are reused seven times. The largest requests, and test/model.py with three new seeds.
- **Search:** Greek, Korean, Japanese, `ß`, ligatures, and accents typed as one character or two.
- **Connections:** a request sent a byte at a time, 500,000 sent without waiting, and good ones followed by half a frame, a wrong marker or a frame that's too long. HTTP, a port that's in use, and a restart. SIGTERM with 3,000 of the heaviest formulas or 1,000 long searches in hand exits with 0 in under 4 s.

### For the owner to decide
None of these breaks a rule, but each could hurt a user.

1. **Should a line break in an ingredient's name be a mistake?** Two stray quotes in a hand-edited file are valid CSV, and join two rows with no warning. With these rows, under a `fat (g)` column, ingredient 1 is served with ingredient 2's fat, 2 g. Ingredient 2 is gone, and only 1's garbled name shows what happened.

       1,"Pizza,1 g,,,1
       2,Pizza 12",1 g,,,2

2. **Should a trace look like a measured 0?** This is NOTES.md's open question. For an oil whose protein is `trace`, the example client prints `protein: 0 g per 100 g`, and its total is `0 g per recipe`. Only the lack of "(verified zero)" tells a labeler that the nutrient is there.
3. **Should a nutrient that isn't in the file get an error of its own?** As PROTOCOL.md says, it's unknown in every ingredient. So `total 1:1:g for Energy:kcal` says `Wheat flour: no value`, though the flour has `energy`, and the labeler is sent after a figure that isn't missing. A zero-width space in a heading stays in the nutrient's name, so it would do the same with nothing to see.
4. **Should a new client be told when the server is swamped?** While 300 connections each had the heaviest formula in hand, a new client's lookup waited 160 s, with no error 4. The example client gives up after 60 s. A client that was already connected was answered at once, and so was a new one beside 150 such formulas. This seems to be the listener holding off callers. It takes formulas that are built to be slow, but they come to just 1.4 MB, and anyone who can reach the port can send them.
5. **Should the server say how many ingredients it loaded?** As README.md says, a file that's cut just after a line break is served. The example file cut after its header starts as usual, with no ingredients.
6. **Should a search count a no-break space as a plain one?** `whole milk` doesn't find a `Whole milk` that has one. README.md says that it stays in the name, but the labeler may conclude that the ingredient isn't there.
