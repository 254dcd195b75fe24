# Reviews
The owner has settled all nine questions below. The bug in search is fixed, and so are 1, 4 and 8. For 2, the example client now marks a trace, and for 7, README.md says that nothing checks a figure. The rest get no change.

## 2027-01-06, at e58a77d
**No bug found.**

### Tried, on the built server
- **The file:** about 90 odd cells, headings and layouts, such as zeros in disguise, near misses for a trace, exponents, a byte-order mark, and the same content twice. The example file cut at every byte, read through a link and a slow pipe, and replaced while in use. Two million rows, which load in 2 s.
- **Totals:** README.md's examples, and a trace in recipes and a formula. Rounding at a half and at a billion. A value, a trace, a zero and an unknown, each under 32 preparations that are reused seven times. The largest requests, and test/model.py with three new seeds.
- **Search:** Greek, Korean, Japanese, `ß`, ligatures, and accents typed as one character or two.
- **Connections:** a request sent a byte at a time, 500,000 sent without waiting, and good ones followed by half a frame, a wrong marker or a frame that's too long. HTTP, a port that's in use, and a restart. SIGTERM with 3,000 of the heaviest formulas or 1,000 long searches in hand exits with 0 in under 4 s.

### For the owner to decide
None of these breaks a rule, but each could hurt a user.

1. **Should a line break in an ingredient's name be a mistake?** Two stray quotes in a hand-edited file are valid CSV, and join two rows with no warning. With these rows, under a `fat (g)` column, ingredient 1 is served with ingredient 2's fat, 2 g. Ingredient 2 is gone, and only 1's garbled name shows what happened.

       1,"Pizza,1 g,,,1
       2,Pizza 12",1 g,,,2

2. **Should a trace look like a measured 0?** This is NOTES.md's open question. For an oil whose protein is `trace`, the example client prints `protein: 0 g per 100 g`, and its total is `0 g per recipe`. Only the lack of "(verified zero)" tells a labeler that the nutrient is there.
3. **Should a nutrient that isn't in the file get an error of its own?** As PROTOCOL.md says, it's unknown in every ingredient. So `total 1:1:g for Energy:kcal` says `Wheat flour: no value`, though the flour has `energy`, and the labeler is sent after a figure that isn't missing. A zero-width space in a heading stays in the nutrient's name, so it would do the same with nothing to see.
4. **Should a new client be told when the server is swamped?** While 300 connections each had the heaviest formula in hand, a new client's lookup waited 160 s, with no error 4. The example client gives up after 60 s. A client that was already connected was answered at once, and so was a new one beside 150 such formulas. This seems to be the listener holding off callers. It takes formulas that are built to be slow, but they come to just 1.4 MB, and anyone who can reach the port can send them.
5. **Should the server say how many ingredients it loaded?** As README.md says, a file that's cut just after a line break is served. The example file cut after its header starts as usual, with no ingredients.
6. **Should a search count a no-break space as a plain one?** `whole milk` doesn't find a `Whole milk` that has one. README.md says that it stays in the name, but the labeler may conclude that the ingredient isn't there.

## 2027-01-06, at 0397acb
**One small bug, in search.** No wrong value, total or refusal was found. This review looked where the one above didn't.

### The bug
**A search that ends in `i` or `I` matches the Turkish `İ`.** Serve this file, and run the example client with `search tahi` or `search TAHI`:

    id,name,basis,serving_g,density_g_per_ml
    1,TAHİN,100 g,,

- **The right answer** is `(0 of 0)`, since NOTES.md says that "The Turkish İ and ı don't match i and I."
- **The program** gives `1 TAHİN` and `(1 of 1)`. Yet `search tahin` gives `(0 of 0)`, so someone who types the name sees it appear, and then vanish at its last letter.
- NOTES.md's "accents count" fails in the same way for the Yoruba `Ẹ̀wà`: `ẹ` finds it, and `ẹwà` doesn't. `cafe` rightly doesn't find `Café`.

### Tried, on the built server
- **Time:** silence before a request, after one and in the middle of one, each closed at 60 s. A request spread over 135 s, and one that's completed while the server is paused for 65 s. Clients that read slowly, late or never.
- **Long runs on one connection:** 5,000 of the widest lookups, 300 of the longest refusals and 100 of the heaviest formulas, with the sending side then closed. Each got its reply, and the server stayed under 13 MB. A late reader also got all its replies ahead of a wrong marker or a frame that's too long.
- **Many clients:** 3,000 that reset their connections, and 7,000 at once. Of those, 975 got error 4. The rest sent different recipes in interleaved pieces, and each got its own total.
- **Units,** whose table is only tested: all 3,321 mixes of a line's unit, a basis, a value's unit and a unit that it converts to, against sizes worked out afresh.
- **Search:** every `skip` over 1,001 rows, and the largest one. Turkish, Yoruba and Thai names, and a text that ends just before an accent.
- **The file:** about 45 more, such as a spreadsheet's other exports, reordered columns and numbers that would wrap at 64 bits. The line that's named after blank lines, and after a cell of several lines. 100,000 rows of 1,000 nutrients, which load in under 3 s and take 2 GB.
- **Starting and stopping:** IPv6, a host's name, bad addresses, a folder or no file, SIGINT and SIGHUP. SIGTERM exits with 0 in under 4 s with a client that doesn't read, with 6,000 half-sent requests, and with 5 GB of facts in memory.

### For the owner to decide
None of these breaks a rule. The six questions above are still open.

7. **Should an impossible figure be a mistake?** If the flour's protein is typed as `103` for `10.3`, it's served, and 100 g of flour has 103 g of protein. If the milk's density is `1030`, as a sheet in kg/m³ gives it, 100 g of milk has 0.062136 kcal in place of 62. Nothing warns of either.
8. **Should a file in UTF-16 be called that?** The example file in little-endian UTF-16, as Windows writes it, gets "the file may have been cut short. If it's whole, add a line break at its end". It has one, and adding another gives the same message, so the operator isn't led to save it as UTF-8.
9. **Should a reply that's ready wait for later requests?** With two million rows, a lookup that was sent just ahead of 280 searches took 10 s. Ahead of 1,000, with SIGTERM a second later, it got no reply at all. The listener holds replies back to send them together. With 100,000 rows, the longest wait among 1,000 searches was under half a second.
