# Notes

## Open questions about the spec
None.

## Rules that must always hold
For a labeler:
1. An unknown is never counted or reported as zero. If any of my ingredients lacks a value for a nutrient, I get no total for it.
2. No serving weight or density is ever guessed. A total is refused for a missing one exactly when an ingredient's own measured value needs it. A verified zero or a trace adds zero in any amount of food, so only its unit has to convert. A total that I get is called a verified zero exactly when all its values are. A trace is never one, in a lookup or in a total, since the nutrient is there.
3. A refusal names every ingredient that's responsible, and no other, however deep in my preparations it lies.
4. When every value is known and can be converted, I get my total. It's the exact sum in the unit and on the basis that I asked for, rounded once.
5. Splitting a recipe into preparations never changes its total, or hides an unknown or a missing serving weight or density. I get what one flat recipe of the exactly scaled ingredients would give.
6. A preparation that I send never drops off the label. If no line uses it, I get an error and no total.
7. A yield is never worked out from the ingredients, or converted to another kind. A line that needs a missing one gets an error, even if all its values are zeros or traces.
8. Every value that I'm sent has its unit and its basis. A lookup gives just what the operator wrote, but with plain spaces in a nutrient's name, since the kind of space in a heading never changes an answer.
9. I get the same answer however my request is split on its way.
10. In a search, an accent counts, on the last letter as on any other. So `creme` doesn't find `Crème`, and the Turkish İ and ı don't match i and I. The Greek iota subscript (U+0345) is an accent, so `α` doesn't find `ᾳ`. But `αι` does, since both are `ΑΙ` in capitals.

For the operator:

11. A plain `0` in my file is a mistake, and never a verified zero, since exports often write it for "no data".
12. A limit such as `<0.5` in my file is a mistake, and never a trace, since it may be far more than one.
13. An ingredient's figures all come from the one line of my file that has its id.
14. No value is ever served from a file whose last line is unfinished.

## Other rules
Requests:
- A request with several mistakes gets the error for the first one in its bytes, unless its body is too long. Ids are looked up only once the rest is valid. In a formula, a preparation's number is checked before the quantity that follows it, and a count of yields before the yields. A missing or repeated kind of yield is found at that quantity's unit.
- A request that's still incomplete when its connection closes or times out gets no reply.
- However often its preparations are reused, the heaviest formula takes a few seconds at most.

The facts file:
- A file may have no ingredients, or no nutrients.
- The limit of 255 bytes on a nutrient's name applies once its spaces are plain. A mistake quotes the heading as it was written.
- A quote that's never closed, and a CR with no LF after it, are each reported as a line break in a cell.
- A file with no line break at its end is reported as cut short, whatever else is wrong with it, unless it looks like UTF-16. So is an empty file.

Starting and stopping:
- The server exits with 2 for a bad or missing option, and with 1 for a bad or missing file or an address that it can't listen on.
- Once it's listening, SIGTERM stops it within 4 seconds, and it exits with 0. A request that it can't finish in that time gets no reply.
