# Label Formula Lookup Wire
This is a TCP server that works out the numbers for a food's nutrition label. An *operator* runs it with a file of ingredients and their nutrition facts. A *labeler* uses software that connects to it, to look up ingredients and to total the nutrients in a recipe.

The server never treats a missing figure as zero. What it knows of a nutrient in an ingredient is one of four things:
- A *measured amount* is a number with a unit, such as 12 mg.
- A *verified zero* says that the nutrient is known not to be there.
- A *trace* says that it's there, but that there's too little to put a number on.
- An *unknown* says that the file has no value for it.

Every value comes with its unit and its *basis*, which is the amount of food that it describes, such as 100 g or 1 serving. If a recipe measures an ingredient in another way, the server converts by the ingredient's serving weight or density.

If a total would need an unknown value, or a serving weight or density that's missing, the server refuses that total and names the ingredients responsible. A verified zero or a trace adds nothing in any amount of food, so it needs neither figure.

## Running it
Build the server, and start it on the example file:

    stet build
    tmp/main --listen 127.0.0.1:9000 --facts examples/facts.csv

There's no sign-in or encryption, so anyone who can reach that address can read the facts.

Requests and replies are binary records. PROTOCOL.md describes them, along with the errors and the rounding. To try them, run the example client in another terminal. It needs Python 3, and prints its usage if you give it no arguments.

**A search** finds an ingredient's id, and a **lookup** gives its facts:

    $ examples/client.py 127.0.0.1:9000 search milk
    2 Whole milk
    (1 of 1)
    $ examples/client.py 127.0.0.1:9000 lookup 2
    Whole milk
      serving weight: unknown
      density: 1.03 g per 1 ml
      energy: 64 kcal per 100 ml
      protein: 3.3 g per 100 ml
      sodium: 0.044 g per 100 ml
      fiber: 0 g per 100 ml (verified zero)

**A recipe** is a list of *lines*, each with an id and an amount. This one has 250 g of flour, half a liter of milk, two eggs and a serving of syrup, and makes eight servings. The syrup's fiber is unknown, so the recipe gets a total for energy, but none for fiber:

    $ examples/client.py 127.0.0.1:9000 total 1:250:g 2:0.5:l 4:2:serving 5:1:serving for energy:kcal fiber:g per 1:serving of 8:serving
    energy: 181.75 kcal per 1 serving
    fiber: refused
      Vanilla syrup: no value

**A formula** is a recipe that's made in stages. It lists each *preparation*, such as a batter or a filling, with its *yields*, which say how much one batch makes. Then it lists the product. `P0` is the first preparation, so this is 200 g of a batter that makes 850 g, with 10 g of sugar:

    $ examples/client.py 127.0.0.1:9000 formula 1:500:g 2:300:ml 4:2:serving yields 850:g then P0:200:g 3:10:g for energy:kcal
    energy: 545.994118 kcal per recipe

The server sends a trace as a measured 0, and never as a verified zero. So the client ends a measured 0 with `(trace)` in a lookup, and with `(trace, or rounded to 0)` in a total. It joins the words after `search` into one text, with a space between each two. If a command doesn't follow its usage, or doesn't fit in a request, it says so on standard error and exits with 1.

## The facts file
The file is CSV in UTF-8. It has a header, and then a row for each ingredient. The server reads it once, at the start. This is how examples/facts.csv begins:

    id,name,basis,serving_g,density_g_per_ml,energy (kcal),protein (g),sodium (mg),fiber (g)
    1,Wheat flour,100 g,30,,364,10.3,2,2.7
    2,Whole milk,100 ml,,1.03,64,3.3,0.044 g,zero

| Column | Holds |
|-|-|
| `id` | A whole number from 0 to 4294967295, different in each row |
| `name` | 1 to 255 bytes. Two ingredients may have the same name. |
| `basis` | The amount of food that the row's values describe, such as `100 g`, `100 ml` or `1 serving` |
| `serving_g`, `density_g_per_ml` | What a serving and a milliliter weigh. Blank or `unknown` if that isn't known. |
| Any other, up to 1,000 | A nutrient, headed by its name and unit, such as `sodium (mg)` |

| A nutrient's cell | Means |
|-|-|
| `12` | A measured amount, in the column's unit and on the row's basis |
| `0.012 g`, `12 per 1 serving`, `0.012 g per 30 g` | The same, with a unit or a basis of its own |
| `zero` | A verified zero. A plain `0` is a mistake, since exports often write it for "no data". |
| `trace` or `Tr` | A trace. It may have a unit or a basis of its own, as in `trace mg` or `Tr per 1 serving`. |
| blank, or `unknown` | Unknown |

Only those two spellings of a trace count, and only for a nutrient's amount. A limit such as `<0.5` is a mistake, since it may be far more than a trace.

A number is from 0.000001 to 1000000000, with at most six decimal places. PROTOCOL.md lists the units, whose case matters. Nothing checks whether a value or a density is plausible. Each is served as it's written, even 105 g of carbohydrate per 100 g.

In a nutrient's heading, each Unicode space (category Zs), such as a no-break space, counts as one plain space. Lookups and totals use the name with plain spaces, and two headings that then have the same name are a mistake. Nothing else counts as alike. `Fat` and `fat` are two nutrients, and a nutrient's name in a request is matched byte for byte. A no-break space in any other cell stays as it is, so a plain space in a search doesn't match one in an ingredient's name.

### Broken files
Any mistake in the file stops the server, which says what line it's on.

Each row is one line. A cell in quotes may have commas and doubled quotes, as in `"Tortilla, 12"""`. A line break (LF or CR) inside any cell or heading is a mistake, since two stray quotes would otherwise join rows. The server names the line on which that cell begins.

The file has to end with a line break, LF or CRLF, or else it may have been cut short, and the server won't start. A file that's cut just after a line break can't be told from a whole one, so it's served without the rows that it lost.

A file that begins with the bytes FF FE or FE FF looks like UTF-16. The server says to save it as UTF-8, ahead of any other mistake. Without those bytes it doesn't guess, so UTF-16 with no byte-order mark is refused for some other mistake, such as being cut short.

## What's proved
The proofs run from the file's bytes and a request's bytes to the reply's bytes. They take Stet's own libraries, such as those for CSV, Unicode, decimals and sockets, as given. They say what an answer is, and not how soon it comes. They don't rule out a panic, or that a connection is ended for using too much memory or time. The functions that make the claims are in parentheses.

**A total never counts an unknown as zero, and is rounded only once** (`talk.answer`).
- A total is refused exactly when a line's value is unknown, or its unit doesn't convert, or it's a measured value whose basis doesn't. The refusal lists every such line, in order, and no other.
- A line's reasons are just those that apply. A serving weight or a density is asked for only if it's missing and the line can't be added without it, and so only for a measured value.
- The reply names each ingredient that a refusal mentions, once, and no other.
- A total is a verified zero exactly when all its values are, and all their units convert. So one with a trace in it never is.
- Any other total that isn't refused is the exact sum, in the unit and on the basis asked for, rounded once. A verified zero or a trace adds zero to it, in any amount of food. It's called too large exactly when the rounded sum is over a billion units.
- A recipe gets one result for each nutrient that it asks for, in order and under that nutrient's name. Each line counts with its own amount, and its own ingredient's value and weights.

**A formula gets the totals of its scaled ingredients** (`Formula.flatten`, `talk.answer`).
- It's answered as one flat recipe, so all that's proved of a recipe's total holds for it too.
- That recipe has each ingredient's line once, at any depth, under its number in the request, and no other line.
- Each line is scaled by exactly the share of its preparation that goes into the product, counting every use. None is scaled to nothing.
- A formula that's accepted has a use for every preparation, and the right kind of yield for every line that uses one.

**A reply gives just what's known** (`talk.answer`).
- Every amount has its unit and basis, and an unknown or a refused total has no amount.
- A lookup gives that ingredient's name, weights and facts as they were loaded, each fact under its own nutrient's name. A trace is given as a measured 0.
- An otherwise valid request with ids that aren't in the file gets an error that lists those ids, and no others.

**A file that's accepted is loaded as it was written** (`facts_file.decode`, `facts_file.parse`).
- A blank or `unknown` cell is unknown. Only the word `zero` is a verified zero, only `trace` and `Tr` are a trace, and a `0` never becomes a value.
- Every figure comes from its own row and column, with the number, unit and basis that were written for it.
- Each row becomes one ingredient, and each nutrient's heading one nutrient. Nothing else is added, and no two nutrients share a name.
- A nutrient's name and unit are those in its heading, once each Unicode space there is a plain one.
- No cell or heading has a line break in it, so each row is one line.

**A request is read the same way however it's split** (`frames.read`, `requests.decode`, `talk.handle_connection`).
- It's exactly the next frame of the stream, as PROTOCOL.md lays that out. A frame is turned away only for a wrong marker or a body over 65,536 bytes, or if reading the connection fails.
- It's decoded as just what its bytes say, and one that follows PROTOCOL.md is never refused at that step.
- Once it's read, it gets one reply, in the order that the requests came. Only a failed connection or a shutdown can leave it unanswered.
- Before it flattens a formula, and before it totals each nutrient, the server checks whether a shutdown is out of time, and gives up if so.

**A file whose last line is unfinished isn't served** (`main`, `facts_file.decode`).
- The server reads one file, once, and doesn't listen unless it ends with a line break.
- A file is said to look like UTF-16 exactly when it begins with FF FE or FE FF. Any other is called cut short exactly when it doesn't end with a line break.

## What's only tested
- **The tables and limits are right.** The claims share these with the code: each unit's size, kind, code and symbol, the errors' codes, and the limits on a number that's read and on a name. So a wrong size for an ounce would give wrong totals, and pass the proofs.
- **A search finds the right ingredients.** Only the decoding of its request is proved.
- **A valid file is accepted.** It's proved that a valid serving weight, density or nutrient's cell is never refused. The rest is tested, such as headings with any kind of space, and what's said about a mistake, including the line that's named for a stray quote.
- **An invalid request gets the right error.** So do a frame that's too long, and a client of a server that's too busy.
- **An id that isn't in the file is listed just once,** and in the order sent.
- **The heaviest formula that we could build takes about half a second.** Requests take turns, so 500 of those at once take minutes, and hold about 200 MB. They all get their answers (slow/swamped_answers.py, which is run by hand).
- **A new client hears from a swamped server.** Beside 500 connections that each have the heaviest formula in hand, its lookup gets its reply, or the error for a busy server (code 4), within 10 seconds. Beside 50, it gets its reply.
- **The server starts and stops as it should.** That includes serving the file that it was given, how long each takes, and the check that says a shutdown is out of time.
- **Nothing panics.** That a count fits its field in a reply is checked at run time, and a panic would end only that connection.
- **The example client sends what it's given, and shows what comes back.**

The built server is compared with an independent model on 5,000 random recipes, 2,000 random formulas and 40,000 damaged requests. It's also sent the largest requests, filled with clients, and stopped while it's busy.

To check all this, run `stet prove --thorough` and then `stet test --thorough --scripts`. AGENTS.md says where things are in the code, and NOTES.md has the rules that it has to keep.
