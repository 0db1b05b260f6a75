# birdband

Researchers mark birds with colored leg bands, and every study writes the combinations in its own way. This library lets a birding forum's C server pass a member's sighting on to the right study.

You give it the member's description of the bands, and a table for each study. It returns a record of what was seen, the studies whose schemes could fit, and the sighting in each one's notation. It also lists the studies that nearly fit, and what to check. It keeps a leg that wasn't seen apart from one that had no bands, and it adds in words any doubt that a notation can't express.

## Try it
The library is written in Stet. Build it and its small caller from the top of the project:

    stet release birdband.stet --lib c -o out
    cc -O2 -Iout hosts/c/lookup.c out/libbirdband.a -pthread -o out/lookup

Then look up a sighting among the four made-up studies in [examples/studies.txt](examples/studies.txt):

    $ out/lookup examples/studies.txt 'lower left: red over yellow; right leg not seen'
    left leg: upper not seen, lower red over yellow; right leg: not seen
      Lakeshore Plovers: ?,RY:?,?
      Valley Sparrows: r/y - ? (lower right: not seen)
    Near misses:
      Estuary Godwits: R: #//#, L: #//RY (upper left: not seen; upper right: not seen; lower right: not seen; near miss: left leg may have upper and lower swapped)

The first line is the **record**, in words for the member to confirm. Each leg has an upper half, above its middle joint, and a lower half. The member didn't mention the upper left, so it's "not seen", and not "no bands".

Next come the **matches**. Each is written in its study's own notation, which the study's table sets out. Whatever that notation can't say follows in brackets.
- Lakeshore Plovers writes `upper left,lower left:upper right,lower right`. So `?,RY:?,?` has red (`R`) over yellow (`Y`) on the lower left, and each `?` is that study's sign for a half that wasn't seen.
- Valley Sparrows writes `lower left - lower right`, with `/` between bands. It has no sign for "not seen", so `?` holds the place and the words explain it.

A **near miss** would fit but for one slip. Estuary Godwits writes each leg as `upper//lower`, with `#` to hold a place. It only puts two colors together on the upper left, so the member may have mistaken the height.

Harbor Gulls isn't listed, since no single slip would make this one of its birds.

A description that can't be read safely is refused, with the bytes at fault and some advice:

    $ out/lookup examples/studies.txt 'left: not red'
    Can't read "not" at byte 6: this isn't a known word; if it's a band's lettering, put it in quotes

## What a member can write
A description says what was seen in each place, in ordinary words or in shorthand.

| | Examples |
|-|-|
| Leg | `left: red`, `R: metal`, `red on the left`, `red on one leg, metal on the other`, `both legs` |
| Height | `upper`, `tibia`, `above the knee`, `lower`, `tarsus`, and `UL`, `LL`, `UR`, `LR` |
| Order | `red over white`, `red/white`, `RW`, `white under red`, `left: red, white` |
| Color | red, orange, yellow, green, blue, purple, pink, brown, white, gray, black, metal, `light green`, `dark blue`, and the initials `R O Y G B P W K M` |
| Shape | `green ring`, `green flag`, `Gf` |
| Lettering | `white A12`, `Gf(A12)`, `yellow with black letters "AB"`, `white, unreadable`, `plain white` |
| Doubt | `blue or green`, `red over either blue or green over red`, `red?`, `maybe red`, `something over red`, `white A3 or A8`, `white A?3`, `white A*`, `at least red` |
| Bare | `none`, `no bands`, `bare`, `-` |
| Unseen | `not seen`, `hidden`, `?`, or just leaving it out |
| All at once | `RW:MG` is left:right, and `M,RW:Gf,-` has the upper and lower half of each |

Separate positions with `;` or `,`. [src/vocabulary.stet](src/vocabulary.stet) has every word.

These rules could surprise a member:
- Beside `Left leg - red`, a line such as `Right leg -` is refused, since it may have been left blank. Write `none` or `not seen`. That goes for any description in which a dash leads from a place or a heading to what's there, and for `Right leg:-` too. `Right: -` and `right - -` still mean no bands.
- "I think" at the start of a sentence doubts all of it: each band is unsure, and "no bands" is "possibly no bands". It may then come before a place, but is refused just before a comma or a stop, where it may be about the sentence before. Later in a sentence, even after "but" or a semicolon, it's like "maybe".
- `red/blue or green/yellow` is refused, since it could be one pair or the other. A choice of colors between two other bands has to begin with "either".
- `R:`, `R white A12` and `R white with code A12` are the right leg. A lone `R` is refused where it could also be red. That's before a color that could be the lettering's, as in `R white code A12` and `R with white A12`, or where `L` names the left leg, as in `L metal, R flag`.
- `Couldn't see either tibia` and `no bands on either leg` are about both legs, but `metal on either leg` is one band. "Either leg" is refused if a comma or a line break cuts it off from "couldn't see" or "no bands", or if its clause is already about one leg.
- `Below the knee the right leg had metal and the left had none` is refused, since the height may cover both legs. Give each its own. That goes for any height that opens a sentence or comes before a leg's name, unless the second leg is unseen or has a half described elsewhere. A label such as `lower right`, `lower red` or `tarsus:` covers only its own place.
- `Lower legs in water, green flag on the tibia` is refused. Name the flag's leg, or write "one leg" or "both legs". Under the label `both legs:`, a band is on both.
- A word outside the vocabulary is refused, since a skipped "not" would change the sighting. So pass the description of the bands, and not a whole post.
- `left: red over blue` doesn't say that the rest of that leg was bare, so it fits a study that also puts a flag above the joint.
- A lost or faded band rules its study out, so it's at best a near miss. A study that expects losses can mark those bands as optional.
- Two-color bands, neck collars and notations that read from the foot up aren't supported. `red/white` is always two bands.
- In the compact form each capital is a band, so `GY:BK` has four. A `?` straight after a band, as in `RW?:M` or `M:Gf(A1)?`, is refused, since it could be a doubt or one more band.
- Once a height is named, a last "above" or "below" means the joint. So `left tarsus: red, white above` has white on the tibia.

## A study's table
The tables are one text, with a row on each line. A line that begins with `#` is a comment, and quotes keep a value's spaces.

    study Terns
      band R red
      band B dark-blue
      band X metal
      band Gf green flag lettered @## in white
      group color R B
      layout UL: Gf  LL: color [color]  LR: X
      write {UL},{LL}:{UR},{LR}
      bare -

| Row | What it says |
|-|-|
| `band CODE COLOR [flag] [lettered [PATTERN...] [in COLOR]]` | A kind of band. In a pattern, `@` is a letter, `#` a digit and `?` either. Without `lettered` it's plain, unless it's metal |
| `group NAME CODE...` | A name for any of several bands |
| `layout UL: ... LL: ... UR: ... LR: ...` | One way that birds are banded, from top to bottom. `[x]` is optional, and a position that's left out has no bands. At least one is required |
| `write TEMPLATE` | The notation, with `{UL}`, `{LL}`, `{UR}` and `{LR}`, or `{L}` and `{R}` for whole legs. Required |
| `omit PART` | A part of the template to leave out when its position has no bands. There may be any number |
| `bare -` | The sign for no bands, in a field that no `omit` row names. It may be `""`. Required |
| `between /` | What goes between bands. Nothing by default |
| `unknown ?` | What stands in for anything that can't be written, and is then given in words. `?` by default |
| `unseen NS`, `lettering (*)`, `unsure *?`, `either (*/*)` | How to write each of those, if the notation can. Otherwise it goes in words |

If a layout bands a half that the template has no field for, that half is always given in words, as in `L:R (upper right: not seen)`.

A table may give two birds the same notation, as the codes `G`, `Y` and `GY` do, or fields that touch. The words then tell them apart, as in `GY:M (lower left: gray; lower right: metal)`.

### Leaving out positions that have no bands
With these rows, a bird with no upper bands is `RW:W`, and not `-,RW:-,W`, in a match or a near miss:

    write {UL},{LL}:{UR},{LR}
    bare -
    omit {UL},
    omit {UR},

A part is a stretch of the template, copied exactly: one field, and perhaps some of the text just before or after it, as in `omit "; R {R}"`. It can't overlap an earlier row's part. Any other is refused at its line, as `bad_omit`. The rows may come before or after `write`.

A position that wasn't seen keeps its part, as in `?,RW:W (upper left: not seen)`. If a notation doesn't show which part was left out, as `R,R,R` doesn't with `write {UL},{LL},{UR},{LR}` where red can go anywhere, every field is also given in words.

## Near misses
Bands fall off and fade, and members mix up left and right. A near miss is a study that's ruled out, but would fit if just one slip was put right in the record:

    $ out/lookup examples/studies.txt 'UL: metal, LL: red, UR: green flag A12, LR: black'
    left leg: upper metal, lower red; right leg: upper green flag with lettering "A12", lower black
      No study fits.
    Near misses:
      Lakeshore Plovers: X,R:Gf(A12),L (near miss: lower left may be missing a band)

| Kind | The change that's tried | Its words, for example |
|-|-|-|
| `missing` | One band is added anywhere in a list, or to a bare half | lower left may be missing a band |
| `color` | One band has another color, and keeps its shape and lettering | left leg band 2 may be red or yellow |
| `lettering` | One band instead has unread lettering, in any color | one leg lower band 1 may have other lettering |
| `order` | Two neighbors in one list change places | lower right bands 1 and 2 may be swapped |
| `heights` | One leg's two halves change places | left leg may have upper and lower swapped |
| `sides` | The two legs change places | left and right may be swapped |

Slips are never combined. A record with no bands has no near misses, and a color slip isn't tried on a record's only band, unless some of its lettering was read.

A report's `near_misses` are in the order of the tables, whether or not there are matches. Each has:
- `slips`: every slip that works, by kind as above, then left or "one" leg first, then from the top down. A slip has its `kind` and `words`, and any `place`, `band_number` and `colors`. Places and numbers are those of the member's record, counting from 1 at the top of a list. For `order` the number is the first of the two, and for `heights` the place is the whole leg.
- `written`: the study's name, the notation, the notes and the text, as in a match. They give what the member said, and never the corrected bird. No side or height is inferred. A band that's like none that the study uses in that position gets the `unknown` sign, with words. A whole leg's field "may have bands that weren't seen" if its heights weren't given and any layout bands both halves of either leg. The last note gives the slips.

## Calling it from C
Start from [hosts/c/lookup.c](hosts/c/lookup.c). out/birdband.h documents each struct, and [hosts/c/tests.c](hosts/c/tests.c) walks through a record.

| Function | What it gives | Free that with |
|-|-|-|
| `birdband_Studies_read(tables)` | The studies, which threads may share, or the line at fault | `birdband_drop_Studies` |
| `birdband_Studies_report(&studies, description)` | The record, the matches and the near misses, or the bytes at fault | `birdband_drop_Report` |
| `birdband_read_sighting(description)` | Just the record, or the bytes at fault | `birdband_drop_Sighting` |
| `birdband_in_words(&sighting)` | The record in words, for the member to confirm | `birdband_drop_Text` |
| `birdband_description_advice`, `birdband_table_advice` | What to say about a refusal | |

Show a match's `text`, or a near miss's `written.text`, which has both the notation and the words. Text has no zero byte after it, and isn't escaped for HTML.

## Limits
### Misreadings
These give no warning, so have the member confirm the record's words.

A place that may not have been seen is recorded as having no bands:
- In `Left leg: white A12. The partly hidden right leg had no bands.`, "partly hidden" goes to the left leg.
- A second "other leg" goes back to the first leg, and takes its bands or its "none" there.
- `Right leg -` is bare, unless a dash elsewhere leads to what was seen.
- "Nothing" is bare in `right: nothing I saw`, and in the sentence after "I saw".
- A height after a leg's bands is only that leg's, so all of the left is bare in `no bands on the left and metal on the right below the knee`.

A band is misplaced or misread:
- "One leg ... and one leg ..." is the same leg twice.
- `R` is a red band in `Left: red/white, R flag`, in `Left: red/white, R ?` and in `lower L red/yellow, upper R flag`.
- Once a height is named, a closing "above it" means above the joint, and `green above red below` has both bands on the tarsus.
- "Other" is always the other leg, even in "the other color".
- Of two colors before a word such as "code", the second is the lettering's, even in `black on white code A12` and `lime green with code A12`.
- `left: white letters A12` is read as a white band.
- A word in capitals may become bands or lettering, as in `ORG` and `red FADED`.

A doubt is lost, which can rule out the right study:
- "I could only see" and "I only saw" make only the first leg's list partial, and a closing "Maybe more." only the last leg's.
- `A12??` has five characters, and `A?3?` has four. `A1...` and `code A1, rest not seen` have just two, so write `A1*`.
- The brackets hold lettering, and not a doubt, in `RW(?):M` and `red/white (??)`.

A word reaches too far, or not far enough:
- A stray apostrophe or space can keep a phrase from affecting the words around it. `I think'` is only "maybe", and "nothing" is bare after a "could only see" that has two spaces before "see".
- Lettering such as `SAW1` counts as "saw", so a later "none" in its sentence is unseen.
- `No bands either on either leg` is about just one leg.

In a table:
- A remark after a row is part of its value, and `lettered IN BLACK` has two patterns.
- A no-break space is part of a sign, so it can make `bare` and `unseen` look alike without being refused.
- A CR alone doesn't end a line, so such a text may be read as no studies. A byte order mark is refused as a missing `study` row.
- If `omit` rows name the whole template, a bird with no bands has an empty text.

### Size and time
A description may have at most 1,000 bytes. A longer one is refused unread, with the reason `too_long`, and the bytes at fault are those after the first 1,000. Tables have no limit.

Time and memory grow with a description's length times the number of studies. Reading 1,000 studies and reporting an ordinary sighting took about 25 ms, of which the report was 4 to 10 ms. Against those, the worst description that was tried took about 2 s and 200 MB, and the worst that made every study a near miss took about 1.2 s. Those are copies of the sample studies. With 12 layouts in each study, the worst took about 4 s.

Thousands of `band` rows in one study are slow. With 10,000, an ordinary post took under 1 s, but one of 996 bytes took about two minutes. List the codes as one row's patterns instead.

## What's proved and what's tested
The proofs start from the record and the studies as they were read. Whether those match what was typed is only tested.

These are proved of `Studies.report`:
- Any description that can be read gets a report, of just that record.
- **Ruled out by evidence.** If the record is true of a bird that's banded by a study's scheme, that study is listed. [src/truth.stet](src/truth.stet) says what "true" means.
- **Unseen isn't bare.** Each match's notation is its study's template with the fields filled in. A field has the sign for "no bands", or is left out by an `omit` row, exactly when the record has all of that position as bare. Inferring heights never makes a position bare. If the sides stay unknown, every field has the `unknown` sign instead.
- **Only bare parts are left out.** Nothing is left out of the template but the parts that `omit` rows name. Each is left out whole or written whole, and it's written if its position has a band.
- **Order.** A field that shows bands shows each one, from top to bottom. Any code that's written for a band is one that the study uses there, for a color that the member named, give or take a shade, as with "blue" and dark blue. The whole field has the `unknown` sign instead if it needs a side or height that stays unknown. It also has that sign if its bands would spell the `bare` or `unseen` sign, which is checked on every call. [src/notation.stet](src/notation.stet) has the details of these three rules.
- **Doubt survives.** Either a field shows each of the record's doubts about its position, or a note has that position in words. `text` has the notation and every note. [src/doubt.stet](src/doubt.stet) has the details.
  - The doubts are an unseen position, "maybe none", a partial view, a guess, a choice of colors, and a color that wasn't made out. Lettering is kept in the same way, whether whole, half read or unread, with its color.
  - A position that has no field gets a note if it has bands or "maybe none". So does one that's unseen or bare, if any of the study's layouts has a band there, even an optional one.
  - An inferred side or height gets a note. So does a field for a whole leg, if the study's bird could have more bands on a half that wasn't described.
- **A match fits a layout.** A study is a match only if the record's bands line up with one of its layouts, in number, place and order, as [src/fit.stet](src/fit.stet) says. That a band of the wrong color, shape or lettering doesn't line up is only tested, for matches and slips alike.
- **One slip away.** If one slip is all that rules a study out, it's a near miss that lists that slip. The exceptions are a record with no bands, and the color of a record's only band if none of its lettering was read. No study is both a match and a near miss. [src/correction.stet](src/correction.stet) says what each slip changes.
- **A near miss says what I saw.** The rules above for bare positions, `omit` parts, order and doubt hold of its text too, with no side or height inferred. A whole leg's field gets its warning of unseen bands as "Near misses" says above.
- **A near miss is honest.** Its last note is "near miss: " and the words of its slips, of which there's at least one. Going by its kind, place and band number, each slip would make the study a match once it was put right, and so would each of its `colors`.

These are proved of every call:
- **No long post is read.** A description is refused for its length exactly when it has more than 1,000 bytes, and then neither the reader of words nor that of the compact form sees it.
- No description and no table makes the library panic, and every call ends. That doesn't limit how long it takes, and running out of memory still aborts the process, which is why `stet release` says that a call "may stop: uses the heap". `in_words` and the two advice functions check the struct that they're given at run time, so pass only one that the library made.

These are only tested:
- That descriptions and tables are read correctly. That includes which leg and height each band or doubt goes to, the order of the bands in the record, that a leg nobody mentioned is unseen, that a place left blank is refused, how far "I think", "either" and a height reach, whether `R` is red or right, that a band is recorded only once, which text an `omit` row names, and that a table with misleading signs or a bad `omit` row is refused.
- That the words themselves are right. Generated records are put into words and read back.
- That an inferred side or height is the only one that the scheme allows.
- That two of a study's birds never get the same text when each is described in full, and that no bird of a sample study then gets words. [src/twins.tests](src/twins.tests) draws tables with confusable codes, signs and `omit` rows, and compares all their birds.
- That a band gets the closest code, and gets the `unknown` sign or words only when it needs them, or when NOTES.md allows words to spare.
- That the words say when a shade, "ring or flag" or lettering that matters to the study wasn't given.
- That a slip's words agree with its other fields, that its colors are all there, and that near misses and slips are in order, once each.
- The C side: the structs, threads, leaks and the longest descriptions ([test/hosts.sh](test/hosts.sh)).

To test the finished text, [src/scenes.tests](src/scenes.tests) generates studies with up to three layouts and any mix of signs, with and without `omit` rows, and [src/model.tests](src/model.tests) says exactly what each should get. For near misses, [src/slip_model.tests](src/slip_model.tests) tries every change to the record.

## Working on it
`stet test` runs the tests. A change has to pass `stet prove --thorough`, and then `stet test --thorough --scripts`, which also runs the C tests and this page's `lookup` examples.

[birdband.stet](birdband.stet) has the functions that C calls, and the main claims. [src/tables.stet](src/tables.stet) reads the studies, [src/scheme.stet](src/scheme.stet) decides which fit, [src/slips.stet](src/slips.stet) finds the near misses, and [src/rewriting.stet](src/rewriting.stet) writes each one's text.

[src/description.stet](src/description.stet) takes a description in words through these steps. The tests of each rule are in the .tests file beside its module.
1. `tokens` splits it into words, and `vocabulary` gives each one its meaning.
2. `context` settles the words that depend on those around them, with `sentences` and `either`.
3. `clauses` reads what was seen in each place, with `bands` and `dashes`.
4. `placing` puts each clause on its leg.
