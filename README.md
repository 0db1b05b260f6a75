# birdband

A library for C that reads a birdwatcher's description of colored leg bands. It returns a record of the bands, the studies whose schemes could fit, and the sighting in each one's notation.

Build the library and its small caller:

    stet release birdband.stet --lib c -o out
    cc -O2 -Iout hosts/c/lookup.c out/libbirdband.a -pthread -o out/lookup

Then try it on the made-up studies in examples/:

    $ out/lookup examples/studies.txt 'lower left: blue or green over red, right leg not seen'
    left leg: upper not seen, lower blue or green over red; right leg: not seen
      Lakeshore Plovers: ?,?R:?,? (lower left: blue or green over red, shade not given)
      Valley Sparrows: (b|g)/r - ? (lower right: not seen)

## Calling it
Start from [hosts/c/lookup.c](hosts/c/lookup.c). out/birdband.h documents each struct, and [hosts/c/tests.c](hosts/c/tests.c) walks through a record.

| Function | What it gives | Free that with |
|-|-|-|
| `birdband_Studies_read(tables)` | The studies, which threads may share, or the line at fault | `birdband_drop_Studies` |
| `birdband_Studies_report(&studies, description)` | The record and the matches, or the bytes at fault | `birdband_drop_Report` |
| `birdband_read_sighting(description)` | Just the record, or the bytes at fault | `birdband_drop_Sighting` |
| `birdband_in_words(&sighting)` | The record in words, for the member to confirm | `birdband_drop_Text` |
| `birdband_description_advice`, `birdband_table_advice` | What to say about a refusal | |

Show a match's `text`, which has both the notation and the words. Text has no zero byte after it, and isn't escaped for HTML.

Time and memory grow with a description's length times the number of studies, and the library sets no limit, so cap the length as you would a post's. Reading 1,000 studies and reporting an ordinary sighting took 25 ms, but a hostile 60 KB description took 11 s and 650 MB.

## What a member can write
| | Examples |
|-|-|
| Leg | `left: red`, `R: metal`, `red on the left`, `red on one leg, metal on the other`, `both legs` |
| Height | `upper`, `tibia`, `above the knee`, `lower`, `tarsus`, and `UL`, `LL`, `UR`, `LR` |
| Order | `red over white`, `red/white`, `RW`, `white under red`, `left: red, white` |
| Color | red, orange, yellow, green, blue, purple, pink, brown, white, gray, black, metal, `light green`, `dark blue`, and the initials `R O Y G B P W K M` |
| Shape | `green ring`, `green flag`, `Gf` |
| Lettering | `white A12`, `Gf(A12)`, `yellow with black letters "AB"`, `white, unreadable`, `plain white` |
| Doubt | `blue or green`, `red?`, `maybe red`, `something over red`, `white A3 or A8`, `white A?3`, `white A*`, `at least red` |
| Bare | `none`, `no bands`, `bare`, `-` |
| Unseen | `not seen`, `hidden`, `?`, or just leaving it out |
| All at once | `RW:MG` is left:right, and `M,RW:Gf,-` has the upper and lower half of each |

Separate positions with `;` or `,`. [src/vocabulary.stet](src/vocabulary.stet) has every word.

## A study's table
The tables are one text, with a row on each line. A line that begins with `#` is a comment, and quotes keep a value's spaces.

    study Terns
      band R red
      band B dark-blue
      band X metal
      band Gf green flag lettered @## in white
      group color R B
      layout UL: Gf  LL: color [color]  LR: X
      write {UL},{LL}:{UR},{LR}
      bare -

| Row | What it says |
|-|-|
| `band CODE COLOR [flag] [lettered [PATTERN...] [in COLOR]]` | A kind of band. In a pattern, `@` is a letter, `#` a digit and `?` either. Without `lettered` it's plain, unless it's metal |
| `group NAME CODE...` | A name for any of several bands |
| `layout UL: ... LL: ... UR: ... LR: ...` | One way that birds are banded, from top to bottom. `[x]` is optional, and a position that's left out has no bands. At least one is required |
| `write TEMPLATE` | The notation, with `{UL}`, `{LL}`, `{UR}` and `{LR}`, or `{L}` and `{R}` for whole legs. Required |
| `bare -` | The sign for no bands, which may be `""`. Required |
| `between /` | What goes between bands. Nothing by default |
| `unknown ?` | What stands in for anything that can't be written, and is then given in words. `?` by default |
| `unseen NS`, `lettering (*)`, `unsure *?`, `either (*/*)` | How to write each of those, if the notation can. Otherwise it goes in words |

## What's proved and what's tested
Proved:
- If the record is true of a bird that's banded by a study's scheme, that study is listed. [src/truth.stet](src/truth.stet) says what "true" means.
- A field of a notation that has no bands to show gets the sign for "no bands" only if the record has all of that position as bare. Inferring heights never makes a position bare.
- Inferring heights, and joining a leg's halves into one field, keep every band in its order.
- No description and no table makes the library panic, and every call ends. Running out of memory still aborts the process.

Only tested:
- That descriptions and tables are read correctly, including that a leg nobody mentioned is recorded as unseen.
- That a study which can't fit is left out.
- That the finished text has the right codes, in order and in the right fields.
- That doubt which a notation can't express is added in words.
- The C side: the structs, threads, leaks and megabyte descriptions ([test/hosts.sh](test/hosts.sh)).
