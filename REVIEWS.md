# Reviews

## 2027-01-08, of d9b7937
I built the release and called it from C, with:
- About 250 descriptions written by hand: odd wording, doubts, blank forms and the compact form. All of the bugs came from these.
- The `omit` ticket's cases, more bad `omit` rows, and a table with CRLF line ends.
- 1,350 random tables with confusable codes and signs, most with `omit` rows, and every bird of each with any of its positions unseen (348,218 records). Each notation agreed with a separate model, and no two records of a study got the same text.
- One study with 4,096 layouts, and one with 2,000 kinds of band. An ordinary description took under 0.1 s, and the worst long one 3.2 s.

### Bugs, worst first
Each is read with no warning. A refusal would also be a right answer to any of them. Terns is the table below, and the other studies are in examples/studies.txt.

    study Terns
      band R red
      band W white
      band M metal
      band Gf green flag
      group color R W
      layout UL: [Gf]  LL: color color  UR: [M]  LR: [color]
      write {UL},{LL}:{UR},{LR}
      bare -
      omit {UL},
      omit {UR},

1. **A partly hidden leg is written as having no bands.**
   - Input: `Left leg: white A12. The partly hidden right leg had no bands.`
   - Right: the right leg wasn't all seen, so Harbor Gulls, which puts metal there, is a match (rules 1, 3 and 4 of NOTES.md).
   - Got: `left leg: at least white with lettering "A12"; right leg: no bands`, so the doubt is on the wrong leg. No study fits, and Harbor Gulls is a near miss with `L W[A12]; R nil`.
   - Likewise `Left leg: red over white. The partly hidden right leg had yellow.` rules out Valley Sparrows, which matches if the second sentence is `Right leg: yellow, partly hidden`.
2. **A height that's given once for both legs leaves an unseen half written as bare.**
   - Input: `Below the knee the right leg had metal and the left had no bands`
   - Right: as for `LR metal, LL none`, both upper halves are unseen, and Estuary Godwits is a match (rules 1 and 3). `Below the knee: right metal, left no bands` is already refused.
   - Got: `left leg: no bands; right leg: upper not seen, lower metal`. No study fits, and Estuary Godwits isn't even a near miss.
   - With Terns, `Below the knee the left leg had red over white and the right had no bands` gives `?,RW:-`, and not `?,RW:?,-`. An unseen part is left out (rule 11).
3. **A second "other leg" goes back to the first leg.**
   - Input, with Terns: `Lower left: red over white; other leg lower: white; other leg upper: none`
   - Right: `?,RW:W (upper left: not seen)`, as with "right leg" in both places. The upper left was never mentioned (rules 1 and 11).
   - Got: `RW:?,W (upper right: not seen)`, with the upper left recorded as bare.
   - Bands move too. `Upper left: metal; other leg upper: green flag A12; other leg lower: red` puts red on the left, and rules out Lakeshore Plovers, which should match with `X,?:Gf(A12),R`.
4. **After "lower legs" or "above the knees", one band becomes two.**
   - Input: `Lower legs in water, green flag A12 on the tibia`
   - Right: one flag, on a leg that wasn't named, so Lakeshore Plovers is a match, as it is for `green flag A12 on the tibia` alone (rule 3). NOTES.md gives such a height to "the last leg that was named", but the member named no one leg.
   - Got: a green flag A12 on each leg, with no match and no near miss. `No bands above the knees, white A12 on the tarsus` also doubles its band, and rules out Harbor Gulls.
5. **"One leg ... and one leg ..." puts both legs' bands on the same leg.**
   - Input: `One leg had red over white above the knee and one leg had metal below the knee`
   - Right: this is true of an Estuary Godwit, so that's a match, as it is with "the other" for the second "one leg" (rule 3).
   - Got: `one leg: upper red over white, lower metal; other leg: not seen`, with no match and no near miss.

### For the owner to decide
These look deliberate, or follow from a written rule, but could hurt a user.
- **An unseen position with no field gets no words.** Give Terns `write {LL}:{LR}` and no `omit` rows. Then `LL: red/white, LR: white` is just `RW:W`, though the unseen upper halves may have bands. SPEC.md asks for words where a notation can't express a doubt. README.md called this proved, and no longer does.
- **A blank can still be read as bare.** The empty form `Left leg -`, `Right leg -` (two lines) has no bands on either leg. `Right leg -` is also bare below `Left leg: red`.
- **So can a leg on which the member saw nothing.** The right leg is bare in `I saw red on the left. Nothing on the right.` and in `left: red over white; right: nothing I saw`.
- **`R` is red once the left leg is named in full.** `Left: red/white, R ?` gains an unsure red band, and Valley Sparrows gets `r/w/r? - ?`. `Left: red/white, R flag` gains a red flag, and no study fits. But `R not seen` there is the right leg.
- **Words in capitals become bands or lettering.** `left: ORG/WHT` is orange over red over green over white, and `GRY` is three bands, though `WHT` and `BLU` are colors. `red FADED` has the lettering "FADED". Each can rule the right study out.
- **A second `?` after lettering is a claim about its length.** `left: white A12?; right: metal` matches Harbor Gulls. With `A12??` or `A?3?`, it's only a near miss.
- **A closing "Maybe more." covers only the last leg.** In `left: red; right: metal. Maybe more.` the left leg's list is taken as complete, which rules out Valley Sparrows.
- **A text can be empty.** With `write {L}:{R}`, `omit {L}:` and `omit {R}`, and a layout whose bands are all optional, `-:-` matches with no notation and no words.

## 2027-01-08, of 61dad3b
A second look at the same code, where the review above didn't go. Its bugs aren't repeated here. I built the release and called it from C, with:
- 19,200 descriptions made from known birds, half with a slip added, against 2,880 random studies with shades, flags, patterns and lettering colors. The matches, and the words and order of the slips in 12,775 near misses, agreed with a separate model. No inferred side or height was wrong.
- Eight threads sharing the studies, with 4 million scrambled descriptions and 80,000 damaged tables, small stacks, forks, and reports kept after their studies were freed. A shorter run had the address sanitizer. Nothing crashed, hung or leaked.
- About 35 odd tables written by hand, and studies that list up to 10,000 lettered bands.
- About 130 descriptions written by hand, mostly on lettering, initials and words that reach across clauses.

### Bugs, worst first
Bugs 1 to 5 are read with no warning, and a refusal would also be a right answer. The studies are in examples/studies.txt unless they're given.

1. **"Either leg" reaches only one leg, so an unseen half is written as bare.**
   - Input: `Left leg: no bands. Right leg: metal. Couldn't see above the knee on either leg.` So too with `Couldn't see either tibia.`
   - Right: as with "on both legs", the upper left is unseen, and Estuary Godwits is a match (rules 1 and 3 of NOTES.md).
   - Got: `left leg: no bands; right leg: upper not seen, lower metal`. No study fits, and Harbor Gulls is a near miss with `L nil; R M`.
2. **The band's own color is taken for that of its lettering.**
   - Input: `left: black on white code A12; right: metal`
   - Right: that's black letters on a white band, so Harbor Gulls matches with `L W[A12]; R M`, as it does for `white with black code A12` (rule 3). `black on white A12` is already refused.
   - Got: `black with white lettering "A12"`, the other way round. Harbor Gulls isn't even a near miss.
   - Likewise `lime green with code A12` has green lettering, and `navy blue engraved A12` has blue. The first rules out a study with `band L light-green lettered @## in black`, which `lime with code A12` matches.
3. **After a height, an `R` for right becomes a red band on the left.**
   - Input: `lower L red/yellow, upper R flag`
   - Right: a refusal, by NOTES.md's rule on `L` and `R`, which `R upper flag` there already gets. With `upper right flag`, Lakeshore Plovers matches.
   - Got: `left leg: upper red flag, lower red over yellow; right leg: not seen`, and no study fits.
4. **An `R` for red becomes the right leg, and its lettering becomes the band.**
   - Input: `R with white letters A12`
   - Right: a red band on a leg that wasn't named, as for `red with white letters A12`. README.md gives `R` as an initial.
   - Got: `right leg: white with lettering "A12"`. Harbor Gulls, which has no red bands, matches with `L NS; R W[A12]` and no words, so its bander would log another bird.
   - `left: M, R with white letters A12` gives `L M; R W[A12]`, though it's refused with `Y` for `R`.
5. **"I could only see" covers just the first leg of its sentence.**
   - Input: `I could only see metal on the right and red on the left`
   - Right: both lists are partial, so Valley Sparrows and Lakeshore Plovers match, as they do for `I could only see red on the left and metal on the right` (rules 3 and 4).
   - Got: `left leg: red; right leg: at least metal`, and both are only near misses. So too with "I only saw".
6. **One post takes minutes against a study that lists its rings one by one.**
   - Input: a 360 KB table with `band M metal`, the rows `band 0000 white lettered 0000` to `band 9999 white lettered 9999`, a group `coded` of those, `layout LL: coded LR: M`, `write {LL}:{LR}` and `bare -`. The description is `LL: `, 980 of `W`, and `?; LR: metal`.
   - Right: seconds. It takes 1 s with the same codes as the patterns of one `band` row. Tables have no limit, and README.md's worst figure is 4 s for 1,000 studies.
   - Got: 146 s for that one study. It took 33 s with 5,000 rings, and 7 s with 2,500. An ordinary description takes under 1 s.

### For the owner to decide
- **"Above it" means above the joint.** `Right tarsus: metal, and a green band above it` puts green on the tibia, and Valley Sparrows isn't even a near miss. That follows from the rule on a last "above", but "it" is surely the metal band. Without its comma, `Left tibia: metal; right: green flag above red below` has both bands on the tarsus.
- **A doubt in brackets can be lettering.** `RW(?):M` has a sure white band with unread lettering, and no study fits, though `left: RW(?); right: M` is a doubt. `left: red/white (??); right: metal` has the lettering "??", and no study fits.
- **Half-read lettering can pass for all of it.** `white A1...` and `white code A1, rest not seen` each have just "A1", so Harbor Gulls is only a near miss. It matches with `A1*`.
- **"Other" is always the other leg.** `Left leg: red, and the other color was hidden` has just one band on the left, which rules out Valley Sparrows. With "was white", the white band is on the right.
- **Some mistakes in a table pass in silence.**
  - A remark after a row is part of its value. `bare -  # no bands` is written into the notation, and `lettered @## # 2019` gains two patterns.
  - `lettered IN BLACK` is two patterns, so the study's own birds are ruled out.
  - With a no-break space after `bare -`, `unseen -` isn't refused, and an unseen position then looks bare, with no words.
  - examples/studies.txt with only CR for its line ends is read as no studies, so every post gets "No study fits."
- **A table saved with a byte order mark is refused** at line 1, with advice to begin with "study NAME", even if it does.
