# Reviews

## 2027-01-08, of d9b7937
I built the release and called it from C, with:
- About 250 descriptions written by hand: odd wording, doubts, blank forms and the compact form. All of the bugs came from these.
- The `omit` ticket's cases, more bad `omit` rows, and a table with CRLF line ends.
- 1,350 random tables with confusable codes and signs, most with `omit` rows, and every bird of each with any of its positions unseen (348,218 records). Each notation agreed with a separate model, and no two records of a study got the same text.
- One study with 4,096 layouts, and one with 2,000 kinds of band. An ordinary description took under 0.1 s, and the worst long one 3.2 s.

### Bugs, worst first
Each is read with no warning. A refusal would also be a right answer to any of them. Terns is the table below, and the other studies are in examples/studies.txt.

    study Terns
      band R red
      band W white
      band M metal
      band Gf green flag
      group color R W
      layout UL: [Gf]  LL: color color  UR: [M]  LR: [color]
      write {UL},{LL}:{UR},{LR}
      bare -
      omit {UL},
      omit {UR},

1. **A partly hidden leg is written as having no bands.**
   - Input: `Left leg: white A12. The partly hidden right leg had no bands.`
   - Right: the right leg wasn't all seen, so Harbor Gulls, which puts metal there, is a match (rules 1, 3 and 4 of NOTES.md).
   - Got: `left leg: at least white with lettering "A12"; right leg: no bands`, so the doubt is on the wrong leg. No study fits, and Harbor Gulls is a near miss with `L W[A12]; R nil`.
   - Likewise `Left leg: red over white. The partly hidden right leg had yellow.` rules out Valley Sparrows, which matches if the second sentence is `Right leg: yellow, partly hidden`.
2. **A height that's given once for both legs leaves an unseen half written as bare.**
   - Input: `Below the knee the right leg had metal and the left had no bands`
   - Right: as for `LR metal, LL none`, both upper halves are unseen, and Estuary Godwits is a match (rules 1 and 3). `Below the knee: right metal, left no bands` is already refused.
   - Got: `left leg: no bands; right leg: upper not seen, lower metal`. No study fits, and Estuary Godwits isn't even a near miss.
   - With Terns, `Below the knee the left leg had red over white and the right had no bands` gives `?,RW:-`, and not `?,RW:?,-`. An unseen part is left out (rule 11).
3. **A second "other leg" goes back to the first leg.**
   - Input, with Terns: `Lower left: red over white; other leg lower: white; other leg upper: none`
   - Right: `?,RW:W (upper left: not seen)`, as with "right leg" in both places. The upper left was never mentioned (rules 1 and 11).
   - Got: `RW:?,W (upper right: not seen)`, with the upper left recorded as bare.
   - Bands move too. `Upper left: metal; other leg upper: green flag A12; other leg lower: red` puts red on the left, and rules out Lakeshore Plovers, which should match with `X,?:Gf(A12),R`.
4. **After "lower legs" or "above the knees", one band becomes two.**
   - Input: `Lower legs in water, green flag A12 on the tibia`
   - Right: one flag, on a leg that wasn't named, so Lakeshore Plovers is a match, as it is for `green flag A12 on the tibia` alone (rule 3). NOTES.md gives such a height to "the last leg that was named", but the member named no one leg.
   - Got: a green flag A12 on each leg, with no match and no near miss. `No bands above the knees, white A12 on the tarsus` also doubles its band, and rules out Harbor Gulls.
5. **"One leg ... and one leg ..." puts both legs' bands on the same leg.**
   - Input: `One leg had red over white above the knee and one leg had metal below the knee`
   - Right: this is true of an Estuary Godwit, so that's a match, as it is with "the other" for the second "one leg" (rule 3).
   - Got: `one leg: upper red over white, lower metal; other leg: not seen`, with no match and no near miss.

### For the owner to decide
These look deliberate, or follow from a written rule, but could hurt a user.
- **An unseen position with no field gets no words.** Give Terns `write {LL}:{LR}` and no `omit` rows. Then `LL: red/white, LR: white` is just `RW:W`, though the unseen upper halves may have bands. SPEC.md asks for words where a notation can't express a doubt. README.md called this proved, and no longer does.
- **A blank can still be read as bare.** The empty form `Left leg -`, `Right leg -` (two lines) has no bands on either leg. `Right leg -` is also bare below `Left leg: red`.
- **So can a leg on which the member saw nothing.** The right leg is bare in `I saw red on the left. Nothing on the right.` and in `left: red over white; right: nothing I saw`.
- **`R` is red once the left leg is named in full.** `Left: red/white, R ?` gains an unsure red band, and Valley Sparrows gets `r/w/r? - ?`. `Left: red/white, R flag` gains a red flag, and no study fits. But `R not seen` there is the right leg.
- **Words in capitals become bands or lettering.** `left: ORG/WHT` is orange over red over green over white, and `GRY` is three bands, though `WHT` and `BLU` are colors. `red FADED` has the lettering "FADED". Each can rule the right study out.
- **A second `?` after lettering is a claim about its length.** `left: white A12?; right: metal` matches Harbor Gulls. With `A12??` or `A?3?`, it's only a near miss.
- **A closing "Maybe more." covers only the last leg.** In `left: red; right: metal. Maybe more.` the left leg's list is taken as complete, which rules out Valley Sparrows.
- **A text can be empty.** With `write {L}:{R}`, `omit {L}:` and `omit {R}`, and a layout whose bands are all optional, `-:-` matches with no notation and no words.
