# Notes

## Rules that must always hold
The misreadings under ["Limits" in README.md](README.md#limits) are the known exceptions to these rules. The owner has decided that they stay as they are.

1. **Unseen isn't bare.** A leg, or half of one, that I didn't see, or didn't speak of, is never written as having no bands. Nor is a place that I left blank.
2. **Order.** My bands keep their top-to-bottom order in the record and in every study's notation.
3. **Ruled out by evidence.** If what I said is true of a study's bird, that study is listed, however little I saw.
4. **Doubt survives.** Doubt that a study's notation can't express is added in words.
5. **No crash.** Nothing that a member types, and no mistake in a table, brings the forum's server down.
6. **One text, one bird.** Two of a study's birds that differ in their bands, each fully described, never get the same text.
7. **No long post is read.** No description over 1,000 bytes is read, and none is refused for its length at 1,000 or fewer.
8. **One slip away.** If one slip is all that rules a study out, it's a near miss. The exceptions are a record with no bands, and the color of a record's only band if none of its lettering was read. No study is both a match and a near miss.
9. **A near miss says what I saw.** Rules 1, 2, 4 and 13 hold of its text too.
10. **A near miss is honest.** Its text always says that it is one, and each slip that it names would really make the study fit.
11. **Only bare parts are left out.** Only a part that my table names is ever left out, and never one whose position has a band. By rule 1, nor is one whose position I didn't see.
12. **One band, once.** A band that I name once is recorded once, unless I say that both legs have it.
13. **Unseen is said.** If I didn't see a place that a study bands, that study's text says so, by its sign or in words.

## Other rules
These add to what SPEC.md and README.md say.

### What was seen
- A sentence ends at `.` or `!`, or before a line that has a colon.
- "No bands seen" means unseen. So does "nothing" or "no bands" after "saw" or "could only see" in the same sentence.
- "Maybe none" is matched and written as unseen, with words.
- Bands that are listed for a height are all that's there, unless the member says "at least", "maybe more" or the like.
- A band that the member is unsure of may be any band, or none. `?` doubts the band or the initials before it. "Maybe" doubts the rest of its list, or at the end, all of it.
- In the compact form, a `?` that begins a list is a band whose color wasn't made out.

### Legs and heights
- A lone list of bands with no leg is on one leg, and the other is unseen.
- A height with no leg is of the last leg that was named. Bands there are refused if the other leg lacks just that height too, unless they're under a label such as "right:".
- Bands with no leg go on both legs only in a list that "both legs" or "each leg" began. That takes a label, a band or "had" after those words, and then the same sentence or a label such as "lower:".
- "Red, maybe more above the knee" and "red, rest hidden on both legs" are refused, since the place may not be the red band's.
- A dash after a leg's name is a heading, and not "no bands", if the next line or sentence begins with a height. Any other dash that could head a later clause about the same place, as in "lower legs - left red", is refused.

### Bands and lettering
- A slash means "over", and never "or". So does a comma between bands, but it's refused where both parts could be about one band, as in "blue, maybe green" or "a flag, green". "Red and blue" gives no order, and is refused.
- A choice of shades, as in "light or dark blue", or of the lettering's color, needs no "either".
- `B` is blue or black, `P` is pink or purple, `G` is green, `K` is black and `LL` is lower left. A description is never read by a study's own codes.
- "Blue" and "green" fit either shade. The shade of any other color is dropped.
- "Ring" rules out a flag, and "band" doesn't. If a band could be either, it's written as the ring, with words.
- A word or a place in brackets, as in `W(faded)` or `W(L)`, is never lettering, and what's in quotes always is. Capitals after a band that could be lettering or a small word, as in `Gf AN`, are refused.
- Lettering is ASCII, and is recorded in capitals. If its only `?` is at its end, as in "A12?", it fits any pattern, since all of it may be in doubt.

### Writing a notation
- A side or a height that wasn't given is filled in if a matching study's scheme leaves one choice.
- A color that wasn't made out is never filled in.
- Every field, even one that's left out, is also given in words if the notation could be split into the study's fields, codes and signs in two ways. That takes no account of how many bands the layouts have, and it's enough that the notation's start does, so the words may be to spare. In a study with an `omit` row, spaces at either end of a notation, or several in place of one, don't tell two readings apart.
- A field for a whole leg gets words for the heights that were given, if a layout has the same bands at other heights. So a near miss whose bands are only at the wrong heights always gets them.
- A band gets words if another kind of band has its code, and they differ only in something that isn't written, such as the color of the lettering. A metal band with no lettering gets none.

### Tables that are refused
- Its `unseen` or `unknown` sign is blank or the same as `bare`, or one of those three spells a list of its codes, as `bare RW` does with the codes `R` and `W`.
- Its `unsure` or `either` adds nothing to show the doubt, or turns one of its codes into other codes, as `unsure *f` does with `G` and `Gf`.
- Its `bare` is blank and its template has only spaces, or nothing, between two fields, whatever its `omit` rows.

### Near misses
- A near miss whose sides weren't given has the `unknown` sign in every field, even if its two legs are alike.
- Lettering that's all `?` and `*`, as in `purple "???"`, wasn't read, so it doesn't allow a color slip on a record's only band. An unsure band counts as one of a record's bands.
- A color slip names only the kinds of band that could be at that very spot. A study's "green" isn't named where only its "dark green" goes.
- A leg with no bands is two bare halves, so a band that's missing from it is placed by its half, as in "lower right".
