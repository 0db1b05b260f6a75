# Notes

## Open questions
- **Which shorthand do members write?** SPEC.md gives no grammar. The library reads a fixed vocabulary, and refuses any other word with its position, since a skipped "not" would change the sighting. So the forum should pass the description of the bands, and not a whole post.
- **Does "left: red over blue" say that the rest of that leg was bare?** It's taken not to, since feathers often hide the upper leg. So it fits a study that also puts a flag there.
- **Should a lost or faded band rule a study out?** It does, since it was observed. A study that expects losses can mark those bands as optional in its table.

## Rules that must always hold
1. **Unseen isn't bare.** A leg, or half of one, that I didn't see is never written as having no bands.
2. **Order.** My bands keep their top-to-bottom order in the record and in every study's notation.
3. **Ruled out by evidence.** If what I said is true of a study's bird, that study is listed, however little I saw.
4. **Doubt survives.** Doubt that a study's notation can't express is added in words.
5. **No crash.** Nothing that a member types, and no mistake in a table, brings the forum's server down.
