# Notes

## Open questions
The spec doesn't settle these, so each has a choice that the owner may want to change.

- **What makes a part practical?** Coils from 100 nH to 100 mH and capacitors from 10 pF to 10 uF
  count as easy to get. A ladder is judged by its worst part, and then by how alike its values are.
- **Does `1/2s` mean half of s, or one over 2s?** Engineers write both, and a wrong guess is a
  different circuit, so it's refused with the two spellings to choose from. `1/2 s` is half of s.
- **Which ladders are "possible"?** Those in which every step takes the whole pole at the high or
  the low end, so they have the fewest parts. Their number triples with every two parts, so only
  the best ten are printed unless more are asked for.

## Rules that must always hold
1. Folding a ladder back up gives exactly the formula that I entered.
2. No ladder that I'm offered has a negative part, or a part of zero.
3. A formula that coils and capacitors can make is never refused, and any other is refused with the
   test or the division step that failed.
4. My formula is read as I wrote it, and no coefficient is rounded.
5. No ladder is missed or listed twice, and a more practical one never comes after a less practical
   one.
6. The diagram and the scaled values are those of the ladder that was found.
