# Notes

## Open questions about the spec
- **What is "within tolerance"?** It's taken to be a fraction of the transform's largest stretch. It's 1e-9 unless the caller gives another.
- **May a blend start or end at a flat transform?** It may, since growing from nothing is a common animation. A flat transform is neither mirrored nor unmirrored, so it blends with both. That goes for one that's only flat within the tolerance too, such as a scale by (1, -1e-12).
- **Which classes are there?** The spec names none. They were chosen so that each contains the one before, which gives "simplest" one meaning. Flat transforms have a class apart.

## Rules that always hold
1. Multiplying my factors gives my matrix back, within the tolerance, even if it's flat.
2. A blend gives me exactly my first transform at 0, and exactly my second at 1.
3. Equal matrices give me identical factors, even when several answers exist.
4. A blend is refused when one end is mirrored and the other is unmirrored, and at no other time.
5. A blend between two transforms that aren't flat never collapses or turns inside out.
6. A flattened transform tells me every direction that it loses, and none that it keeps.
7. A point that I'm told is fixed stays where it is.
