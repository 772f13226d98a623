# Notes

## Rules that always hold
1. Multiplying my factors gives my matrix back, within the tolerance, even if it's flat, and even if I take the rotation as Euler angles.
2. A blend gives me exactly my first transform at 0, and exactly my second at 1, and leaves and reaches them without a jump.
3. Equal matrices give me identical factors, even when several answers exist.
4. A blend is refused when one end is mirrored and the other is unmirrored, and at no other time.
5. A blend between two transforms that aren't flat never collapses or turns inside out.
6. A flattened transform tells me every direction that it loses, and none that it keeps.
7. A point that I'm told is fixed stays where it is. README.md gives the limits, for long shifts, distant points and huge matrices.
8. Shapes that make the same half turn all go the same way round. README.md says which way, and how thin an end can be before its turn is hidden.
9. A transform that isn't flat has a shear in its factors exactly when its class is `general`.
10. What I'm told is an identity is fixed everywhere, and a translation nowhere.
11. A track passes exactly through every key without a jump, whatever its pivot and its eases, and never collapses between keys that aren't flat.
12. A pivot that two neighboring keys put in the same place stays there between them, to within rounding.
13. Each key's curve values multiply back to that key: its linear part within the tolerance, and its pivot's image to within rounding.
14. After a key with no ease, or one of (1, 1), every frame up to the next key is exactly their blend, at the fraction of the time that has passed.
15. No ease gives a frame the opposite handedness to either key around it.
16. A shape that only flips along one of its own axes gets no turn in its curves, even if it starts flipped. [README.md gives the limits](README.md#limits-of-curves), for a shape that's flat all the while that it's flipped, and for a slanted one.

## Other rules that a user would notice
These add to what SPEC.md and README.md give.

### Factors
- A flat transform's factors have the smallest rotation that fits its stretches and shears. In `factors`, the axis that gets a stretch of zero is one whose column depends on the columns before it.
- In a general or flat transform, `factors` may move a column by half the tolerance times the largest stretch: to lose it, to line it up with a later, longer one, or to square it to a later one that's over four times as long. It moves less where that could flatten the transform further.
- In any other class, `factors` just leaves the shear out, if that restores the matrix to half the tolerance. Otherwise the rotation and the stretches are adjusted too.
- Factors of either kind, or a curve key, are at gimbal lock if the transform is restored within the tolerance by angles whose y is exactly a quarter turn either way, and the cosine of their own y is at most the tolerance's square root. They keep the y that fits best, if that restores it too. Lock affects only the Euler angles, and two rotations are equal if their matrices are.

### Classes and fixed sets
- Two columns count as being at right angles, for `shear_free`, if moving the shorter by the tolerance times the largest stretch would make them so. A transform is still `general` if dropping its shear would make its factors flat, or miss the tolerance by only a rounding.
- For `classify` and `fixed_set` alike, a linear map counts as the identity if it moves no unit step by more than the tolerance. A shift counts as none if its length, in the caller's units, is at most the tolerance.
- A line or a plane counts as fixed if it drifts by no more than the tolerance times the shift's length, or times 1 if that's more, however distant it is.
- A lost direction, a normal or a fixed line's direction is the one nearest to a positive coordinate axis.

### Flat ends
- A blend between a flat end and one that isn't flat turns as little as it can. If both ends are flat, neither is taken as mirrored, so a scale by (1, 0) makes a half turn to reach one by (0, -1).
- An end that's only flat within the tolerance, such as a scale by (1, -1e-12), blends as any flat end does. The little that's left of its lost directions carries on like any other stretch. Beyond a key, any of it that's reversed or twisted fades out as soon as a direction waits, so that the shape doesn't jump.

### Curves
- If every key is flat, key 0 leads the others. The leading key follows the identity as if that came before it.
- If the leading key is mirrored, and a later key is unmirrored, it reflects the axis that leaves the smallest turn into the first unmirrored key, from the key just before that. Any other mirrored key reflects its neighbor's axis, or else the one that leaves its rotation nearest to the neighbor's. A flat key takes its neighbor's reflection, or lack of one, and the nearest rotation that then fits.
- The nearest angles are those with the least sum of squared differences from the neighbor's. Of two sets whose distances are within 1e-9, a key takes the one whose y is within a quarter turn of zero, apart from whole turns.

### Half turns
- In a blend, a component of the axis that's under 1e-9 never wins a tie, which it could only join at a tolerance over 0.7. A line in space that's reversed to within 1e-12 turns about the axis across it that's nearest to a positive coordinate axis, and any other line about the axis of the smallest turn.
- In curves, the track's way round is the one that ends nearer, as a quaternion, to where the blend's turn takes the neighbor's. If two angles make half turns at once, from one gimbal lock to the other, only the earlier of x, y and z is reversed. The track has no say at the leading key, beside a flat key, or if neither way is nearer by more than the tolerance. There, within the tolerance of a half turn, an angle increases with time, and a quaternion goes the way that a blend's half turns go.

### Extreme numbers
- Entries under about 1e-308 have fewer digits, and are restored to within 1e-322 where the tolerance asks for less. Up to 5e-323 is added to such a stretch in `polar` or a blend, so that rounding can't reverse it.
- If the largest stretch is beyond an F64 (about 1.8e308), then factoring, composing or a blend's inner frames can fail with `NotFinite`. A pivot may be any finite point, but if its position or its swing between two keys overflows, then `curves` or that inner frame fails in the same way. The keys still play.
