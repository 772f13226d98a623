# Notes

## Open questions about the spec
- **Should a thin axis keep a shear that noise could explain?** Today it doesn't. Otherwise a sprite that's stretched by (0.0001, 1), turned and written to six places would get a shear of about 50, though `classify` calls it `shear_free`. The price is that F32 data, which has the digits to show a real shear there, loses it too at `f32_tolerance`. README.md gives the sizes.
- **Should `fixed_set` forgive more drift in a hinge that's far from the origin?** Today drift is measured against the shift, which a slight turn keeps short. So a turn of 1 degree about a hinge 100 units away, written to six places, is a `sliding_line` more often than not at `f32_tolerance`. Measuring against the hinge's distance would make it a `line`, but would also call a gentle screw's axis fixed, against rule 7.
- **Should a blend keep the mirror of two ends that are only flat within the tolerance?** Today it doesn't. A scale by (1, -t) makes a half turn to reach one by (-t, 1) if t is 1e-8, and no turn if t is 1e-10, which strains rule 8. Keeping the mirror would let the sign of noise choose the turn.
- **About which axis should a line in space make a half turn?** Its ends fit any axis across it. If it's reversed to within 1e-12, it takes the one nearest to a positive coordinate axis. Otherwise it takes the axis of the smallest turn, and the half-turn rule picks the way round. That keeps it with a figure that turns just short of half, but lets noise in the keyframes choose the axis: even at `f32_tolerance`, noise of 1e-11 can swing a reversed x axis through +y instead of -z.
- **Should `fixed_set` refuse a matrix so large that rounding hides a unit step?** Today it answers, and what it calls fixed can move by an extra 1e-14 times the largest entry, times its distance from the origin. So `[[3e14, 3e14], [3e14, 3e14]]` is said to fix the line that it flattens, as a matrix a few roundings away does. That strains rule 7, but refusing would need a new kind of answer.

## Rules that always hold
1. Multiplying my factors gives my matrix back, within the tolerance, even if it's flat.
2. A blend gives me exactly my first transform at 0, and exactly my second at 1, and leaves and reaches them without a jump.
3. Equal matrices give me identical factors, even when several answers exist.
4. A blend is refused when one end is mirrored and the other is unmirrored, and at no other time.
5. A blend between two transforms that aren't flat never collapses or turns inside out.
6. A flattened transform tells me every direction that it loses, and none that it keeps.
7. A point that I'm told is fixed stays where it is.
8. Shapes that make the same half turn all go the same way round. README.md says which way, and how thin an end can be before its turn is hidden.

## Other rules that a user would notice
- A mirrored transform reflects the axis that leaves the smallest rotation. In a tie, x comes before y and y before z.
- A flat transform's factors have no reflection, and the smallest rotation that fits its stretches and shears.
- In `factors`, the axis that gets a stretch of zero is one whose column depends on the columns before it.
- `factors` may move a column by half the tolerance times the largest stretch: to lose it, to line it up with a later, longer one, or to square it to a later one that's over four times as long. It moves less where that could flatten the transform further.
- A lost direction, a normal or a fixed line's direction is the one nearest to a positive coordinate axis.
- A blend moves the image of the origin in a straight line, so it doesn't swing about any other pivot.
- In a half turn's axis, a component under 1e-9 never wins a tie, since its sign is noise. It could only tie at a tolerance over 0.7.
- An end that's only flat within the tolerance, such as a scale by (1, -1e-12), blends with either handedness.
- A blend between a flat end and one that isn't flat turns as little as it can. If both ends are flat, neither is taken as mirrored, so a scale by (1, 0) makes a half turn to reach one by (0, -1).
- Two columns count as being at right angles, for `shear_free`, if moving the shorter by the tolerance times the largest stretch would make them so.
- A shift counts as none if its length, in the caller's units, is at most the tolerance.
- A line or a plane counts as fixed if it drifts by no more than the tolerance times the shift's length, or times 1 if that's more.
- Entries under about 1e-308 have fewer digits, and are restored to within 1e-322 where the tolerance asks for less. Up to 5e-323 is added to such a stretch in `polar` or a blend, so that rounding can't reverse it.
- If the largest stretch is beyond an F64 (about 1.8e308), then factoring, composing or a blend's inner frames can fail with `NotFinite`.
