# Notes

## Rules that always hold
1. Multiplying my factors gives my matrix back, within the tolerance, even if it's flat, and even if I take the rotation as Euler angles.
2. A blend gives me exactly my first transform at 0, and exactly my second at 1, and leaves and reaches them without a jump.
3. Equal matrices give me identical factors, even when several answers exist.
4. A blend is refused when one end is mirrored and the other is unmirrored, and at no other time.
5. A blend between two transforms that aren't flat never collapses or turns inside out.
6. A flattened transform tells me every direction that it loses, and none that it keeps.
7. A point that I'm told is fixed stays where it is. README.md gives the limit for huge matrices.
8. Shapes that make the same half turn all go the same way round. README.md says which way, and how thin an end can be before its turn is hidden.
9. A transform that isn't flat has a shear in its factors exactly when its class is `general`.
10. What I'm told is an identity is fixed everywhere, and a translation nowhere.
11. A track passes exactly through every key without a jump, whatever its pivot and its eases, and never collapses between keys that aren't flat.
12. A pivot that two neighboring keys put in the same place stays there between them, to within rounding.
13. Each key's curve values multiply back to that key: its linear part within the tolerance, and its pivot's image to within rounding.
14. After a key with no ease, or one of (1, 1), every frame up to the next key is exactly their blend, at the fraction of the time that has passed.
15. No ease gives a frame the opposite handedness to either key around it.
16. A shape that only flips along one of its own axes gets no turn in its curves, even if it starts flipped. README.md gives the limits, for a shape that's flat all the while that it's flipped, and for a slanted one.

## Other rules that a user would notice
- A mirrored transform reflects the axis that leaves the smallest rotation. One whose rotation's angle is within the tolerance, in radians, of the smallest ties with it, and then x comes before y and y before z. Curves break their reflections' ties in the same way.
- In both kinds of factors, a rotation at gimbal lock has Euler angles whose z is 0. Lock is judged as it is for a key, below, with those factors. The rotation's matrix and its other forms aren't moved to fit, and two rotations are equal if their matrices are.
- A flat transform's factors have no reflection, and the smallest rotation that fits its stretches and shears.
- In `factors`, the axis that gets a stretch of zero is one whose column depends on the columns before it.
- A thin axis may lose a shear that noise could explain, and its column need only be restored within the tolerance.
- In a general or flat transform, `factors` may move a column by half the tolerance times the largest stretch: to lose it, to line it up with a later, longer one, or to square it to a later one that's over four times as long. It moves less where that could flatten the transform further.
- In any other class, `factors` just leaves the shear out, if that restores the matrix to half the tolerance. Otherwise the rotation and the stretches are adjusted too.
- A shear isn't dropped if that would take a stretch so small that the factors were flat. Such a transform is `general`, and so is one of any class whose factors would miss the tolerance by only a rounding.
- A lost direction, a normal or a fixed line's direction is the one nearest to a positive coordinate axis.
- A blend moves the image of its pivot steadily in a straight line. The pivot is the origin unless one is given, and affects only the shift. Between equal ends, nothing moves.
- In a half turn's axis, a component under 1e-9 never wins a tie, since its sign is noise. It could only tie at a tolerance over 0.7.
- An end that's only flat within the tolerance, such as a scale by (1, -1e-12), blends with either handedness.
- A blend between a flat end and one that isn't flat turns as little as it can. If both ends are flat, neither is taken as mirrored, so a scale by (1, 0) makes a half turn to reach one by (0, -1). That includes ends that are only flat within the tolerance.
- A line in space that's reversed to within 1e-12 makes its half turn about the axis across it that's nearest to a positive coordinate axis. Otherwise it takes the axis of the smallest turn, and the half-turn rule picks the way round.
- Two columns count as being at right angles, for `shear_free`, if moving the shorter by the tolerance times the largest stretch would make them so.
- A linear map counts as the identity, for `classify` and `fixed_set` alike, if it moves no unit step by more than the tolerance.
- A shift counts as none if its length, in the caller's units, is at most the tolerance.
- A line or a plane counts as fixed if it drifts by no more than the tolerance times the shift's length, or times 1 if that's more. A distant hinge is forgiven no more, and README.md gives the tolerance that it needs.
- Entries under about 1e-308 have fewer digits, and are restored to within 1e-322 where the tolerance asks for less. Up to 5e-323 is added to such a stretch in `polar` or a blend, so that rounding can't reverse it.
- If the largest stretch is beyond an F64 (about 1.8e308), then factoring, composing or a blend's inner frames can fail with `NotFinite`.
- A track needs one or more keys, finite times that strictly increase, neighbors that can be blended, a finite pivot, and eases whose speeds are from -10 to 10, even on the last key. A refusal names the first key at fault, which for a pair is the later one.
- Of a track's faults, having no keys is reported first, and then the pivot. At one key, a time that isn't finite comes first, then its order, then handedness, and then its ease.
- Between two keys a track gives their blend, at the progress 3u² − 2u³ + a·u(1 − u)² − b·u²(1 − u), where u is the fraction of the time that has passed, and (a, b) is the earlier key's ease. It holds its first and last keys beyond them, and refuses a time that isn't finite.
- At a progress under 0 or over 1, the turn, the stretch and the pivot's path carry on. If either key is flat, a direction that would pass through zero waits there, and a shape that waits in every direction is exactly a point.
- A key that's only flat within the tolerance has a little left of its lost directions, and that carries on like any other stretch. Any of it that's reversed or twisted fades out as soon as a direction waits, so that the shape doesn't jump.
- If neither key is flat, a stretch that's carried on leaves no direction thinner than 1e-5 of the two keys' thinnest stretch, or thin enough to be flat at the track's tolerance. Only such a direction is held back, and the pivot keeps to its path.
- An ease has no effect on a track's curves, and the last key's has none on any frame.
- In a track's curves, a key has its own factors' stretch and shear. The rest follows its neighbor on the side toward the first key that isn't flat, or key 0 if all are. That key follows the identity, as if the identity came before it.
- If the first key that isn't flat is mirrored, and a later key is unmirrored, it reflects the axis that leaves the smallest turn into the first unmirrored key, from the key just before that.
- Any other mirrored key reflects its neighbor's axis, or else the one that leaves its rotation nearest to the neighbor's. A flat key takes its neighbor's reflection, or lack of one, and the nearest rotation that then fits.
- A key's angles are those with the least sum of squared differences from its neighbor's. A difference within the tolerance of a half turn is an increase with time. At gimbal lock, the z angle keeps its neighbor's value.
- Of two sets of Euler angles whose distances from the neighbor's are within 1e-9, a key takes the one whose y is within a quarter turn of zero, apart from whole turns.
- A key is at gimbal lock if it's restored within the tolerance by angles whose y is exactly a quarter turn either way, and the cosine of its own y is at most the tolerance's square root. It keeps the y that fits best, if that restores it too.
- A pivot may be any finite point. If it's so distant that a position, or the swing between two keys, overflows an F64, then `curves` or that inner frame fails with `NotFinite`. The keys still play.
- A key's quaternion has the sign that's nearer to its neighbor's. Within the tolerance of a half turn, it goes the way that a blend's half turns go.
- Between neighbors that aren't flat, an angle that changes by a half turn, give or take one degree, goes the way round that's nearer to how their blend turns. So does the quaternion, if its own turn is that near a half turn. This overrides the rules above, unless neither way is nearer by more than the tolerance.
- The nearer way is the one that ends nearer, as a quaternion, to where the blend's turn takes the neighbor's. If two angles make half turns at once, from one gimbal lock to the other, only the earlier of x, y and z is reversed.
