# Reviews

## 2027-01-08, at 0c5d27e
One small bug was found, in curves. Angles here are in degrees.

### What was tried
Everything went through an outside caller, and was judged by separate arithmetic.
- 25,000 transforms that were thin, flat, mirrored or sheared, some stored as F32 or to six places, at five tolerances. Their factors, handedness, lost directions and fixed points were right.
- 5,800 tracks of such keys, with pivots and eases up to (10, -10). None jumped, left its pivot's path, or collapsed between keys that weren't flat, and all curves multiplied back.
- 30,000 tracks built from known angles, through flat keys and gimbal lock, and half turns from every whole degree. Only the half turns found anything.
- 180,000 transforms and tracks with entries from 5e-324 to 1.7e308. None panicked.
- README.md's examples, and inputs from each case of the ticket on eases. All were right.
- Tracks of 100,000 keys that were flat, at gimbal lock, barely sheared or held open. Each took about a second, and the time grew in step with the keys.

### Bugs
**1. A half turn's curves can go the opposite way from the track, if a sheared key is written to six places.**
- Input: a track at `f32_tolerance`, with [[0.023474, -0.871211], [0.044147, 0.491545]] at time 0 and [[-0.046947, 1.742422], [-0.088295, -0.983091]] at time 1. That's a stretch of (0.05, 1) with a shear of 0.5, turned 62, and then the same shape doubled and turned 242.
- Right answer: angles of 62 and 242, and a second quaternion of (0, 0, 0.857, -0.515). Rule 8 has all half turns go the same way round, and in curves a half turn is an increase with time. The data is within README.md's limits for `f32_tolerance` and for curves. The track itself takes this as a half turn, and is turned 152 at time 0.5.
- What it did: angles of 61.9994 and -117.9999, and a second quaternion of (0, 0, -0.857, 0.515). So a tool that exports the curves spins the shape clockwise, while the track plays counterclockwise. Starting from 61 gives 61 and 241, so parts of one figure can spin opposite ways.
- How often: 24 of the 360 whole-degree starts, and 136 with a stretch of (0.01, 1). Space is much the same, and there an unsheared stretch of (0.05, 0.05, 1) went backward from 20 starts. F64 and F32 keys were always right. The angles given miss a half turn by 1.2e-5 radians, just over the tolerance, so the owner might instead accept this as a fourth limit of curves.

### For the owner to decide
These look deliberate, but could hurt a user. Limits that the owner has already settled are left out.
1. **An ease beside a flat key turns the shape inside out.** In space, from a scale of 0 to the identity with an ease of (0, 5), time 0.5 is a mirrored scale by -0.125. In the plane it's upside down. That's the usual way to make a button wind up and pop. A card with no depth flips too: from a scale by (1, 1, 0) to one by (0.1, 1, 0) with (5, 0), time 0.55 has an x scale of -0.018. Should these be held, as other keys are?
2. **A shape that's held open vanishes.** This is NOTES.md's open question. From a scale of 0.1 to the identity with (0, 5), the scale is 1e-6 from time 0.334 to 0.539. Held frames may not survive storage either. From the identity to a slanting stretch of (0.001, 1) with (5, 0), 5 of 101 frames from time 0.5 to 0.6 were flat or mirrored as F32, and 51 to six places.
3. **`from_homogeneous` drops slight perspective without a word.** At `f32_tolerance`, [[1, 0, 0], [0, 1, 0], [8e-6, 0, 1]] comes back as the identity. That's an ordinary warp for a photograph, and takes the pixel (4000, 3000) to (3876, 2907). README.md says only that perspective fails with `NotAffine`.
4. **Curves and playback can go opposite ways when the shear changes, even on exact data.** From the identity to a shear of -0.5 turned 170, the angles are 0 and 170, but the track turns 176 clockwise. Each follows its own rule, and README.md doesn't warn that they can disagree.
5. **A long, thin solid counts as flat at `f32_tolerance`, and so can collapse.** A cable with a scale of (1000, 0.004, 0.004) that rolls a half turn has no thickness at time 0.5. Its curves have a stretch of (1000, 0, 0), and no roll. F32 holds those numbers well.
