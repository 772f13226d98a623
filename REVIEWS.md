# Reviews

## 2027-01-08, at 0c5d27e
One small bug was found, in curves. Angles here are in degrees.

### What was tried
Everything went through an outside caller, and was judged by separate arithmetic.
- 25,000 transforms that were thin, flat, mirrored or sheared, some stored as F32 or to six places, at five tolerances. Their factors, handedness, lost directions and fixed points were right.
- 5,800 tracks of such keys, with pivots and eases up to (10, -10). None jumped, left its pivot's path, or collapsed between keys that weren't flat, and all curves multiplied back.
- 30,000 tracks built from known angles, through flat keys and gimbal lock, and half turns from every whole degree. Only the half turns found anything.
- 180,000 transforms and tracks with entries from 5e-324 to 1.7e308. None panicked.
- README.md's examples, and inputs from each case of the ticket on eases. All were right.
- Tracks of 100,000 keys that were flat, at gimbal lock, barely sheared or held open. Each took about a second, and the time grew in step with the keys.

### Bugs
**1. A half turn's curves can go the opposite way from the track, if a sheared key is written to six places.**
- Input: a track at `f32_tolerance`, with [[0.023474, -0.871211], [0.044147, 0.491545]] at time 0 and [[-0.046947, 1.742422], [-0.088295, -0.983091]] at time 1. That's a stretch of (0.05, 1) with a shear of 0.5, turned 62, and then the same shape doubled and turned 242.
- Right answer: angles of 62 and 242, and a second quaternion of (0, 0, 0.857, -0.515). Rule 8 has all half turns go the same way round, and in curves a half turn is an increase with time. The data is within README.md's limits for `f32_tolerance` and for curves. The track itself takes this as a half turn, and is turned 152 at time 0.5.
- What it did: angles of 61.9994 and -117.9999, and a second quaternion of (0, 0, -0.857, 0.515). So a tool that exports the curves spins the shape clockwise, while the track plays counterclockwise. Starting from 61 gives 61 and 241, so parts of one figure can spin opposite ways.
- How often: 24 of the 360 whole-degree starts, and 136 with a stretch of (0.01, 1). Space is much the same, and there an unsheared stretch of (0.05, 0.05, 1) went backward from 20 starts. F64 and F32 keys were always right. The angles given miss a half turn by 1.2e-5 radians, just over the tolerance, so the owner might instead accept this as a fourth limit of curves.

### For the owner to decide
These look deliberate, but could hurt a user. Limits that the owner has already settled are left out.
1. **An ease beside a flat key turns the shape inside out.** In space, from a scale of 0 to the identity with an ease of (0, 5), time 0.5 is a mirrored scale by -0.125. In the plane it's upside down. That's the usual way to make a button wind up and pop. A card with no depth flips too: from a scale by (1, 1, 0) to one by (0.1, 1, 0) with (5, 0), time 0.55 has an x scale of -0.018. Should these be held, as other keys are?
2. **A shape that's held open vanishes.** This is NOTES.md's open question. From a scale of 0.1 to the identity with (0, 5), the scale is 1e-6 from time 0.334 to 0.539. Held frames may not survive storage either. From the identity to a slanting stretch of (0.001, 1) with (5, 0), 5 of 101 frames from time 0.5 to 0.6 were flat or mirrored as F32, and 51 to six places.
3. **`from_homogeneous` drops slight perspective without a word.** At `f32_tolerance`, [[1, 0, 0], [0, 1, 0], [8e-6, 0, 1]] comes back as the identity. That's an ordinary warp for a photograph, and takes the pixel (4000, 3000) to (3876, 2907). README.md says only that perspective fails with `NotAffine`.
4. **Curves and playback can go opposite ways when the shear changes, even on exact data.** From the identity to a shear of -0.5 turned 170, the angles are 0 and 170, but the track turns 176 clockwise. Each follows its own rule, and README.md doesn't warn that they can disagree.
5. **A long, thin solid counts as flat at `f32_tolerance`, and so can collapse.** A cable with a scale of (1000, 0.004, 0.004) that rolls a half turn has no thickness at time 0.5. Its curves have a stretch of (1000, 0, 0), and no roll. F32 holds those numbers well.

## 2027-01-08, at 0efd5f4
This second review looked where the first didn't. It found one small bug, a relative of the first's that needs no shear and no thin shape. Angles here are in degrees.

### What was tried
Everything went through an outside caller, and was judged by separate arithmetic.
- 34,000 rotations, made from Euler angles or quaternions and read back in every form. They included half turns, gimbal lock, and quaternions from 5e-324 to 1.6e308. All were right.
- 20,000 pairs of keys, full of ties and flat ends, with one thing changed: the units, a key given twice, the middle frame added as a key, or the plane placed in space. None changed the motion or the angles.
- 1,600 eased tracks whose frames were fed back in as keys, at tolerances from 1e-12 to 0.9. None was refused, and all 81,000 frames multiplied back. Three were flat by a rounding, beside a key that was itself on the edge of flat.
- 100,000 stored shapes and tracks built from known factors or angles, and F32 products of up to 60 rotations. Their lost axes, gimbal locks and rigid classes came back.
- 200,000 hinges, mirrors, shadows, stretches and shears with known fixed sets, to try README.md's limits. See item 4 below.
- 20,000 eased tracks with sizes from 1e-320 to 1e300. None failed with `NotFinite`.
- A new project that adds the package and says `must only panic explicitly`. It can be released, and can't forge a transform or a rotation, or edit a track's keys.

### Bugs
**1. A steeply pitched shape's angles can make a half turn the opposite way from its track and its own quaternion, if it's written to six places.**
- Input: a track at `f32_tolerance`, with [[0.01541, -0.469472, 0.882813], [0.008193, 0.882948, 0.4694], [-0.999848, 0, 0.017452]] at time 0 and [[-0.030819, 0.938943, -1.765626], [-0.016387, -1.765895, -0.9388], [-1.999695, 0, 0.034905]] at time 1. Those are the Euler angles (0, 89, 28), and then (0, 89, 208) at twice the size. The package calls them `rigid` and a `similarity`.
- Right answer: z angles of 28 and 208. Rule 8 has all half turns go the same way round, and in curves a half turn is an increase with time. The data is within README.md's limits. The track takes this as a half turn, with a z angle of 118 at time 0.5, and the quaternion goes that way too.
- What it did: z angles of 27.9981 and -151.9996. Without the doubling it gives 27.9981 and 207.9981, so two parts of one figure spin opposite ways in a tool that exports the angles.
- How often: 24 of the 360 whole-degree starts at a pitch of 87, 68 at 88 and 92 at 89. There were none at 80, 85 or 86, or with F64 or F32 entries. Keys made from F32 quaternions did it at 89.9. The angles miss a half turn by four tolerances, though the rotation is within one, so the owner might instead accept this as a limit.

### For the owner to decide
Each of these follows a written rule, but could hurt a user.
1. **In space, a half turn's angles can go against the track on exact data too.** From the Euler angles (0, 0, 170) to (180, 0, 170), the x curve rises through 90, but the track and the quaternion roll through -90. One rule says "an increase", and the other "about the axis whose largest component is positive".
2. **A sprite that starts flipped can get a half turn in its curves that it never plays.** Take scales by (-1, 1), (0, 1) and (1, 1), each turned 130. The track doesn't turn, but the angles are -50, -50 and 130, since the first key picks y as its reflection. That happens for 179 of the 360 whole-degree turns.
3. **What's called fixed can move a long way in map coordinates.** At `f32_tolerance`, a quarter turn about z with a shift of (500000, -500000, 5) has a fixed `line`, though every point rises by 5. A scale by 1.000008 is an `identity` that's fixed `everywhere`, and moves a point that far out by 4. Rule 7 names only huge matrices as its limit.
4. **`f32_tolerance` doesn't suit all "short text".** To four places, 995 of 1,000 rotations in space were `general`, and 739 had a fixed `point` in place of their axis. To six significant digits, as `%g` writes, a slanting stretch of 1.25 about a line only 5 units from the origin was a `sliding_line` at 72 of 360 slants. One is [[1.19847, 0.101127], [0.101127, 1.05153]] with a shift of (-1.11376, -0.567488). A shear of 0.25 there was fixed `nowhere` at 64. README.md warns only of a slight stretch or shear far from the origin, and gives no tolerance for either format.
5. **Noise settles a single transform's ties, whatever the tolerance.** A sprite that's flipped in x and turned 90 in F32 is [[4.37e-8, -1], [-1, -4.37e-8]]. At `f32_tolerance` it reads as flipped in y and turned -90, while its F64 twin reads as x and 90. Likewise, noise of 1e-7 changes `euler_angles()` from (-10, 90, 0) to (125, 90, 135). Both still multiply back.
6. **A blend of two shadows rises off the ground.** [[1, 1], [0, 0]] and [[1, -1], [0, 0]] both flatten onto the x axis. Halfway between them is a solid scale by 0.707. README.md doesn't say that flat ends can have solid frames between them.
