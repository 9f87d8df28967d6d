# Reviews

## 2027-01-07, at c25aab4
One bug was found, and it's about time. No call gave an answer that the rules forbid.

### What was tried
All of it was in built programs that import the package.
- 3,000 random runs against a separate model written from NOTES.md, with 2.7 million samples and
  71,000 frames of both kinds. They mixed single samples and rows, drops, added skins, failed reads
  and tiles whose paint changed between reads. They had odd and thin skins, tiles of 1 to 128, pools
  of 1 to 30 slots, NaN and infinite positions, and budgets of 0 to 2^56. Every color, level, read
  and report agreed.
- README.md's two examples, the second on real files, a file cut short, and the demo.
- Frames at the limits: sides of 2^24, tiles of 1 and of 4096, and skins just under and well over
  2^28 tiles.
- The time to end a frame, as the slots, the budget and the view grow.

### Bug: a gradual frame in a large, full pool takes minutes
**Input.** Make `Pool.new(slots: 65_537)`, which is 4.4 GB, and add a `Layout(131_072, 131_072)`
whose storage does nothing. The view is a grid of n × n points, at u = (i + 0.5) / n and
v = (j + 0.5) / n, with n = 256. Sample it at level 1, and call `end_frame(65_537)`. Then sample it
at level 0, and time `end_frame(65_536, gradually: true)`.

**Right answer.** A few seconds at most. The view fits, and each missing tile takes one read. An
ordinary frame loads the same 65,536 tiles in 0.85 s, and README.md gives a gradual one 0.3 to 1 s
for 100,000 missing tiles, with no warning that a larger pool or budget is far worse.

**What it did.** It loaded them in 230 s, and in 271 s on a second run. Four times the size takes
about fourteen times as long.

| n | Slots | Budget | Gradual frame |
|-|-|-|-|
| 64 | 4,097 | 4,096 | 1.3 s |
| 128 | 16,385 | 16,384 | 21 s |
| 256 | 65,537 | 1,000 | 8.6 s |
| 256 | 65,537 | 65,536 | 230 to 271 s |

It needs no grid or zoom. In that skin, with a new pool of 65,536 slots, 400,000 random samples and
a budget of 1,000,000, a gradual frame took 227 s for 76,499 reads, and an ordinary one 7 s for
65,535. That view doesn't fit, which is when README.md advises gradual frames.

The slow views were all sparse, as lookups for the roots of fur would be, and their pools were
larger than the 4,096 slots that README.md measures. A dense 4K screen took at most 3.4 s, with
tiles of 16, 32,768 slots and 42,578 reads.

### For the owner to decide
Each of these follows the documents, and was seen, but could hurt a user.
1. **Should a repainted coarsest tile keep its old paint?** (NOTES.md's open question.) A skin was
   repainted from red 10 to red 200 by README.md's `repaint`, which reported nothing amiss. Close
   samples became 200, and those at the coarsest level stayed 10. Close ones also show 10 until
   their tile is read again.
2. **Should adding a skin again cost a slot for good?** That's README.md's cure for the case above,
   but the old copy can't be removed. In a pool of 8 slots, no finer tile could be kept once seven
   renewals had filled it, and the eighth was refused with `pool_full`. So renewing after each
   stroke uses up any pool.
3. **Should a skin that can't be read keep a healthy one blurred?** With a budget of 1, and a camera
   that moved over a file cut short, a healthy skin was still at its coarsest level after 100
   frames. A budget of 2 cured that. But a larger budget doesn't help if the unreadable tiles are
   what makes an ordinary frame's view too large. With 4 slots and a budget of 9, one such tile kept
   a healthy skin at level 1 for all of 50 frames, and without it the skin got sharp.
4. **Should a handle from another pool be refused?** It sampled another skin and dropped that skin's
   tile, with no error. The two handles also compare as equal.
5. **Should `read_row` be handed zeros, as `read_tile` is?** It's meant to fill its row, and what it
   leaves out keeps an earlier row's paint. `SimulatedStorage.from_rows`, on a 4 × 16 skin with
   only row 0 written, showed that row in every even row.
