# Reviews
Both reviews' bugs have since been fixed, and questions 1, 5, 6 and 9 settled as README.md now says.
The owner has chosen to leave the others as the program has them.

## 2027-01-07, at c25aab4
One bug was found, and it's about time. No call gave an answer that the rules forbid.

### What was tried
All of it was in built programs that import the package.
- 3,000 random runs against a separate model written from NOTES.md, with 2.7 million samples and
  71,000 frames of both kinds. They mixed single samples and rows, drops, added skins, failed reads
  and tiles whose paint changed between reads. They had odd and thin skins, tiles of 1 to 128, pools
  of 1 to 30 slots, NaN and infinite positions, and budgets of 0 to 2^56. Every color, level, read
  and report agreed.
- README.md's two examples, the second on real files, a file cut short, and the demo.
- Frames at the limits: sides of 2^24, tiles of 1 and of 4096, and skins just under and well over
  2^28 tiles.
- The time to end a frame, as the slots, the budget and the view grow.

### Bug: a gradual frame in a large, full pool takes minutes
**Input.** Make `Pool.new(slots: 65_537)`, which is 4.4 GB, and add a `Layout(131_072, 131_072)`
whose storage does nothing. The view is a grid of n × n points, at u = (i + 0.5) / n and
v = (j + 0.5) / n, with n = 256. Sample it at level 1, and call `end_frame(65_537)`. Then sample it
at level 0, and time `end_frame(65_536, gradually: true)`.

**Right answer.** A few seconds at most. The view fits, and each missing tile takes one read. An
ordinary frame loads the same 65,536 tiles in 0.85 s, and README.md gives a gradual one 0.3 to 1 s
for 100,000 missing tiles, with no warning that a larger pool or budget is far worse.

**What it did.** It loaded them in 230 s, and in 271 s on a second run. Four times the size takes
about fourteen times as long.

| n | Slots | Budget | Gradual frame |
|-|-|-|-|
| 64 | 4,097 | 4,096 | 1.3 s |
| 128 | 16,385 | 16,384 | 21 s |
| 256 | 65,537 | 1,000 | 8.6 s |
| 256 | 65,537 | 65,536 | 230 to 271 s |

It needs no grid or zoom. In that skin, with a new pool of 65,536 slots, 400,000 random samples and
a budget of 1,000,000, a gradual frame took 227 s for 76,499 reads, and an ordinary one 7 s for
65,535. That view doesn't fit, which is when README.md advises gradual frames.

The slow views were all sparse, as lookups for the roots of fur would be, and their pools were
larger than the 4,096 slots that README.md measures. A dense 4K screen took at most 3.4 s, with
tiles of 16, 32,768 slots and 42,578 reads.

### For the owner to decide
Each of these follows the documents, and was seen, but could hurt a user.
1. **Should a repainted coarsest tile keep its old paint?** (NOTES.md's open question.) A skin was
   repainted from red 10 to red 200 by README.md's `repaint`, which reported nothing amiss. Close
   samples became 200, and those at the coarsest level stayed 10. Close ones also show 10 until
   their tile is read again.
2. **Should adding a skin again cost a slot for good?** That's README.md's cure for the case above,
   but the old copy can't be removed. In a pool of 8 slots, no finer tile could be kept once seven
   renewals had filled it, and the eighth was refused with `pool_full`. So renewing after each
   stroke uses up any pool.
3. **Should a skin that can't be read keep a healthy one blurred?** With a budget of 1, and a camera
   that moved over a file cut short, a healthy skin was still at its coarsest level after 100
   frames. A budget of 2 cured that. But a larger budget doesn't help if the unreadable tiles are
   what makes an ordinary frame's view too large. With 4 slots and a budget of 9, one such tile kept
   a healthy skin at level 1 for all of 50 frames, and without it the skin got sharp.
4. **Should a handle from another pool be refused?** It sampled another skin and dropped that skin's
   tile, with no error. The two handles also compare as equal.
5. **Should `read_row` be handed zeros, as `read_tile` is?** It's meant to fill its row, and what it
   leaves out keeps an earlier row's paint. `SimulatedStorage.from_rows`, on a 4 × 16 skin with
   only row 0 written, showed that row in every even row.

## 2027-01-07, at f010029
This second review looked where the first didn't. It found one more bug, again about time. No call
gave an answer that the rules forbid.

### What was tried
All of it was in built programs that import the package.
- `cut`, `SimulatedStorage.paint` and `.from_rows` on 4,000 random images, against a separate model
  that holds every level whole. They had odd and thin sides, tiles of 1 to 512, and alpha in no
  texel, one texel, one row or all. All 3.2 million tiles agreed, and so did 16 million samples,
  taken singly and in rows of 0 to 1,025.
- The same with `--no-avx512`, `--dev` and `--min`, and 300 of the images as JavaScript. That
  importer also passes `stet release`.
- Long outages of storage, and what follows them. Up to 30,000 skins in a pool.
- README.md's `repaint` run twice, and on files that were shared or already written. A file that was
  replaced while in use, and one whose cutting stopped halfway.
- Over 2^32 misses of one tile in a frame, and 200,000 frames with drops, in which memory didn't
  grow.
- `level_for` at each level of every side from 1,000 to 19,999. Exactly on a level's boundary,
  rounding gives the next finer level in one case in eight, which does no harm.

### Bug: a gradual frame after a storage outage takes minutes
**Input.** Make `Pool.new(slots: 204_800, tile_size: 16)`, which is 265 MB, and add 100 skins of
`Layout(512, 512, 16)`. Each frame samples the middle of every tile of level 0. For 1,100 ordinary
frames, which is 18 s at 60 a second, every read fails. Then the storage works again, and takes no
time. Sample once more, and time `end_frame(1_000_000, gradually: true)`.

**Right answer.** About a second. Without the outage, the same call makes as many reads, 136,400, in
0.8 s. After the outage, an ordinary frame takes 0.15 s. README.md doesn't warn that past failures
slow a frame.

**What it did.** It loaded them in 208 s, and in 163 s on a second run.

| Skins | Tiles in view | Frames of outage | Budget | With no outage | After the outage |
|-|-|-|-|-|-|
| 100 | 25,600 | 300 | 1,000,000 | 0.13 s | 8 s |
| 12 | 32,448, as on a 4K screen | 2,800 | 1,000,000 | 0.2 s | 10 s |
| 100 | 102,400 | 1,100 | 1,000 | 0.05 s | 1.9 s |
| 100 | 102,400 | 1,100 | 1,000,000 | 0.8 s | 163 to 208 s |

Each pool had twice as many slots as tiles in view. So unlike the first review's bug, this needs
neither a full pool nor a sparse view, and a cure for that one should be tried on this too. It does
need a large view and budget: with a budget of 8, the second row took 14 ms.

### For the owner to decide
Each of these was seen, and breaks no rule of README.md or NOTES.md, but could hurt a user. They're
numbered on from the first review's.

6. **Should README.md's `repaint` drop only the tiles that it rewrites itself?** Two skins in one
   pool, and a third in another, read the same file. `repaint` was called for each, from red 10 to
   200. The first became 200. The others still showed 10 at level 0 after 100 frames, with no error,
   while a tile that was newly loaded showed 200. The old paint also stays if the painting tool has
   already written the file.
7. **Should a readable tile wait for as long as an outage lasted, times the number of bad tiles?**
   One tile was in view through an outage of 600 frames. Then it could be read, and some unreadable
   tiles of its skin came into view. With a budget of 100 and slots to spare, it got sharp after 1
   ordinary frame with no bad tile, 601 with one, and 6,001 with ten. Gradual frames took 1, 121 and
   1,201.
8. **Should the file storage that README.md points to accept a half-cut file?** `cut` was stopped at
   row 600 of an image of 1,024 × 1,024. `add` took the file with no error. The whole coarsest level
   and the bottom of levels 1 and 2 were then transparent black. Only an unwritten tile of level 0
   failed.
9. **Should README.md say that a skin's file has to be rewritten in place?** A new file was renamed
   over the one in use, and every tile was dropped. That storage read the old paint again, and a
   pool has no call that gives a skin other storage.
10. **Should `add` take longer in a larger pool?** Adding 20,000 skins of `Layout(4096, 4096, 32)`
    took 2.5 s with 32,768 slots, and 125 s with a million, nearly all of them empty. That isn't
    counted as a bug, since few users would have so many skins. 5,000 in 65,536 slots took 1.9 s.
11. **Should dropping a tile of level 25 say no?** `sample` takes any level, and `drop` says no to
    levels up to 24 that the skin doesn't have. But a loop over levels 0 to 31 panicked at 25, where
    the caller makes its `Tile`.
