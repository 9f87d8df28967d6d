# skins
This package lets a renderer sample painted skins that are far too large for memory. It keeps only
the parts that are in view, and shows coarser detail until the right part arrives.

- A skin is stored at several **levels** of detail. Level 0 is the image as it was painted, and each
  level after it is half as wide and half as high.
- Each level is cut into square **tiles**, of 128 texels (the image's pixels) a side by default. The
  last level is the first that fits in one tile, which is the skin's **coarsest tile**.
- A **pool** is the memory that skins share. It has a fixed number of **slots**, and each holds one
  tile. The other tiles stay in **storage**, and a full pool evicts one tile to load another.
- A **sample** asks for a color at a position and a level. If that tile isn't loaded, the sample
  **misses**, and uses the finest coarser one that is. A coarsest tile is always loaded.
- When you end a frame, the pool loads the tiles that its samples wanted most. The **budget** is the
  most reads that it may make from storage.

## A first program
In an empty folder, make a project and add this package to it.

    stet new . tool empty
    stet add PATH/TO/THIS/FOLDER studio/skins

Put this in src/main.stet. It paints thin stripes, and samples one of them in each of two frames.

```stet
import studio/skins { Color, Layout, Pool, SimulatedStorage }

fn main() {
  layout = Layout(4096, 4096)
  stripes = SimulatedStorage.paint(layout, (x, _) => Color { r: u8(x % 2 * 200), g: 120, b: 0 })

  var pool = Pool<SimulatedStorage>.new(slots: 64)
  tiger = pool.add(stripes)

  for _ in 0..2 {
    sample = pool.sample(tiger, u: 1.5 / 4096.0, v: 0.5, level: 0)
    Console.print("red {sample.color.r} from level {sample.level}")
    _ = pool.end_frame(budget: 8)
  }
}
```

Run it with `stet run`, and it prints:

```text
red 100 from level 5
red 200 from level 0
```
The first sample misses, so it gets the coarsest tile, where the stripes blur together. Ending that
frame loads the tile that it wanted.

| Call | What it does |
|-|-|
| `Layout(width, height, tile_size = 128)` | It describes a skin's levels and tiles. |
| `layout.level_for(du, dv)` | It chooses the level for a pixel that spans that much of the skin. |
| `SimulatedStorage.paint`, `.from_rows` | They cut an image, given by the texel or by the row, and keep its tiles in memory. |
| `cut(layout, read_row, write_tile)` | It cuts an image without ever holding it whole, for a storage of your own. |
| `Pool<S>.new(slots, tile_size = 128)` | It makes a pool for skins whose storage is an S. |
| `pool.add(storage)` | It reads a skin's coarsest tile, outside any budget, and returns the skin's handle. |
| `pool.sample(skin, u, v, level = 0)` | It returns a bilinear color and the level used. u and v run from 0 at the top left to 1 at the bottom right. |
| `pool.sample_all(skin, us, vs, level, edit rgba, edit levels)` | It does the same for a row of pixels, and writes their RGBA bytes and levels. |
| `pool.end_frame(budget, gradually = false)` | It loads tiles, and reports how many were `missing` and how many it `loaded`. |
| `pool.drop(skin, tile)` | It takes out a tile that's loaded and isn't a coarsest one, and says whether it did. |
| `pool.is_loaded(skin, tile)` | It says whether a `Tile { level, column, row }` is in the pool. |
| `pool.layout(skin)`, `pool.storage(skin)` | They let you read a skin's layout and its storage. |

To keep tiles elsewhere, implement the trait `Storage`. tests/file_storage.tests does that for a
file in a dozen lines. Any byte that your storage or your `read_row` leaves unwritten is 0.

To see a picture, run `stet build demo/main.stet -o tmp/demo && tmp/demo` in this package's folder.
It saves serpent.bmp, in which a 268 MB skin gets sharper through a 4 MB pool.

## Choosing a kind of frame
An **ordinary** frame, which is the default, loads the most missed tiles, so sharp squares appear in
a smear. It gets a view fully sharp in the fewest reads. Use it if only the finished picture
matters, or if reads are dear.

A **gradual** frame gives each read to the tile that takes away the most blur, which is the number
of levels by which the samples are too coarse, added up. It loads the levels in between, so the
whole view sharpens together, and it may load more tiles than were missing. Pass `gradually: true`
while someone is watching, or if the view needs more tiles than the pool has.

You can choose afresh in each frame. But if a view doesn't fit, keep to one kind, since they may
keep evicting each other's tiles.

bench/gradual.stet compares them on a 1080p view that asks for 322 tiles, with a budget of 8. A
pixel counts as smeared if it's three or more levels too coarse.

| Scene | Ordinary | Gradual |
|-|-|-|
| The tenth frame of a new view | 75% smeared, 25% sharp | 0% smeared, 0% sharp |
| The frame when that view is fully sharp | 42, after 322 reads | 55, after 430 reads |
| A steady pan | 66% smeared, 34% sharp | 3% smeared, 9% sharp |
| A still view with only 128 slots | 55% smeared, 45% sharp | 0% smeared, 19% sharp |

## Repainting a skin
Write each changed tile to the storage, and drop it from **every skin that reads that storage, in
every pool.** Its samples then miss until a frame reads it afresh. You can drop a tile at any time.

A coarsest tile has to stay loaded, so `drop` says no to it, and marks it **stale**. Samples show
its old paint until a frame has read it again, into its own slot. Either kind of frame wants it more
than any other tile, even if nothing sampled it. That read uses one of the budget, and the report
counts the tile as loaded, but never as missing.

A stroke also changes the coarser tiles that cover it, and the one-texel borders that tiles copy
from their neighbors. Comparing the bytes finds them all:

```stet
import io
import studio/skins { Layout, Pool, Skin, Storage, Tile }

// Cuts the repainted image again, and rewrites each tile that has changed. `drop` is told of it
// first, so that none is missed if a write fails.
fn rewrite(file: io.File, layout: Layout, read_row: fn(Int, edit [u8]), drop: fn(Tile)) {
  skins.cut(layout, read_row, (tile, texels) => {
    at = layout.index_of(tile) * texels.size
    if file.read_exact(at, texels.size) != texels {
      drop(tile)
      file.write_at(at, texels)
    }
  })
}

// This is for when you can't tell which tiles have changed.
fn drop_all<S: Storage>(edit pool: Pool<S>, skin: Skin) {
  for index in 0..pool.layout(skin).tile_count {
    _ = pool.drop(skin, pool.layout(skin).tile_at(index))
  }
}
```
`file` is the one that the skins' storage reads. Call `rewrite` once for the file, and not for each
skin, since a second call finds nothing changed. Here two skins in one pool read it, and a third in
another:

```stet
rewrite(file, layout, read_row, tile => {
  for skin in [tiger, cub] { _ = stage.drop(skin, tile) }
  _ = closeup.drop(double, tile)
})
```
If another program has already written the file, drop the tiles that it changed, or else all of
them:

```stet
for skin in [tiger, cub] { drop_all(edit stage, skin) }
drop_all(edit closeup, double)
```
**Rewrite the file in place.** If a new file is renamed over it, as many tools do when they save, a
storage that has it open goes on reading the old paint.

## When storage fails
A read that fails uses one of the budget, evicts nothing, and ends that frame's loading for its own
skin only. The other skins get the rest of the budget, and then `end_frame` passes on the first
failure. The frame has still ended, and you can go on using the pool. If the read in `add` fails,
the skin isn't added.

A tile whose last read failed waits behind the others, even if it's stale. In frames 8, 16, 24 and
so on, it goes ahead of them, if it's still wanted and worth a slot. Frames are numbered from 1 by a
pool's calls of `end_frame`, of either kind, whether they fail or not.

## Limits
- A skin's side is 1 to 2^24 texels. A tile's side is a power of two up to 4,096, and has to be the
  same as its pool's.
- A `Tile`'s level can't be over 24. Making such a `Tile` panics, though `sample` takes any level.
- A skin may have 2^28 tiles in all of its levels, and `add` refuses more with `AddError.too_large`.
  With tiles of 128, that allows 2^20 texels each way, but not 2^21.
- A pool has up to 2^27 slots. Each skin keeps one for good, since it can't be removed.
- A slot of the default size takes 68 KB. A skin also takes 16 bytes for each of its tiles, which is
  22 MB at 131,072 texels a side, and 4.3 GB at the limit. Running out of memory ends the program.
- A `SimulatedStorage` takes 3.3 bytes a painted texel, or 4.3 with alpha, and can't be repainted.
- `add` is slower in a larger pool, even an empty one, since it looks at every slot.
- A handle is only for its own pool. In another it may name a different skin, or panic.
- **An unreadable tile can keep a healthy skin blurred.** Each failing skin may cost one read a
  frame, so make the budget larger than the number that may fail at once. The tile also counts in
  whether an ordinary frame's view fits the pool, and no budget cures that.
- **A tile may wait long after an outage.** It stays behind each unreadable tile of its skin that's
  in view, until that has failed as often. So ten such tiles, after an outage of 600 frames, keep it
  out for 6,000 ordinary frames.
- **A half-cut file is accepted.** If `cut` fails partway, discard its file, since the tiles that it
  didn't write may be read as transparent black, with no error.

## Speed
These times are all from one core of a shared 2.7 GHz Xeon with AVX-512, and include no disk. They
were up to twice as long when it was busy. The programs in bench/ time sampling, frames and cutting
on your own machine, as in `stet build bench/main.stet -o tmp/bench && tmp/bench`.

| Job | Time |
|-|-|
| A pixel by `sample_all` | 2 to 3 ns |
| A pixel by `sample` | 6 to 8 ns |
| A `sample` at a random place, in a skin of 1,024 to 1,048,576 texels a side | 30 to 150 ns |
| Ending a 1080p frame with a budget of 8 | 0.1 ms, or 0.2 ms if it's gradual |
| Ending a frame of 100,000 scattered samples with a budget of 1,000 | 0.02 s, or 0.1 s if it's gradual |
| Adding a small skin to a pool of 1,024 slots, and of a million | 0.1 ms and 20 ms |
| Cutting a 4 GB image | 1 s |

Those frames are of a skin 65,536 texels a side. Loading, evicting or dropping a tile takes longer
the more tiles it covers. At 1,048,576 a side, one can take 15 ms, and the scattered gradual frame
takes 1 s.

`sample` is quickest when it wants the same skin, level and tile as the call before it. So to read
two skins for each pixel, sample a run of one and then a run of the other. `sample_all` is no faster
than `sample` for fewer than 16 positions, or in a pool of over 17 GB.

## What's proved
These hold for storage that gives any bytes and fails at any time (proved.stet). They don't rule out
a panic. `stet prove --list-claims` lists the claims behind them.

- **The finest tile.** Given its position in 256ths of a texel, each sample comes from the finest
  loaded tile that covers it, at its level or coarser, and reports that level.
- **Borders.** Its color is the exact blend of four texels of that tile or its border, so it takes
  nothing from a neighbor in the pool. A loaded tile has just the bytes that its own storage last
  gave for it. Storage and `read_row` are always handed zeros.
- **Time.** Sampling always ends, never allocates, reads no storage and changes nothing that's
  loaded. A call of `sample` looks up at most one tile.
- **The coarsest tile.** No call evicts or drops one. Its bytes only change if it's stale, when
  `end_frame` has read it successfully.
- **The budget.** `end_frame` never reads or loads more tiles than its budget, even if a read fails.
- **Adding.** `add` reads at most one tile, and if it fails, it changes nothing that's loaded.
  Unless it refuses a skin's tile size, it refuses the skin as too large just if it has over 2^28
  tiles, and then reads nothing.
- **Dropping.** `drop` says yes just if the tile was loaded and isn't a coarsest one, and then no
  sample comes from it until it has been read again. It reads nothing, and changes no other tile, no
  count of failures and no frame's number.
- **Stale tiles.** Dropping a coarsest tile makes it stale, and only a successful read of it ends
  that. If a frame ends with budget left and no failed read, no tile is stale.
- **Failed reads.** A read that fails evicts nothing, and its skin isn't read again in that frame.
  It adds one to its tile's count of failures, which a successful read clears. `end_frame` fails
  just if a read did.
- **An ordinary frame's choice.** Given the counts that it goes by, it chooses as follows among the
  missing tiles of skins that haven't failed in the frame, with the budget that stale tiles leave.
  - Of the tiles whose last read didn't fail, the most missed go first.
  - If the view fits in the pool, it gives up no tile that was asked for, and chooses as many
    missing ones as the budget allows.
  - If not, a tile is only worth a slot if it was missed more often than the slot's tile was
    sampled. Budget is only left unused if no tile is worth one.
  - Of the tiles that are worth a slot, those that are due a retry go first, and then those with the
    fewest failures. A failed read leaves its slot for the next tile.

## What's only tested
The files named here are in tests/, or in test/ if they run the built code.

- **The finest tile.** Every way of sampling rounds u and v to the same, right position, and
  `level_for` chooses the right level.
- **Borders.** `cut` and the simulated storage make the right bytes, so a sample has the color that
  the whole image would give at its level (model.tests).
- **Time.** A sample takes constant time, a drop takes no longer in a larger pool, and a gradual
  frame's work grows in step with its size. The three `_time.sh` scripts count those, if valgrind is
  there. busy_frames.stet and vast_frames.stet time large frames.
- **Adding.** `add` refuses another tile size or a pool of only coarsest tiles, and evicts the least
  used tile if it has to.
- **Dropping.** The ways of repainting above leave no old paint, and `rewrite` has only changed
  tiles read again (file_storage.tests). dropping.tests checks that a dropped tile's slot is filled
  first, and how the samples before a drop count.
- **Stale tiles.** They take the right place in line (stale.tests).
- **Failed reads.** Retries are due in every eighth frame, the other skins go on loading, and the
  first failure is the one that's passed on (failed_reads.tests and shares.tests).
- **An ordinary frame's choice.** The counts are right, the least used slot goes first, and each
  chosen tile arrives and evicts only the one in its slot. So a view that fits gets sharp.
- **A gradual frame's choice.** It reads and evicts just what a plain version does
  (gradual_model.tests). A still view stops loading, and one that fits gets sharp without ever
  getting coarser (gradual_rules.tests).
- **The limits.** The built code works on the largest skins and tiles (large.stet), and on pools just
  under and over 17 GB, if the machine has 20 GB (vast_pool.stet).
- **Importing.** The first program prints what's shown, and `stet check` gives a program no warning
  about this package (importer.sh).

Two more rules are checked on every load, which panics if one is broken. A tile is never in two
slots, and by a gradual frame's own counts, an eviction adds less blur than its new tile took away.
