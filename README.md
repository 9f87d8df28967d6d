# skins
Virtual textures for painted skins that are far too large for memory. Each image is cut into tiles
at several levels of detail, and any number of skins share one small pool of tiles. A sample takes
constant time, and falls back to coarser detail until its tile arrives. Between frames, the most
wanted tiles are loaded, up to a budget.

Add it to a project with `stet add PATH/TO/THIS/FOLDER studio/skins`.

```stet
import studio/skins { Color, Layout, Pool, SimulatedStorage }

fn main() {
  layout = Layout(4096, 4096)
  stripes = SimulatedStorage.paint(layout, (x, _) => Color { r: u8(x % 2 * 200), g: 120, b: 0 })

  var pool = Pool<SimulatedStorage>.new(slots: 64)
  tiger = pool.add(stripes)

  for _ in 0..2 {
    sample = pool.sample(tiger, u: 1.5 / 4096.0, v: 0.5, level: 0)
    Console.print("red {sample.color.r} from level {sample.level}")
    _ = pool.end_frame(budget: 8)
  }
}
```
This prints `red 100 from level 5`, and then `red 200 from level 0`. Level 0 is the image as it was
painted, and each level after it is half the size, down to the first that fits in one tile.

| Call | What it does |
|-|-|
| `Layout(width, height, tile_size = 128)` | Describes a skin. A side is 1 to 2^24 texels, and a tile's is a power of two up to 4096. |
| `SimulatedStorage.paint`, `.from_rows` | Cuts an image, given by the texel or by the row, and keeps its tiles in memory, at 3.3 bytes a painted texel, or 4.3 with alpha. |
| `Pool<S>.new(slots, tile_size = 128)` | Makes a pool, for skins whose storage is an S. A slot of the default size is 68 KB. |
| `pool.add(storage)` | Loads a skin's coarsest tile, which keeps its slot for good, and returns a handle. A skin of more than 2^28 tiles, counting all its levels, is refused with `AddError.too_large`. |
| `pool.sample(skin, u, v, level = 0)` | Returns a bilinear color and the level used, which is the finest that's loaded at `level` or coarser. |
| `pool.sample_all(skin, us, vs, level, …)` | Does the same for a row of pixels, about three times as fast, and writes RGBA bytes. |
| `pool.end_frame(budget)` | Loads any stale tiles and the most missed ones, and says how many were missing and how many it loaded. |
| `pool.end_frame(budget, gradually: true)` | Loads the tiles that take away the most blur, including those in between. So it may load more than were missing. |
| `pool.drop(skin, tile)` | Takes a repainted tile out of the pool, and says whether it did. It says no if the tile isn't loaded, or is the skin's coarsest, which a frame then reads again in place. |
| `layout.level_for(du, dv)` | Chooses the level for a pixel that spans that much of the skin. |
| `cut(layout, read_row, write_tile)` | Cuts an image without ever holding it whole, for a `Storage` of your own. |

tests/file_storage.tests has a `Storage` that keeps its tiles in a file, in a dozen lines. Any byte
of a tile that yours doesn't write is 0, and so is any byte of a row that `read_row` doesn't write.

## Ordinary or gradual frames
An ordinary frame loads just the tiles that samples asked for, so sharp squares appear in a smear. A
gradual frame gives each read to the tile that takes away the most blur, which is the number of
levels by which the frame's samples are too coarse, added up. So the whole view sharpens together.
It only evicts a tile if that adds less blur than the new one takes away.

- **End frames gradually** while someone is watching a cut or a moving camera, or if the view needs
  more tiles than the pool has.
- **End them in the ordinary way** if only the finished picture matters, or reads are dear. That
  gets a view fully sharp in the fewest reads.

Each frame chooses afresh. But if a view doesn't fit, keep to one kind, since they prefer different
tiles and may keep evicting each other's.

    stet build bench/gradual.stet -o tmp/gradual && tmp/gradual

That measures a 1080p view of a 65,536-texel skin, which asks for 322 tiles, with a budget of 8. A
pixel counts as smeared if it's three or more levels too coarse.

| | | Ordinary | Gradual |
|-|-|-|-|
| A cut, with 1,024 slots | Smeared in frame 10 | 75% | 0% |
| | Fully sharp in | frame 42, after 322 reads | frame 55, after 430 reads |
| A steady pan, at 128 pixels a frame | Smeared | 66% | 3% |
| | Fully sharp | 34% | 9% |
| | Mean blur | 5.9 levels | 1.0 |
| A still view, with 128 slots | Smeared for good | 55% | 0% |
| | Fully sharp | 45% | 19% |
| | Mean blur | 5.0 levels | 0.8 |
| | Reads until it settles | 127 | 163 |

## Repainting a skin
Write each changed tile back to the storage, and drop it from **every skin that reads that storage,
in every pool.** It leaves the pool at once, so its samples fall back on a coarser tile and miss,
until a frame's end reads it afresh. Every other tile stays loaded. `drop` reads nothing, and may be
called even between a frame's samples.

```stet
import io
import studio/skins { Layout, Pool, Skin, Storage, Tile }

// Cuts the repainted image again, and rewrites each tile that has changed. `drop` is told of it
// first, so that none is missed if a write fails.
fn rewrite(file: io.File, layout: Layout, read_row: fn(Int, edit [u8]), drop: fn(Tile)) {
  skins.cut(layout, read_row, (tile, texels) => {
    at = layout.index_of(tile) * texels.size
    if file.read_exact(at, texels.size) != texels {
      drop(tile)
      file.write_at(at, texels)
    }
  })
}

// This is for when you can't tell which tiles have changed.
fn drop_all<S: Storage>(edit pool: Pool<S>, skin: Skin) {
  for index in 0..pool.layout(skin).tile_count {
    _ = pool.drop(skin, pool.layout(skin).tile_at(index))
  }
}
```
`file` is the one that the skins' storage reads, as in tests/file_storage.tests. Call `rewrite` once
for the file, and not for each skin, since a second call finds nothing changed. Here two skins in
one pool read it, and a third in another:

```stet
rewrite(file, layout, read_row, tile => {
  for skin in [tiger, cub] { _ = stage.drop(skin, tile) }
  _ = closeup.drop(double, tile)
})
```
**If another program has already written the file,** `rewrite` finds nothing changed either. Drop
the tiles that the program says it changed, or if you can't tell, drop them all:

```stet
for skin in [tiger, cub] { drop_all(edit stage, skin) }
drop_all(edit closeup, double)
```
**The file has to be rewritten in place, and not replaced.** If a new file is renamed over it, as
many tools do when they save, a storage that has it open goes on reading the old paint. A
`SimulatedStorage` can't be repainted at all.

`drop` takes out only the tile that it's given. A stroke also changes the coarser tiles that cover
it, and the borders of their neighbors and its own, so rewrite and drop those too. Comparing the
bytes finds them all.

**A skin's coarsest tile stays loaded,** so that there's always something to draw. `drop` says no to
it, and marks it stale. Every frame then wants it more than any tile that isn't stale, whether or
not it was sampled, and reads it into its own slot for one of the budget's reads. The report counts
it as loaded, and never as missing. Samples show the old copy until a read succeeds, and one that
fails is treated like any other tile's.

## When storage fails
A read that fails uses one of the budget's reads, evicts nothing, and ends that frame's loading for
its own skin only. The other skins get the rest of the budget, and then `end_frame` passes on the
frame's first failure. Each failing skin may cost one read a frame, so a very small budget can still
be used up. Make it larger than the number of skins that may fail at once.

A tile whose last read failed waits behind the others, except in frames 8, 16, 24 and so on, when it
goes ahead of them. It still has to be wanted in that frame, and be worth a slot. A pool's frames
are numbered from 1 by its calls of `end_frame`, of either kind, whether they fail or not.

## Demo
    stet build demo/main.stet -o tmp/demo && tmp/demo

It previews a serpent's 268 MB skin through a 4 MB pool, and saves serpent.bmp, which shows the
frames getting sharper beside the level that each pixel came from. Its first three rows are the
whole body. The next three are a close-up in ordinary frames, and the last three are the same
close-up in gradual ones.

## Speed
    stet build bench/shot.stet -o tmp/shot && tmp/shot
    stet build bench/main.stet -o tmp/bench && tmp/bench

All times are from one core of a 2.1 GHz Xeon with AVX-512, and include no disk. With only AVX2,
`sample_all` takes about a third longer.

The first program previews a shot: twelve skins of up to 131,072 texels a side, on curved and turned
surfaces, through 1,024 slots, for 240 frames of 1920 × 1080. It takes 2.9 s and 950 MB, of which
870 MB is the simulated storage of the one painted skin.

| Part of the shot | Time | |
|-|-|-|
| Painting and cutting 16,384 × 16,384 texels | 0.45 s | |
| 180 frames by `sample_all` | 1.25 s | 3.4 ns a sample |
| 60 frames by `sample` | 1.1 s | 8.6 ns a sample |
| `end_frame` | 0.09 s | 0.4 ms a frame |

The second varies the skin's size, with a screen of 1024 × 1024 pixels, 256 slots and a budget of 16.

| Skin's side | `sample_all` | `sample` | `sample`, at random places | `end_frame`, mean and worst |
|-|-|-|-|-|
| 1,024 (4 MB) | 2 ns | 9 ns | 37 ns | 0.02 ms, 0.4 ms |
| 16,384 (1 GB) | 2 ns | 7 ns | 40 ns | 0.1 ms, 0.5 ms |
| 131,072 (69 GB) | 2 ns | 7 ns | 65 ns | 0.1 ms, 0.5 ms |
| 1,048,576 (4 TB) | 2 ns | 7 ns | 110 ns | 1.1 ms, 12 ms |

`sample` is quickest when it wants the same skin, level and tile as the call before it. Otherwise,
or beyond the skin's edge, it takes about 25 ns. So to read two skins or two levels for each pixel,
sample a run of one and then a run of the other. `sample_all` is no faster than `sample` for fewer
than 16 positions, or in a pool of over 17 GB.

Random samples also miss the processor's caches. Loading or evicting a tile rewrites the table's
entries for all the tiles that it covers, so a coarse tile of a vast skin costs the most.
Besides the pool, a skin takes 16 bytes for each of its tiles, which is 22 MB at 131,072 a side
and 4.3 GB at the limit of 2^28 tiles. With tiles of 128, that allows a side of 2^20 each way, but
not 2^21. `add` ends the program if there isn't the memory for a skin within the limit.
Cutting a 4 GB image takes about a second.

Dropping a tile costs what evicting it does, in a pool of any size. That's a few microseconds for a
fine tile. For the coarsest that can be dropped, it's 0.01 ms in a 65,536-texel skin, 13 ms at
1,048,576, and 70 ms at the limit of 2^28 tiles.

Those frames are ordinary. These are the times to end a gradual one, apart from its reads, on an AMD
EPYC that takes about a third less over the shot. The memory is freed when `end_frame` returns.

| Gradual frame | Skin's side | Time | Memory |
|-|-|-|-|
| 1080p, with a budget of 8 | 65,536 | 0.07 ms, and 0.3 ms at worst | |
| 100,000 scattered tiles missing, 4,096 slots and a budget of 1,000 | 65,536 | 0.06 s | 21 MB |
| The same | 1,048,576 | 0.4 s | 70 MB |

The last takes about 0.7 s in a skin of 2^28 tiles. Gradual frames load more coarse tiles, so they
rewrite more of the table. After a cut to a distant view of a 1,048,576-texel skin, a 1080p frame
can take 13 ms.

    stet build test/vast_frames.stet -o tmp/vast_frames && tmp/vast_frames

That ends three much larger ones, whose times include putting each tile in its slot.

| Gradual frame | Slots | Reads | Time |
|-|-|-|-|
| A zoom by one level, in a full pool | 65,537 | 65,536 | 0.4 s |
| 400,000 scattered samples, which don't fit | 65,536 | 76,499 | 1.9 s, against 0.9 s for an ordinary one |
| 102,400 tiles in view, after 1,100 frames of failed reads | 204,800 | 136,400 | 0.4 s |

Four times the view, slots and budget is four or five times the work, whether or not the pool is
full or reads have failed. The time grows faster at the size where a frame outgrows the processor's
caches.

## What's proved
These hold with storage that gives any bytes and fails at any time (proved.stet), and for both kinds
of frame unless they name one. They don't rule out a panic, or say how long a call takes.

### Samples
- **Each sample comes from the finest loaded tile that covers it,** at its level or coarser, and
  reports that level. That's so for `sample` and `sample_all`, in a pool of any size.
- **Its color is the exact blend of four texels of that tile or its border,** so it takes nothing
  from a neighbor in the pool.
- **A loaded tile has just the bytes that its own storage wrote when it was last read,** and zeros
  elsewhere. That `cut` and the simulated storage give the right bytes, border included, is only
  tested. That they hand `read_row` a row of zeros is proved.
- Sampling always ends, never allocates, reads no storage and changes nothing that's loaded. It
  looks up at most one tile for each sample. That it takes constant time is only tested.

The first two start from a position in 256ths of a texel. That u and v are rounded to the right
position, and to the same one by every way of sampling, is only tested.

### Adding, dropping and loading
- **No call evicts or drops a skin's coarsest tile,** even if it fails. Its bytes only change if
  it's stale, when `end_frame` has read that same tile successfully.
- **Once a tile is dropped, no sample comes from it until it has been read again,** unless it's a
  coarsest one. Every other tile, of every skin, is as it was. `drop` says yes just if the tile was
  loaded and isn't a coarsest one, and otherwise changes nothing that's loaded. It reads nothing,
  and leaves the record of failed reads and the frame's number alone.
- **Dropping a coarsest tile makes it stale, and only a successful read of it ends that.** If a
  frame ends with budget left and no failed read, no tile is stale. Its place in line is only
  tested.
- **`end_frame` never reads or loads more tiles than its budget,** counting the stale ones, even if
  a read fails.
- **Once a skin's read has failed, it isn't read again in that frame.** A failed read evicts
  nothing, and `end_frame` fails just if a read did. That it passes on the first failure, and goes
  on loading the other skins, is only tested.
- A read that fails adds one to its tile's count of failures, and one that succeeds clears it.
- `add` reads at most one tile, and if it fails, it changes nothing that's loaded. Unless it refuses
  a skin's tile size, it refuses the skin as too large just if it has over 2^28 tiles, and then
  reads nothing. Its other refusals, and what it evicts, are only tested.

### Which tiles an ordinary frame chooses
Only the choice is proved. It's only tested that the misses, uses and slots that it goes by are
counted rightly, that the least used slot goes first, and that each chosen tile then arrives and
evicts only the tile in its slot. A gradual frame's choice is only tested.

These are about the tiles that aren't stale, and the budget that stale ones leave, in the skins that
haven't had a read fail in the frame.
- **It chooses the most missed tiles first,** of those whose last read didn't fail.
- If all the tiles that the frame asked for would fit in the pool, it gives up none of them, and
  chooses as many of the missing ones as the budget allows.
- If they wouldn't fit, a missing tile is only worth a slot if it was missed more often than the
  slot's tile was sampled. Budget is only left unused if no missing tile is worth one.
- Of the tiles that are worth a slot, those that are due a retry go first, and then those with the
  fewest failures. When a tile is due is only tested.
- A failed read leaves its slot for the next tile, and the other skins' tiles still waiting.

src/rules.stet says what a right sample is, and `stet prove --list-claims` lists the claims.

## What's only tested
- That a sample has exactly the color that the whole image would give at its level.
  tests/model.tests compares a pool with a plain version through generated runs, and also checks
  which tiles are loaded and evicted, and that a view which fits in the pool ends up sharp.
- Which tiles a gradual frame reads and evicts, even when reads fail, and where stale tiles come in
  either kind. tests/gradual_model.tests runs both kinds of frame against a plain version, which
  finds each gain and cost by taking every sample again.
- That each new tile of a gradual frame lessens the blur, so that a still view stops loading, and
  that a view which fits never gets coarser and ends up sharp. tests/gradual_rules.tests judges
  those by real samples.
- How long a gradual frame takes. test/busy_frames.stet and test/vast_frames.stet time the built
  code on large ones. test/frame_time.sh counts how its work grows in 32 drawn scenes, and is
  skipped without valgrind.
- That the ways of repainting above leave no old paint, and that `rewrite` has only the changed
  tiles read again (tests/file_storage.tests).
- That a dropped tile's slot is filled first, and how the samples before a drop count
  (tests/dropping.tests and tests/gradual_model.tests). That a drop takes no longer in a larger
  pool is counted by test/drop_time.sh, which is skipped without valgrind.
- That a sample takes constant time. test/constant_time.sh counts the built code's instructions, in
  a tiny skin and pool and in large ones, with fallbacks of up to 22 levels. It's skipped without
  valgrind.
- Which tiles are read and evicted when reads fail, against plain versions (tests/failed_reads.tests
  and tests/shares.tests).
- Cutting and the simulated storage, against a plain version, and `level_for`.
- The built code, on every texel of a 134 MB skin, and on skins with the longest sides, the
  largest tiles and the most tiles (test/large.stet).
- That `stet check` gives a program no warning about this package (test/importer.sh). With `-v` it
  still notes the guard on a count of samples, which would take 2^63 in one frame to fail.
- Runs in pools on both sides of 17 GB (test/vast_pool.stet), in their first, middle and last
  slots. It's skipped on a machine with less than 20 GB.

## What's only checked at run time
- That a tile isn't loaded twice. A load panics if its tile is already in another slot.
- That a gradual frame's eviction adds less blur than its new tile took away, by the plan's own
  counts. It panics if not.
- That a skin's handle is in the pool's range. One from another pool may name a different skin.
