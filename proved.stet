// A generic function is proved for the types that it's used with. So this uses a pool with storage
// that may have any layout, give any bytes and fail at any time, which stands for all others. A
// claim can't count the calls of a trait's member, so the claims about reading from storage are
// here too.

import ./skins {
  AddError, FrameReport, Layout, Pool, Sample, SimulatedStorage, Skin, SlotCount, Storage, Tile,
  TileSize,
}
import ./src/source { Source }

pub port AnyDisk {
  layout(id: Int) -> Layout

  // Returns false if it fails.
  read(id: Int, tile: Tile, edit bytes: [u8]) -> Bool
}

pub port AnyImage {
  read_row(y: Int, edit row: [u8])
}

pub data AnyStorage { id: Int }
pub data AnyFailure {}

AnyStorage is Storage {
  fn layout(self) -> Layout { AnyDisk.layout(@id) }

  fn read_tile(edit self, tile: Tile, edit texels: [u8]) fails AnyFailure {
    if not AnyDisk.read(@id, tile, edit texels) { fail AnyFailure {} }
  }
}

// Storage and images are only ever handed zeros, so nothing that was read before can end up in a
// tile or a row.
spec fn is_blank(bytes: [u8]) -> Bool {
  every byte in bytes { byte == 0 }
}

// Each call of `Source.read` reads once, and remembers just what it was given.
pub fn read(edit source: Source<AnyStorage>, layout: Layout, tile: Tile, edit bytes: [u8]) {
  claim AnyDisk.read.calls.size == 1 and succeeds == AnyDisk.read returned true
  claim if succeeds {
    any AnyDisk.read(id, asked, filled) returned true {
      id == source.storage.id
        and asked == tile
        and filled == bytes
        and source.given.get(tile) == bytes
    }
  }

  source.read(layout, tile, edit bytes)
}

pub fn cut(layout: Layout) {
  claim before AnyImage.read_row(_, row) { is_blank(row) }

  skins.cut(layout, (y, edit row) => AnyImage.read_row(y, edit row), (_, _) => {})
}

pub fn from_rows(layout: Layout) -> SimulatedStorage {
  claim before AnyImage.read_row(_, row) { is_blank(row) }

  SimulatedStorage.from_rows(layout, (y, edit row) => AnyImage.read_row(y, edit row))
}

pub fn new_pool(slots: SlotCount, tile_size: TileSize) -> Pool<AnyStorage> {
  Pool.new(slots, tile_size)
}

pub fn add(edit pool: Pool<AnyStorage>, storage: AnyStorage) -> Skin {
  claim AnyDisk.read.calls.size <= 1
  claim before AnyDisk.read(_, _, bytes) { is_blank(bytes) }

  // No skin gets a table of more than 2^28 entries, and none that's smaller is called too large.
  claim any AnyDisk.layout(_) returned layout {
    fails AddError.other_tile_size or (fails AddError.too_large) == (layout.tile_count > 1 << 28)
  }

  claim if fails AddError.too_large { AnyDisk.read never called }

  pool.add(storage)
}

pub fn sample(edit pool: Pool<AnyStorage>, skin: Skin, u: F64, v: F64, level: Int) -> Sample {
  claim never uses AnyDisk

  pool.sample(skin, u, v, level)
}

pub fn sample_all(
  edit pool: Pool<AnyStorage>,
  skin: Skin,
  us: [F64],
  vs: [F64],
  level: Int,
  edit rgba: [u8],
  edit levels: [u8],
) {
  claim never uses AnyDisk

  pool.sample_all(skin, us, vs, level, edit rgba, edit levels)
}

pub fn drop(edit pool: Pool<AnyStorage>, skin: Skin, tile: Tile) -> Bool {
  claim never uses AnyDisk

  pool.drop(skin, tile)
}

pub fn end_frame(edit pool: Pool<AnyStorage>, budget: Size, gradually: Bool) -> FrameReport {
  // This counts the reads before each one, which is much quicker to prove than a total.
  claim before AnyDisk.read(_, _, _) { AnyDisk.read.calls.size < budget }
  claim before AnyDisk.read(_, _, bytes) { is_blank(bytes) }

  pool.end_frame(budget, gradually)
}
