// A skin's storage, and what a pool remembers of reading from it.

import ./storage { Storage }
import ./tiling { Layout, Tile }

pub type Source<S: Storage> {
  // Reading a tile edits the storage, so no other module can do that.
  pub readonly storage: S,

  // How many times in a row a tile couldn't be read, by its index.
  failed_reads: Map<Size, Size>,

  // The coarsest tile has been dropped since it was last read.
  pub readonly is_stale: Bool = false,

  // The bytes of each tile's last successful read, unless it has left the pool by a drop since.
  pub readonly given: ProofOnly<SpecMap<Tile, List<u8>>>,
}
  // Nothing but a read ends staleness.
  claim every pub method except [read] { @is_stale or not old @is_stale }

pub fn Source.new(take storage: S) -> Source<S> {
  Source { storage, failed_reads: Map(), given: proof_only(SpecMap<Tile, List<u8>>()) }
}

pub fn Source.failures(self, index: Size) -> Size { @failed_reads.get(index) else 0 }

// Only proofs can see this. A loaded tile has to be in `given`, so a dropped one can't come back
// without another read.
pub fn Source.forget(edit self, tile: Tile) { @given = proof_only(@given.without(tile)) }

pub fn Source.mark_stale(edit self) { @is_stale = true }

pub fn Source.read(edit self, layout: Layout, tile: Tile, edit bytes: [u8]) fails S.Failure {
  claim @given == if succeeds { (old @given).with_entry(tile, bytes) } else { old @given }
  claim @is_stale == (old @is_stale and not (succeeds and tile == layout.coarsest_tile()))
  claim every index: Size {
    before = (old self).failures(index)
    @failures(index)
      == if index != layout.index(tile) { before } else if fails { before + 1 } else { 0 }
  }

  // Whatever the storage leaves unwritten would otherwise show the tile that was read before.
  bytes.fill(0)

  index = layout.index_of(tile)
  @storage.read_tile(tile, edit bytes) catch failure {
    @failed_reads[index] = @failures(index) + 1
    fail failure
  }

  _ = @failed_reads.swap_remove(index)
  if tile == layout.coarsest_tile() { @is_stale = false }
  @given = proof_only(@given.with_entry(tile, bytes))
}
