// How much of the disk a choice of builds takes. Builds may share files by hard links, and such a
// file takes its space once, for as long as any of them is kept.

// The files are grouped into pieces, by which builds hold them.
pub data Space {
  piece_bytes: List<Size>,
  pieces_of: List<List<Size>>,  // for each build, positions in `piece_bytes`
} where every pieces in pieces_of { are_distinct_below(pieces, piece_bytes.size) }

fn are_distinct_below(pieces: [Size], limit: Int) -> Bool {
  claim result
    == ((every piece in pieces { piece < limit }) and every later in 0..pieces.size {
      every earlier in 0..later { pieces[earlier] < pieces[later] }
    })

  for at, piece in pieces {
    if piece >= limit or (at > 0 and pieces[at - 1] >= piece) { return false }
  }

  true
}

// A build's size by itself, including the files that it shares.
pub fn Space.bytes_of(self, build: Size) -> Int {
  @pieces_of[build].sum(piece => @piece_bytes[piece])
}

spec fn Space.is_held(self, kept: [Bool], piece: Int) -> Bool {
  any build in 0..min(kept.size, @pieces_of.size) {
    kept[build] and any own in @pieces_of[build] { own == piece }
  }
}

// The bytes on the disk if just these builds are kept.
pub spec fn Space.usage(self, kept: [Bool]) -> Int {
  range_list(0, @piece_bytes.size)
    .sum(piece => if @is_held(kept, piece) { @piece_bytes[piece] } else { 0 })
}

// Keeping more builds never takes less space.
pub proof fn more_takes_more(space: Space, fewer: [Bool], more: [Bool]) {
  require fewer.size == more.size,
    every build in 0..fewer.size {
      if fewer[build] { more[build] }
    }

  claim space.usage(fewer) <= space.usage(more)
}

// The usage if the first `count` pieces of a build are held too.
spec fn Space.usage_with(self, kept: [Bool], build: Size, count: Int) -> Int {
  require build < @pieces_of.size, 0 <= count <= @pieces_of[build].size

  range_list(0, @piece_bytes.size).sum(piece => @bytes_with(kept, build, count, piece))
}

spec fn Space.bytes_with(self, kept: [Bool], build: Size, count: Int, piece: Int) -> Int {
  is_added = 0 <= build < @pieces_of.size
    and any at in 0..min(count, @pieces_of[build].size) { @pieces_of[build][at] == piece }
  if @is_held(kept, piece) or is_added { @piece_bytes.get(piece) else 0 } else { 0 }
}

// A growing choice of builds, with a running total of their size.
pub type Selection {
  pub readonly space: read Space,
  pub readonly kept: List<Bool>,
  pub readonly bytes: Int,
  held: List<Bool>,  // for each piece
}
  claim @kept.size == @space.pieces_of.size and @held.size == @space.piece_bytes.size
  claim every piece in 0..@held.size { @held[piece] == @space.is_held(@kept, piece) }
  claim @bytes == @space.usage(@kept)

pub fn Selection.of(space: Space, kept: [Bool]) -> Selection {
  require kept.size == space.pieces_of.size
  claim result.kept == kept and result.space == space

  var selection = Selection {
    space,
    kept: List.filled(kept.size, false),
    bytes: 0,
    held: List.filled(space.piece_bytes.size, false),
  }

  for build, is_kept in kept {
    if is_kept { selection.keep(build) }
  }

  selection
}

// The bytes that keeping this build would add.
pub fn Selection.cost_of(self, build: Size) -> Int {
  require build < @kept.size
  claim @bytes + result == @space.usage(@kept.with_item_at(build, true))

  var cost = 0
  for at, piece in @space.pieces_of[build] {
    invariant @bytes + cost == @space.usage_with(@kept, build, at)

    proof sum_differs_at(
      range_list(0, @held.size),
      piece,
      other => @space.bytes_with(@kept, build, at, other),
      other => @space.bytes_with(@kept, build, at + 1, other),
    )
    if not @held[piece] { cost += @space.piece_bytes[piece] }
  }

  cost
}

pub fn Selection.keep(edit self, build: Size) {
  require build < @kept.size
  claim @kept == (old @kept).with_item_at(build, true) and @space == old @space

  @bytes += @cost_of(build)
  @kept[build] = true
  for piece in @space.pieces_of[build] { @held[piece] = true }
}

// The kept builds, less those that `owners` gives to this one.
pub spec fn without<K: Exact + Equal>(kept: [Bool], owners: [K?], owner: K) -> [Bool] {
  range_list(0, kept.size)
    .map(build => kept[build] and not (build < owners.size and owners[build] == owner))
}

// Whose kept builds hold a piece. The builds that have no owner count as having the same one.
type Holders = nobody | one_owner(first_build: Size) | several

spec fn Space.has(self, build: Int, piece: Int) -> Bool {
  0 <= build < @pieces_of.size and any own in @pieces_of[build] { own == piece }
}

// Whether these are the piece's holders among the builds before `end`.
spec fn Space.are_holders<K: Exact + Equal>(
  self,
  holders: Holders,
  piece: Int,
  kept: [Bool],
  owners: [K?],
  end: Int,
) -> Bool {
  end <= min(kept.size, owners.size) and match holders {
    :nobody => every build in 0..end { not (kept[build] and @has(build, piece)) }
    :one_owner(first) => first < end
      and kept[first]
      and @has(first, piece)
      and every build in 0..end {
        if kept[build] and @has(build, piece) { owners[build] == owners[first] }
      }
    :several => any build in 0..end {
      any other in 0..end {
        kept[build]
          and @has(build, piece)
          and kept[other]
          and @has(other, piece)
          and owners[build] != owners[other]
      }
    }
  }
}

fn Space.holders<K: Key + Copy>(self, kept: [Bool], owners: [K?]) -> List<Holders> {
  require kept.size == @pieces_of.size, owners.size == kept.size
  claim result.size == @piece_bytes.size
  claim every piece in 0..result.size {
    @are_holders(result[piece], piece, kept, owners, kept.size)
  }

  var holders = List.filled(@piece_bytes.size, Holders.nobody)
  for build, pieces in @pieces_of {
    if not kept[build] { continue }
    for at, piece in pieces {
      invariant every other in 0..holders.size {
        @are_holders(
          holders[other],
          other,
          kept,
          owners,
          if pieces[..at].has(other) { build + 1 } else { build },
        )
      }

      holders[piece] = match holders[piece] {
        :nobody => :one_owner(build)
        :one_owner(first) if owners[first] == owners[build] => :one_owner(first)
        else => :several
      }
    }
  }

  holders
}

spec fn Space.bytes_held(self, kept: [Bool], end: Int) -> Int {
  require 0 <= end <= @piece_bytes.size

  range_list(0, end).sum(piece => if @is_held(kept, piece) { @piece_bytes[piece] } else { 0 })
}

// For each owner, how much less space the kept builds would take without the ones that it owns.
pub fn Space.savings<K: Key + Copy>(self, kept: [Bool], owners: [K?]) -> Map<K, Int> {
  require kept.size == @pieces_of.size, owners.size == kept.size
  claim every owner: K {
    (result.get(owner) else 0) == @usage(kept) - @usage(without(kept, owners, owner))
  }

  var bytes = Map<K, Int>()
  for piece, holders in @holders(kept, owners) {
    invariant every owner: K {
      (bytes.get(owner) else 0)
        == @bytes_held(kept, piece) - @bytes_held(without(kept, owners, owner), piece)
    }

    prove every owner: K {
      @is_held(without(kept, owners, owner), piece)
        == (@is_held(kept, piece) and not (holders is :one_owner(first) and owners[first] == owner))
    }

    if holders is :one_owner(first) and owners[first] is some(owner) {
      bytes.get_or_insert(owner, 0) += @piece_bytes[piece]
    }
  }

  bytes
}

// Identifies a file, whatever its names.
pub data FileId { device: Int, inode: Int }

data SharedFile { bytes: Size, builds: List<Size> }

// Adds up the builds' files into a Space. It takes the builds one at a time, in order.
pub type Meter { own_bytes: List<Size> = [], shared: Map<FileId, SharedFile> = Map() }

pub fn Meter.new() -> Meter { Meter {} }

pub fn Meter.begin_build(edit self) { @own_bytes.push(0) }

// Counts a folder, or a file that has one name.
pub fn Meter.add(edit self, bytes: Size) { @own_bytes[@own_bytes.size - 1] += bytes }

// Counts one name of a file that has several.
pub fn Meter.add_shared(edit self, id: FileId, bytes: Size) {
  build: Size = @own_bytes.size - 1
  edit file = @shared.get_or_insert(id, SharedFile { bytes, builds: [] })
  if file.builds.last() != build { file.builds.push(build) }
}

pub fn Meter.finish(take self) -> Space {
  var bytes_by_holders = Map<List<Size>, Size>()
  for build, bytes in @own_bytes { bytes_by_holders[[build]] = bytes }
  for _, file in @shared { bytes_by_holders.get_or_insert(file.builds, 0) += file.bytes }

  var piece_bytes = List<Size>(), pieces_of = List.filled(@own_bytes.size, List<Size>())
  for builds, bytes in bytes_by_holders {
    for build in builds { pieces_of[build].push(piece_bytes.size) }
    piece_bytes.push(bytes)
  }

  Space { piece_bytes, pieces_of }
}
