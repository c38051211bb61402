// A run's snapshot as the bytes that are stored, with a checksum that gives damage away.
import bytes { Bytes }
import crc
import ./book { Folio }
import ./game { Snapshot }
import ./grid { Spot, spot_count }
import ./parchment { Layer, Surface }

type Length = Int where 1 <= it <= spot_count

// Spots in a row that show the same layer. A worn page has a few thousand of these at most.
data Stretch { layer: Layer, length: Length }

data StoredRun is Bytes {
  folio: Folio,
  wear: List<Stretch>,
  skids: Int,
  gathered: List<Layer>,
  // This is the route. The bytes name each field, so a new name would lose the stored runs.
  trail: List<Spot>,
  place: Spot,
  hops: Set<Int> = Set(),
  bookmark: Spot? = none,
}

data Checked is Bytes { checksum: u32, run: List<u8> }

pub fn pack(folio: Folio, snapshot: Snapshot) -> List<u8> {
  claim unpack(folio, result) == snapshot

  Snapshot { surface, skids, gathered, route: trail, hops, bookmark, place } = snapshot
  wear = stretches_of(surface)
  run = bytes.encode(StoredRun { folio, wear, skids, gathered, trail, place, hops, bookmark })
  bytes.encode(Checked { checksum: crc.crc32(0, run), run })
}

// Gives none for bytes that are damaged, or that hold another leaf's run.
pub fn unpack(folio: Folio, packed: [u8]) -> Snapshot? {
  checked = try bytes.try_decode<Checked>(packed)
  if crc.crc32(0, checked.run) != checked.checksum { return none }
  run = try bytes.try_decode<StoredRun>(checked.run)
  if run.folio != folio { return none }
  StoredRun { wear, skids, gathered, trail, place, hops, bookmark, .. } = run
  Snapshot { surface: try surface_of(wear), skids, gathered, route: trail, hops, bookmark, place }
}

spec fn layers_of(stretches: [Stretch]) -> [Layer] {
  stretches.flat_map(stretch => List.filled(stretch.length, stretch.layer))
}

fn stretches_of(surface: Surface) -> List<Stretch> {
  claim layers_of(result) == surface

  var stretches = List<Stretch>(), start = 0
  for end in 1..spot_count {
    invariant 0 <= start < end and layers_of(stretches) == surface[..start]
    invariant every i in start..end { surface[i] == surface[start] }

    if surface[end] != surface[start] {
      stretches.push(Stretch { layer: surface[start], length: end - start })
      start = end
    }
  }

  stretches.push(Stretch { layer: surface[start], length: spot_count - start })
  stretches
}

fn surface_of(stretches: [Stretch]) -> Surface? {
  claim never panics
  claim terminates
  claim if layers_of(stretches).size == spot_count { result == layers_of(stretches) }

  var layers = List<Layer>()
  for stretch in stretches {
    if stretch.length > spot_count - layers.size { return none }
    layers.grow_by(stretch.length, stretch.layer)
  }

  Surface.of(layers)
}
