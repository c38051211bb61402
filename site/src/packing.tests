import ./solutions { play_steps, steps_of }

// One skid, a short route, a bookmark and a hop.
fn small_run() -> Snapshot {
  var game = play_steps(:wheel, steps_of(">5 v .15"))
  expect game.lay_bookmark() and game.hop_back()
  game.snapshot()
}

test "a run reads back as it was packed, but not as another leaf's" {
  snapshot = small_run()
  packed = pack(:wheel, snapshot)
  expect snapshot.skids == 1 and packed.size < 5000
  expect unpack(:wheel, packed) == snapshot
  expect unpack(:labyrinth, packed) is none
}

test "a run that's cut short anywhere, or has anything added, isn't read" {
  packed = pack(:wheel, small_run())
  expect every size in 0..packed.size { unpack(:wheel, packed[..size]) is none }
  expect unpack(:wheel, packed + [0]) is none
}

test "a run with any one bit changed isn't read" {
  set_time_limit(120s)
  var packed = pack(:wheel, small_run())
  for at in 0..packed.size {
    for bit in 0..8 {
      packed[at] ^= u8(1 << bit)
      expect unpack(:wheel, packed) is none
      packed[at] ^= u8(1 << bit)
    }
  }
}

test "wear that isn't a page's worth isn't read, whatever its checksum" {
  wear = List.filled(each(0, 2, 5000), Stretch { layer: :newest, length: spot_count })
  place = Spot { x: 36, y: 224 }
  run = bytes.encode(StoredRun {
    folio: :wheel,
    wear,
    skids: 0,
    gathered: [],
    trail: [place],
    place,
  })

  expect unpack(:wheel, bytes.encode(Checked { checksum: crc.crc32(0, run), run })) is none
}
