// Reads a file as a sequencer would, by the standard, and with none of the writer's constants.

pub data Reader { bytes: [u8], at: Int = 0 }

// A key, and the ticks at which it goes down and comes up.
pub data Press { key: Int, down: Int, up: Int }

pub fn Reader.next(edit self, count: Int) -> List<u8> {
  @at += count
  @bytes[@at - count..@at]
}

pub fn Reader.number(edit self, size: Int) -> Int {
  var number = 0
  for byte in @next(size) { number = number * 256 + byte }

  number
}

fn Reader.quantity(edit self) -> Int {
  var quantity = 0
  loop {
    byte = @number(1)
    quantity = quantity * 128 + byte % 128
    if byte < 128 { return quantity }
  }
}

// Reads a track, which has to keep to its channel, last this many ticks and leave no key down.
pub fn Reader.presses(edit self, channel: Int, ticks: Int) -> List<Press> {
  expect @next(4) == "MTrk".bytes
  size = @number(4)
  end = @at + size
  var presses = List<Press>(), held = Map<Int, Int>(), tick = 0
  loop {
    tick += @quantity()
    status = @number(1)
    key = @number(1)
    if status == 0xff {
      _ = @next(@quantity())
      if key == 0x2f { break }
    } else if status == 0x90 + channel {
      expect 0 < @number(1) < 128 and not held.has(key)
      held[key] = tick
    } else if status == 0x80 + channel {
      expect @number(1) < 128
      down = held.swap_remove(key) else panic("the key isn't down")
      presses.push(Press { key, down, up: tick })
    } else {
      expect status == 0xc0 + channel
    }
  }

  expect @at == end and tick == ticks and held.is_empty()
  presses
}

// Reads the lead's track and then each stall's, which all have to last this many bars. The times
// are in eighths here, and the presses are in order.
pub fn read_parts(file: [u8], bars: Int) -> List<List<Press>> {
  var reader = Reader { bytes: file, at: 10 }, parts = List<List<Press>>()
  part_count = reader.number(2) - 1
  eighth = reader.number(2) / 2
  expect reader.presses(0, 0) == []
  for channel in 0..part_count {
    presses = reader.presses(channel, 8 * bars * eighth).sorted_by(it => (it.down, it.key))
    expect presses.all(it => it.down % eighth == 0 and it.up % eighth == 0)
    parts.push(presses.map(it => Press { ..it, down: it.down / eighth, up: it.up / eighth }))
  }

  parts
}
