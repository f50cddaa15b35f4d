const header = Header { page_size: 512, salt: 7, page_counts: [3, 1, 1] }

fn image(number: PageNumber, body: Str) -> Image {
  Image { address: Address { file: :rows, number }, body: copy body.bytes }
}

fn commits() -> List<List<Image>> { [[image(1, "a"), image(2, "b")], [image(1, "c")]] }

// A log of those commits, with where each one's record and seal end.
data Sample { log: List<u8>, record_ends: List<Int> = [], seal_ends: List<Int> = [] }

fn sample() -> Sample {
  var made = Sample { log: begin(header) }
  for images in commits() {
    made.log.append(record(7, made.log.size, images))
    made.record_ends.push(made.log.size)
    made.log.append(seal(7, made.log.size))
    made.seal_ends.push(made.log.size)
  }

  made
}

test "a log that's cut anywhere gives its whole commits and no part of another" {
  Sample { log, record_ends, seal_ends } = sample()
  empty_size = begin(header).size
  for size in empty_size..=log.size {
    whole_count = record_ends.count(end => end <= size)
    whole = commits()[..whole_count].flat_map(images => images)
    contents = parse(log[..size])
    expect contents.header == header and contents.images == whole
    expect (contents.ending is :clean) == (size == empty_size or seal_ends.has(size))
    expect (contents.ending is :unsealed) == (whole_count > seal_ends.count(end => end <= size))

    // A power cut can also leave zeros in place of the rest.
    padded = parse(log[..size] + List.filled(64, u8(0)))
    expect padded.images == whole and padded.ending is not :clean
  }
}

test "a changed byte is reported, and never drops a commit" {
  Sample { log, record_ends, .. } = sample()
  for at in 0..log.size {
    var changed = copy log
    changed[at] ^= 0x10
    if at < record_ends[1] {
      expect parse(changed) fails Damaged { .. }
    } else {
      // Only the last seal is hurt, as it could be by a crash.
      expect parse(changed).images == parse(log).images
    }
  }
}

test "an older log's records aren't taken for this one's" {
  newer = begin(Header { ..header, salt: 8 })
  expect parse(newer + sample().log[newer.size..]).images.is_empty()
}

test "a copy of an earlier record isn't replayed" {
  Sample { log, record_ends, .. } = sample()
  expect parse(log + log[begin(header).size..record_ends[0]]).images == parse(log).images
}

test "any bytes after the last seal are a torn write" (tail: List<u8>) {
  log = sample().log
  contents = parse(log + tail)
  expect contents.end == log.size
    and contents.ending == if tail.is_empty() { :clean } else { :torn }
}

test "with its receipt, a log that has lost any of its last record is reported" {
  Sample { log, record_ends, .. } = sample()
  latest = receipt(7, record_ends[1])
  for size in begin(header).size..=log.size {
    for spoiled in [copy log[..size], log[..size] + List.filled(log.size - size, u8(0))] {
      if size < record_ends[1] {
        expect parse(spoiled, latest) fails Damaged { .. }
      } else {
        expect parse(spoiled, latest).images == parse(log).images
      }
    }
  }
}

test "a receipt that's old, torn or another log's doesn't condemn a torn write" {
  Sample { log, record_ends, seal_ends } = sample()
  torn = log[..seal_ends[0] + 20]
  (earlier, later) = (receipt(7, record_ends[0]), receipt(7, record_ends[1]))
  for harmless in [earlier, receipt(8, record_ends[1])] {
    expect parse(torn, harmless) == parse(torn)
  }

  // A power cut can leave any mix of two receipts, or a part of one.
  for at in 0..later.size {
    for mixed in [copy later[..at], later[..at] + earlier[at..], earlier[..at] + later[at..]] {
      if mixed != later { expect parse(torn, mixed) == parse(torn) }
    }
  }
}

test "a damaged log can be read as far as its last whole commit before the damage" {
  Sample { log, record_ends, .. } = sample()
  latest = receipt(7, record_ends[1])
  for at in 0..log.size {
    var changed = copy log
    changed[at] ^= 0x10
    for spoiled in [changed, copy log[..at]] {
      if at < begin(header).size {
        expect parse_to_damage(spoiled, latest) fails Damaged { at: 0 }
        continue
      }

      contents = parse_to_damage(spoiled, latest)
      whole_count = record_ends.count(end => end <= at)
      expect contents.images == commits()[..whole_count].flat_map(images => images)
      expect (contents.ending is :damaged) == (whole_count < 2)
    }
  }
}

test "a record that has a good checksum but can't be decoded is damage" {
  log = sample().log
  contents = parse_to_damage(log + frame(7, log.size, [0xff]))
  expect contents == Contents { ..parse(log), ending: :damaged }
}
