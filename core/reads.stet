// The byte ranges that a run has read. Most are never looked at again, since their files don't
// change, so they're only logged as they come, and sorted when that's needed.

// `file` is any number that the owner knows the file by.
pub data Read { file: Int, start: Int, end: Int }

pub type Reads { log: List<Read> = [], merge_at: Int = least_to_merge }
  claim every range in @log { range.start < range.end }

const least_to_merge = 4096

// Whether this byte of this file has been read.
pub spec fn Reads.has(self, file: Int, at: Int) -> Bool {
  opaque

  covers(@log, file, at)
}

pub spec fn covers(ranges: [Read], file: Int, at: Int) -> Bool {
  any range in ranges { range.file == file and range.start <= at < range.end }
}

pub spec fn are_by_file(ranges: [Read]) -> Bool {
  every later, range in ranges {
    every earlier in 0..later { ranges[earlier].file <= range.file }
  }
}

pub fn Reads.new() -> Reads {
  claim every file: Int {
    every at: Int { not result.has(file, at) }
  }

  Reads {}
}

pub inline fn Reads.add(edit self, file: Int, start: Int, end: Int) {
  claim every id: Int {
    every at: Int {
      @has(id, at) == ((old self).has(id, at) or (id == file and start <= at < end))
    }
  }

  if start >= end { return }
  if edit @log.last() is some(last) and last.end == start and last.file == file {
    last.end = end
    return
  }

  if @log.size == @merge_at { @shrink() }
  @log.push(Read { file, start, end })
}

// Merging whenever the log has doubled keeps it from growing if a run reads the same bytes again.
fn Reads.shrink(edit self) {
  claim every file: Int {
    every at: Int { @has(file, at) == (old self).has(file, at) }
  }

  merge(edit @log)
  @merge_at = max(least_to_merge, 2 * @log.size)
}

// Returns what was read of the wanted files, by file and then by offset. No two ranges touch.
pub fn Reads.of_files(self, is_wanted: [Bool]) -> List<Read> {
  claim are_by_file(result) and every range in result {
    range.start < range.end and is_wanted.get(range.file) == true
  }

  claim every file in 0..is_wanted.size {
    every at: Int {
      covers(result, file, at) == (is_wanted[file] and @has(file, at))
    }
  }

  var wanted = @log.filter(range => is_wanted.get(range.file) == true)
  merge(edit wanted)
  wanted
}

fn merge(edit ranges: List<Read>) {
  proved require every range in ranges { range.start < range.end }
  claim are_by_file(ranges) and every range in ranges { range.start < range.end }
  claim every file: Int {
    every at: Int { covers(ranges, file, at) == covers(old ranges, file, at) }
  }

  ranges.sort_by_int(range => range.start)
  ranges.sort_by_int(range => range.file)
  spec sorted = ranges
  prove every later, range in sorted {
    every earlier in 0..later {
      sorted[earlier].file < range.file
        or (sorted[earlier].file == range.file and sorted[earlier].start <= range.start)
    }
  }

  var count = 0
  for at in 0..ranges.size {
    invariant count <= at and ranges.size == sorted.size and ranges[at..] == sorted[at..]
    invariant are_by_file(ranges[..count])
      and every kept in ranges[..count] { kept.start < kept.end }
    invariant count == 0
      or (ranges[count - 1].file == sorted[at - 1].file
        and ranges[count - 1].start <= sorted[at - 1].start)
    invariant every file: Int {
      every offset: Int {
        covers(ranges[..count], file, offset) == covers(sorted[..at], file, offset)
      }
    }

    range = ranges[at]
    if count > 0 and ranges[count - 1].file == range.file and ranges[count - 1].end >= range.start {
      ranges[count - 1].end = max(ranges[count - 1].end, range.end)
    } else {
      ranges[count] = range
      count += 1
    }
  }

  ranges.truncate(count)
}
