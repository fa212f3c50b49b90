// The byte ranges that a run has read. Most are never looked at again, since their files don't
// change, so they're only logged as they come, and sorted when that's needed.

// `file` is any number that the owner knows the file by.
pub data Read { file: Int, start: Int, end: Int }

pub type Reads { log: List<Read> = [], merge_at: Int = least_to_merge }

const least_to_merge = 4096

pub fn Reads.new() -> Reads { Reads {} }

pub inline fn Reads.add(edit self, file: Int, start: Int, end: Int) {
  if start >= end { return }
  if edit @log.last() is some(last) and last.end == start and last.file == file {
    last.end = end
    return
  }

  if @log.size == @merge_at { @shrink() }
  @log.push(Read { file, start, end })
}

// Merging whenever the log has doubled keeps it from growing if a run reads the same bytes again.
fn Reads.shrink(edit self) {
  merge(edit @log)
  @merge_at = max(least_to_merge, 2 * @log.size)
}

// Returns what was read of the wanted files, by file and then by offset. No two ranges touch.
pub fn Reads.of_files(self, is_wanted: fn(Int) -> Bool) -> List<Read> {
  var wanted = @log.filter(range => is_wanted(range.file))
  merge(edit wanted)
  wanted
}

fn merge(edit ranges: List<Read>) {
  ranges.sort_by_int(range => range.start)
  ranges.sort_by_int(range => range.file)

  var count = 0
  for at in 0..ranges.size {
    range = ranges[at]
    if count > 0 and ranges[count - 1].file == range.file and ranges[count - 1].end >= range.start {
      ranges[count - 1].end = max(ranges[count - 1].end, range.end)
    } else {
      ranges[count] = range
      count += 1
    }
  }

  ranges.truncate(count)
}
