// What the scripts that compare times share.

// Calls are timed in batches, since one can take less than a tick of the clock.
const batch_size = 10

// Calls `work` with each number below `count`, which is a multiple of the batch size. Returns the
// time of one call in the median batch, in nanoseconds.
pub fn median_time<E>(count: Size, work: fn(Int) fails E) -> F64 fails E {
  require count > 0 and count % batch_size == 0

  times = List.filled_by(count / batch_size, batch => {
    start = Clock.monotonic()
    for n in 0..batch_size { work(batch * batch_size + n) }
    (Clock.monotonic() - start).float_seconds() * 1e9 / F64(batch_size)
  })

  times.sorted_by(time => time)[times.size / 2]
}
