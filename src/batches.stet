// Runs many small jobs on all cores, in batches that can each reuse their own scratch space.
import parallel

// `run` gets a range of 0..count. Returns all of its results, in order.
pub fn in_batches<T: Owned>(
  count: Size,
  size: Size,
  run: pure fn(Size, Size) -> List<T>,
) -> List<T> {
  require size > 0

  batches =
    parallel.filled_by(count.ceil_div(size), at => run(at * size, min(at * size + size, count)))
  var all = List<T>()
  all.reserve_exact(batches.sum(batch => Int(batch.size)))
  for batch in take batches { all.append(batch) }
  all
}
