// Works through a stream of jobs on every core, unless it turns out to be short.
import cores

// Starting the other cores takes about as long as this many jobs.
const jobs_done_alone = 3

// Passes the result of each job that `next` gives to `add`, in order. A failure drops both the
// source and the total.
pub inline fn fold<J: Owned, Q: Owned, S: Owned, R: Copy + Owned, E: Copy>(
  take source: Q,
  next: concurrent fn(edit Q) -> J? fails E,
  take total: S,
  work: concurrent fn(take J) -> R fails E,
  add: concurrent fn(edit S, take R) fails E,
) -> (S, Q) {
  for _ in 0..jobs_done_alone {
    job = next(edit source) else return (total, source)
    add(edit total, work(job))
  }

  cores.fold_stream(source, next, :in_order, total, work, add)
}

test "a stream of any length keeps its order" {
  count = each(0..8)
  (squares, left) = fold(
    List.filled_by(count, at => at).reversed(),
    (edit numbers) => numbers.pop(),
    List<Int>(),
    (take number) => number * number,
    (edit all, take square) => all.push(square),
  )

  expect squares == List.filled_by(count, at => at * at) and left.is_empty()
}
