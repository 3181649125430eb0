// How far along the index the rows count as matches for the run length, in a sorted scan with a
// limit. If they all did, the first screen of a long list would be read as if the whole list were
// wanted.
import ./btree { Files, Walk }
import ./entries { Entry }
import ./pages { Meter }

// A row that fails needs one more in its place, and suggests that more will fail.
const entries_per_failure = 4

// How many of the list's first entries count, once this many have had their turn and failed.
pub fn length(limit: Size, failures: Size) -> Int {
  claim result == limit + 4 * failures

  // The entry whose turn it is always counts, and with no failures, only those within the limit do.
  claim every printed in 0..limit { printed + failures < result }
  claim if failures == 0 { result == limit }

  limit + entries_per_failure * failures
}

// A second walk through the index, which goes ahead of the scan's.
pub type Scout {
  walk: Walk,
  taken: Int = 0,
  pub readonly last: Entry? = none,  // the last entry that counts, or none if they all do
}

pub fn Scout.new(take walk: Walk) -> Scout { Scout { walk } }

// Goes on until it has taken `count` entries in all. Changing between the two walks takes seeks.
pub fn Scout.advance(edit self, count: Int, edit behind: Walk, files: Files, edit meter: Meter) {
  if count <= @taken { return }
  var left = count - @taken
  @walk.take_over_from(behind)
  _ = @walk.pass_while(files, edit meter, (_, _) => {
    left -= 1
    left > 0
  })

  (@last, @taken) = (@walk.next(files, edit meter), count)
  behind.take_over_from(@walk)
}
