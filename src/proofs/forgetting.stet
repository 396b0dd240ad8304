// What forgetting a clock does to the samples.
part of sampling

// Dropping a clock's triangles drops its samples, and leaves every other sample just as it was.
pub proof fn only_shared_samples_are_lost(
  before: [List<Comparison>],
  after: [List<Comparison>],
  gone: Station,
) {
  require after == before.map(round => round.filter(each => not each.triangle.has(gone)))
  claim has_lost_only(gone, before, after)

  rounds_lose_shared_samples(before, after, gone, before.size)
}

pub spec fn has_lost_only(
  gone: Station,
  before: [List<Comparison>],
  after: [List<Comparison>],
) -> Bool {
  samples(after) == samples(before).filter(each => not each.triangle.has(gone))
}

proof fn rounds_lose_shared_samples(
  before: [List<Comparison>],
  after: [List<Comparison>],
  gone: Station,
  end: Int,
) {
  require after == before.map(round => round.filter(each => not each.triangle.has(gone)))
  require end <= before.size
  claim range_list(2, end).flat_map(at => samples_ending(after, at))
    == range_list(2, end)
      .flat_map(at => samples_ending(before, at))
      .filter(each => not each.triangle.has(gone))

  if end > 2 {
    rounds_lose_shared_samples(before, after, gone, end - 1)
    round_loses_shared_samples(before[end - 3], before[end - 2], before[end - 1], gone)
    prove samples_ending(after, end - 1)
      == samples_ending(before, end - 1).filter(each => not each.triangle.has(gone))
    prove range_list(2, end) == range_list(2, end - 1) + [end - 1]
  }
}

spec fn without(gone: Station, round: [Comparison]) -> [Comparison] {
  round.filter(each => not each.triangle.has(gone))
}

proof fn round_loses_shared_samples(
  first: [Comparison],
  second: [Comparison],
  third: [Comparison],
  gone: Station,
) {
  claim without(gone, third)
      .filter_map(each => sample_ending(without(gone, first), without(gone, second), each))
    == third
      .filter_map(each => sample_ending(first, second, each))
      .filter(each => not each.triangle.has(gone))

  if third.last() is some(last) {
    round_loses_shared_samples(first, second, third[..third.size - 1], gone)
    prove third == third[..third.size - 1] + [last]
    if not last.triangle.has(gone) {
      closing_is_kept(last.triangle, first, gone)
      closing_is_kept(last.triangle, second, gone)
    }
  }
}

proof fn closing_is_kept(triangle: Triangle, round: [Comparison], gone: Station) {
  require not triangle.has(gone)
  claim closing_of(triangle, without(gone, round)) == closing_of(triangle, round)

  if round.last() is some(last) { closing_is_kept(triangle, round[..round.size - 1], gone) }
}
