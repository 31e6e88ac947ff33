// Why the outages are still sound at the end.
part of tracing

proof fn sorting_keeps_outages_sound(
  network: Network,
  before: [Outage],
  after: [Outage],
  limit: Duration,
) {
  require is_permutation(after, before)
  require every outage in before {
    outage.is_sound(network) and is_unbroken(outage.reports, limit)
  }

  claim every outage in after {
    outage.is_sound(network) and is_unbroken(outage.reports, limit)
  }

  prove every at in 0..after.size {
    any from in 0..before.size { identical(before[from], after[at]) }
  }
}
