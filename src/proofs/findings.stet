// Why outages stay sound from one step of tracing to the next.
part of findings

pub proof fn a_longer_silence_may_be_allowed(
  network: Network,
  outages: [Outage],
  short: Duration,
  long: Duration,
) {
  require short <= long
  claim every outage in outages {
    if outage.is_sound(network, short) { outage.is_sound(network, long) }
  } by {
    silences.limit_may_grow(outage.reports, short, long)
  }
}

pub proof fn sorting_keeps_outages_sound(
  network: Network,
  before: [Outage],
  after: [Outage],
  max_silence: Duration,
) {
  require is_permutation(after, before)
  require are_sound(network, before, max_silence)
  claim are_sound(network, after, max_silence)

  prove every at in 0..after.size {
    any from in 0..before.size { identical(before[from], after[at]) }
  }
}

pub proof fn one_more_is_sound(
  network: Network,
  outages: [Outage],
  added: Outage,
  max_silence: Duration,
) {
  require are_sound(network, outages, max_silence)
  require added.is_sound(network, max_silence)
  claim are_sound(network, outages + [added], max_silence)
}
