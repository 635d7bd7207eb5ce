// Lemmas for the claims in exceedance.stet.
part of exceedance

// Means that match some days one for one have the same counts as those days.
proof fn counts_match(means: [DailyMean], days: [Day], level: Int) {
  require means.size == days.size, every i in 0..days.size { is_mean_of(means[i], days[i]) }
  claim means.count(mean => mean.flow.units >= level)
    == days.count(day => day.rounded_mean() >= level)
  claim means.count(mean => mean.labels.is_estimate)
    == days.count(day => day.water.labels.is_estimate)

  if not days.is_empty() {
    counts_match(means[..days.size - 1], days[..days.size - 1], level)
  }
}
