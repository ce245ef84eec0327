import ./samples { erring_bench }

test "a volume has the same error whether or not it's remembered" {
  job = Job { ..erring_bench([]), tube_capacity: 2 * largest_remembered }
  gauge = Gauge(job)
  for volume in [0, 2, 220, largest_remembered, largest_remembered + 1] {
    expect gauge.error_for(job, volume) == error_for(job.pipettes, volume)
  }
}
