import ./samples { erring_bench }

test "a volume has the same error whether or not it's remembered" {
  job = Job { ..erring_bench([]), tube_capacity: 50_000 }
  volume = each(0, 2, 220, largest_remembered, largest_remembered + 1)
  expect Gauge(job).error_for(job, volume) == error_for(job.pipettes, volume)
}
