// batched.tests compares this queue's schedules with the plain ones.
import /src/common/samples { workload_of }
import ../packing/packed
import ../rounds

test "whole rounds are batched here too" {
  burst = 3_000_000_000_000_000
  var jobs = packed.pack(workload_of(3, 1, [(0, [burst]), (0, [burst + 30])]), 1)
  timeline = Timeline(jobs.words, jobs.layout, 0, true)
  sharing = rounds.Sharing { arcs: 1, least_jobs: 4, least_visits: 0 }
  findings = rounds.simulate(
    jobs.settings,
    edit jobs.words,
    timeline,
    ListArc(jobs.settings, 0, jobs.layout),
    sharing,
  )
  expect findings.end == 8_000_000_000_000_030
}
