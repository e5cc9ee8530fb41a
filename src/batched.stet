// Round-robin scheduling that advances whole rounds at once. This chooses how to simulate a
// workload, which only changes how long that takes.
import parallel
import ./layout { Layout }
import ./long_bursts { TreeArc }
import ./packed { Packed, Settings, Totals }
import ./plain { Schedule }
import ./results { Results }
import ./rounds { Sharing }
import ./short_bursts { ListArc }
import ./timeline { Findings, Timeline }
import ./workload { Workload }

// The last three differ in how many bits they keep for a round, and the last for a position too.
type Method = short_bursts | rounds_16 | rounds_32 | rounds_64

// Up to this many turns for each burst, visiting them all costs less than keeping a tree.
const short_burst_turns = 6

// A round is seldom long enough for more.
const most_arcs = 8

fn most_quanta(jobs: Packed) -> Int { jobs.settings.full_quanta(jobs.totals.longest_burst) }

// A burst may span half of the rounds that fit, so that they're seldom rebased.
fn method_for(jobs: Packed) -> Method {
  if jobs.totals.turns <= short_burst_turns * jobs.totals.bursts { return :short_bursts }
  if jobs.words.size > u32.max_value() or most_quanta(jobs) >= 1 << 31 { return :rounds_64 }
  if most_quanta(jobs) >= 1 << 15 { :rounds_32 } else { :rounds_16 }
}

// Starting the cores costs about as much as 30 endings in the tree, or 100 turns in the list.
fn sharing_for(method: Method, cores: Int) -> Sharing {
  arcs = min(cores, most_arcs)
  if method is :short_bursts {
    Sharing { arcs, least_jobs: 1024, least_visits: 0 }
  } else {
    Sharing { arcs, least_jobs: 16_384, least_visits: 32 }
  }
}

fn simulate_stretch(
  method: Method,
  sharing: Sharing,
  settings: Settings,
  totals: Totals,
  edit words: [u32],
  take start: Timeline,
) -> Findings {
  quanta = settings.full_quanta(totals.longest_burst)
  match method {
    :short_bursts => rounds.simulate(
      settings,
      edit words,
      start,
      ListArc(settings, totals.longest_input_output),
      sharing,
    )
    :rounds_16 =>
      rounds.simulate(settings, edit words, start, TreeArc<u16, u32>(settings, quanta), sharing)
    :rounds_32 =>
      rounds.simulate(settings, edit words, start, TreeArc<u32, u32>(settings, quanta), sharing)
    :rounds_64 =>
      rounds.simulate(settings, edit words, start, TreeArc<Int, Int>(settings, quanta), sharing)
  }
}

fn layout_between(layout: ProofOnly<Layout>, from: Int, to: Int) -> ProofOnly<Layout> {
  proof_only(layout.part(layout.job_at(from), layout.job_at(to)))
}

// The stretches between times when the processor is sure to be idle are simulated on all cores.
fn run_by(method: Method, sharing: Sharing, take packed_jobs: Packed) -> Results {
  var jobs = packed_jobs
  (settings, totals, blocks) = (jobs.settings, jobs.totals, jobs.block_bounds)
  layout = jobs.layout
  starts = jobs.stretch_starts()
  bounds = starts.map(start => start.at) + [jobs.words.size]
  stretches = parallel.map_parts(edit jobs.words, bounds, (stretch, edit words) => {
    (from, to) = (bounds[stretch], bounds[stretch + 1])
    inside = blocks[blocks.partition_point(at => at < from)..blocks.partition_point(at => at < to)]
    start = Timeline(
      words,
      layout_between(layout, from, to),
      starts[stretch].previous_arrival,
      totals.is_sorted,
      inside.map(at => at - from),
    )
    simulate_stretch(method, sharing, settings, totals, edit words, start)
  })

  var findings = Findings {}
  for stretch, found in take stretches {
    if stretch == 0 { findings = found } else { findings.append(found, bounds[stretch]) }
  }

  Results { jobs, findings }
}

pub fn run(take jobs: Packed, cores: Int) -> Results {
  method = method_for(jobs)
  run_by(method, sharing_for(method, cores), jobs)
}

const block_jobs = 4096

// The same, with a workload and a schedule as the plain simulation has them.
pub fn simulate(workload: Workload, cores: Int = 1) -> Schedule {
  require cores >= 1
  tested claim if plain.simulate(workload) returns expected { result == expected }

  run(packed.pack(workload, block_jobs), cores).schedule()
}
