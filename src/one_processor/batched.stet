// Round-robin scheduling that advances whole rounds at once. This chooses how to simulate a
// workload, which only changes how long that takes.
part proofs/batched

import parallel
import /src/common/schedule { Schedule }
import /src/common/workload { Workload }
import /src/rules/rules { Plan, Progress }
import ./list/short_bursts { ListArc }
import ./packing/packed { Packed, Settings, Start, Totals, are_block_bounds }
import ./packing/record { slot_value }
import ./plain
import ./proofs/layout { Layout, finds_job, has_part, is_in_whole }
import ./results { Results }
import ./rounds { Sharing }
import ./timeline {
  Findings, LoneTurns, Timeline, has_waits, lone_between, lone_turns_of, moved_by,
}
import ./tree/long_bursts { TreeArc }

// The last three differ in how many bits they keep for a round, and the last for a position too.
type Method = short_bursts | rounds_16 | rounds_32 | rounds_64

// Up to this many turns for each burst, visiting them all costs less than keeping a tree.
const short_burst_turns = 6

// A round is seldom long enough for more.
const most_arcs = 8

fn most_quanta(jobs: Packed) -> Int { jobs.settings.full_quanta(jobs.totals.longest_burst) }

// A tree has to know how long a whole turn takes, even if no job has one.
fn can_use_tree(settings: Settings) -> Bool {
  settings.quantum <= Int.max_value() - settings.switch_cost
}

// A burst may span half of the rounds that fit, so that they're seldom rebased.
fn method_for(jobs: Packed) -> Method {
  if not can_use_tree(jobs.settings) { return :short_bursts }
  if jobs.totals.turns <= short_burst_turns * jobs.totals.bursts { return :short_bursts }
  if jobs.words.size > u32.max_value() or most_quanta(jobs) >= 1 << 31 { return :rounds_64 }
  if most_quanta(jobs) >= 1 << 15 { :rounds_32 } else { :rounds_16 }
}

// Starting the cores costs about as much as 30 endings in the tree, or 100 turns in the list.
fn sharing_for(method: Method, cores: Int) -> Sharing {
  arcs = min(cores, most_arcs)
  if method is :short_bursts {
    Sharing { arcs, least_jobs: 1024, least_visits: 0 }
  } else {
    Sharing { arcs, least_jobs: 16_384, least_visits: 32 }
  }
}

fn simulate_stretch(
  method: Method,
  sharing: Sharing,
  settings: Settings,
  totals: Totals,
  edit words: [u32],
  take start: Timeline,
) -> Findings {
  proved require start.is_new(words)
    and settings.are_for(start.layout)
    and start.layout.blocks_within(totals.longest_input_output)
  claim has_waits(old start.layout, words) and result.are_of(old start.layout)

  quanta = settings.full_quanta(totals.longest_burst)
  layout = start.layout

  match method {
    :short_bursts => rounds.simulate(
      settings,
      edit words,
      start,
      ListArc(settings, totals.longest_input_output, layout),
      sharing,
    )
    :rounds_16 => rounds.simulate(
      settings,
      edit words,
      start,
      TreeArc<u16, u32>(settings, quanta, layout),
      sharing,
    )
    :rounds_32 => rounds.simulate(
      settings,
      edit words,
      start,
      TreeArc<u32, u32>(settings, quanta, layout),
      sharing,
    )
    :rounds_64 => rounds.simulate(
      settings,
      edit words,
      start,
      TreeArc<Int, Int>(settings, quanta, layout),
      sharing,
    )
  }
}

// Simulates the records from `start` to `end`, which are all that `words` has.
fn run_stretch(
  method: Method,
  sharing: Sharing,
  settings: Settings,
  totals: Totals,
  blocks: [Int],
  start: Start,
  end: Int,
  edit words: [u32],
  layout: ProofOnly<Layout>,
) -> Findings {
  proved require is_stretch(layout, start, end) and is_fresh(layout, words, start.at, end)
  proved require settings.are_for(layout)
    and totals.cover(layout)
    and are_block_bounds(blocks, layout)
  claim has_run(layout, words, result, start.at, end)

  spec part = between(layout, start.at, end)
  from = start.at
  inside = blocks[blocks.partition_point(at => at < from)..blocks.partition_point(at => at < end)]

  timeline = Timeline(
    words,
    proof_only(part),
    start.previous_arrival,
    totals.is_sorted,
    inside.map(at => at - from),
  )
  simulate_stretch(method, sharing, settings, totals, edit words, timeline)
}

// The stretches between times when the processor is sure to be idle are simulated on all cores.
fn run_stretches(
  method: Method,
  sharing: Sharing,
  edit jobs: Packed,
  starts: [Start],
  bounds: [Int],
) -> List<Findings> {
  proved require jobs.is_new() and bounds.size == starts.size + 1
  proved require every at, start in starts {
    bounds[at] == start.at and is_stretch(jobs.layout, start, bounds[at + 1])
  }

  proved require every later in 0..bounds.size {
    every sooner in 0..later + 1 { 0 <= bounds[sooner] <= bounds[later] <= jobs.words.size }
  }

  claim result.size == starts.size and jobs.words.size == old jobs.words.size
  claim every at, found in result {
    has_run(jobs.layout, jobs.words[bounds[at]..bounds[at + 1]], found, bounds[at], bounds[at + 1])
  }

  (settings, totals, blocks, layout) = (jobs.settings, jobs.totals, jobs.block_bounds, jobs.layout)
  spec packed_words = jobs.words[..]
  prove every at in 0..starts.size {
    is_fresh(layout, packed_words[bounds[at]..bounds[at + 1]], bounds[at], bounds[at + 1])
  } by {
    has_stretch(layout, packed_words, bounds[at], bounds[at + 1])
  }

  parallel.map_parts(edit jobs.words, bounds, (at, edit words) => {
    prove words == packed_words[bounds[at]..bounds[at + 1]]
    run_stretch(
      method,
      sharing,
      settings,
      totals,
      blocks,
      starts[at],
      bounds[at + 1],
      edit words,
      layout,
    )
  })
}

fn run_by(method: Method, sharing: Sharing, take packed_jobs: Packed) -> Results {
  proved require packed_jobs.is_new()
  claim result.are_right() and result.jobs.plan() == (old packed_jobs).plan()

  var jobs = packed_jobs
  spec layout = jobs.layout
  starts = jobs.stretch_starts()
  bounds = starts.map(start => start.at) + [jobs.words.size]

  stretches = run_stretches(method, sharing, edit jobs, starts, bounds)
  var findings = Findings {}
  for stretch, found in take stretches {
    invariant stretch == 0 or is_right_until(layout, jobs.words, findings, bounds[stretch])

    spec (before, own) = (findings, found)
    if stretch == 0 {
      findings = found
      proof starts_right(layout, jobs.words, findings, bounds[1])
    } else {
      findings.append(found, bounds[stretch])
      proof stays_right(
        layout,
        jobs.words,
        before,
        own,
        findings,
        bounds[stretch],
        bounds[stretch + 1],
      )
    }
  }

  proof ends_right(layout, jobs.words, findings)
  Results { jobs, findings }
}

pub fn run(take jobs: Packed, cores: Int) -> Results {
  proved require jobs.is_new()
  claim result.are_right() and result.jobs.plan() == (old jobs).plan()

  method = method_for(jobs)
  run_by(method, sharing_for(method, cores), jobs)
}

const block_jobs = 4096

// The same, with a workload and a schedule as the plain simulation has them.
pub fn simulate(workload: Workload, cores: Int = 1) -> Schedule {
  require cores >= 1
  claim result.follows_rules(workload.plan())
  claim if plain.simulate(workload) returns expected { result == expected }

  run(packed.pack(workload, block_jobs), cores).schedule()
}
