// Cuts long sequences into blocks, and shares those among the cores.

import ./rows { lanes }
import ./tally { block }

// Cores share the jobs in up to this many parts. Each has to clear its own buffers, so it's given
// at least this many points to transform.
const max_parts = 8
const min_part_points = 8 * block

// One transform's work: which chain or half it reads, and where it starts.
pub data Job { source: Size, start: Size }

// Lists `count` jobs for each source in turn, which start `spacing` apart.
pub fn list(sources: Size, count: Size, spacing: Size) -> List<Job> {
  require count * spacing <= 1 << 56
  claim result.size == sources * count
  claim every source in 0..sources {
    every i in 0..count {
      result[source * count + i].source == source
        and result[source * count + i].start == i * spacing
    }
  }

  claim every job in result {
    job.source < sources
      and (spacing % lanes != 0 or job.start % lanes == 0)
      and job.start <= (count - 1) * spacing
  }

  var jobs = List<Job>()
  for source in 0..sources {
    for i in 0..count { jobs.push(Job { source, start: i * spacing }) }
  }

  jobs
}

// Splits the jobs into runs, for transforms of this size. The split doesn't depend on the number of
// cores, so neither does the rounding. A very large transform isn't given buffers on each core.
pub fn in_parts(jobs: [Job], points: Size) -> List<[Job]> {
  require points > 0
  claim result.size > 0
  claim result.flat_map(part => part) == jobs
  claim every part in result {
    every job in part { jobs.has(job) }
  }

  if points >= min_part_points { return [jobs] }

  // A power of two divides evenly among most processors' cores.
  parts = min(1 << (jobs.size / (2 * min_part_points / points)).bit_width(), max_parts)
  List.filled_by(parts, part => jobs[jobs.size * part / parts..jobs.size * (part + 1) / parts])
}
