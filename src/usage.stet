// How the processors spent their time.
import ./plain { Processor }

pub type Processors = Int where 1 <= it <= 4096

// The last three are totals over all the processors. The file's limit bounds all but the idle time.
pub data Usage {
  processors: Processors,
  start: Int,
  end: Int,
  running: Int = 0,
  switching: Int = 0,
  idle: i128 = 0,
}

pub fn Usage.of_one(processor: Processor) -> Usage {
  claim result.processors == 1 and result.end == processor.now and result.idle == processor.idle
  claim result.running == processor.running and result.switching == processor.switching
  claim result.capacity() == result.running + result.switching + result.idle

  Processor { now, running, switching, idle, .. } = processor
  Usage {
    processors: 1,
    start: now - (running + switching + idle),
    end: now,
    running,
    switching,
    idle,
  }
}

// The processors ran for whatever time they didn't switch or idle.
pub fn Usage.of_farm(
  processors: Processors,
  start: Int,
  end: Int,
  switching: Int,
  idle: i128,
) -> Usage {
  var usage = Usage { processors, start, end, switching, idle }
  usage.running = Int(usage.capacity() - idle - switching)
  usage
}

// The time that all the processors had between them.
pub fn Usage.capacity(self) -> i128 { i128(@end - @start) * @processors }
