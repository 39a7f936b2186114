// Drives a census for the tests, with a clock that they move by hand. It needs no files.
import ./area_file { Content }
import ./census { Census }
import ./checker { Notice, Reading }
import ./flaws { Flaw }
import ./ledger { Fault }
import ./outline { Outline }
import ./report

pub fn reading(path: Str, take content: Content) -> Reading {
  Reading { path, content, time: Moment.epoch() }
}

pub fn drawn(path: Str, outline: Outline) -> Reading { reading(path, :drawn(outline)) }
pub fn removed(path: Str) -> Reading { reading(path, :absent) }

// A notice, how long after the start it came, and its words without the times of the saves.
pub data Entry { time: Duration, notice: Notice, text: Text }

pub type Session {
  pub readonly census: Census,
  pub readonly start: MonotonicTime,
  pub readonly now: Duration = 0s,
  pub readonly log: List<Entry> = [],
}

pub fn Session.new(take readings: List<Reading>, wait: Duration = 30s) -> Session {
  start = Clock.monotonic()
  Session { census: Census.new(readings, wait, start), start }
}

// Gives each warning just when it's due.
pub fn Session.wait_until(edit self, time: Duration) {
  require time >= @now

  while @census.next_due() is some(due) and due <= @start + time {
    @record(due - @start, @census.warn(due))
  }

  @now = time
}

pub fn Session.wait(edit self, pause: Duration) { @wait_until(@now + pause) }

// Waits until this time, and then checks these saves together.
pub fn Session.save(edit self, time: Duration, take readings: List<Reading>) {
  @wait_until(time)
  @record(time, @census.apply(readings, @start + time))
}

fn Session.record(edit self, time: Duration, notices: [Notice]) {
  for notice in notices {
    text = report.text(notice, @census).replace(" at 1970-01-01T00:00:00.000Z", "")
    @log.push(Entry { time, notice, text })
  }
}

// For a model that checks each notice as it comes.
pub fn Session.take_log(edit self) -> List<Entry> { @log.take() }

// Each notice so far, after its time in seconds.
pub fn Session.printed(self) -> Text {
  @log.map(entry => "{entry.time.float_seconds()}: {entry.text}").join("").trim_end()
}

// Lets every wait run out, and returns all that was printed.
pub fn Session.finish(edit self) -> Text {
  @wait(24h)
  @printed()
}

// The same, without the lines that give edges.
pub fn Session.summary(edit self) -> Text {
  @finish().lines().filter(line => not line.contains(" from (")).join("\n")
}

pub fn Session.faults(self, folder: Str = "") -> read Map<Int, Fault> {
  @census.checkers[folder].ledger.faults
}

// The flaws of all the watched folder's faults.
pub fn Session.flaws(self) -> List<Flaw> { @faults().values().flat_map(fault => flaws_of(fault)) }

pub fn flaws_of(fault: Fault) -> List<Flaw> {
  :border(flaws) = fault.trouble else panic("every file is usable")
  flaws
}
