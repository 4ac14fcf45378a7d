// Runs whole streams for the other tests, as a host would.

import ../../retrace { Event, Report, Restorer }

pub const begin = "=== crash report ===\n"
pub const end = "=== end of report ===\n"

// The lines and reports that came out, and the builds whose mappings were asked for.
pub data Outcome { events: List<Event> = [], asked: List<Text> = [] }

// A build that has no table is skipped.
pub fn run(stream: [u8], table_of: fn(Str) -> Text?) -> Outcome {
  var restorer = Restorer.new(2), outcome = Outcome {}
  restorer.push(stream)
  restorer.finish()
  loop {
    event = restorer.next()
    match event {
      :needs_input => return outcome
      :needs_mapping(build) => {
        outcome.asked.push(build)
        if table_of(build) is some(contents) {
          restorer.supply(build, contents)
        } else {
          restorer.skip(build)
        }
      }
      :text(_) | :report(_) => outcome.events.push(event)
    }
  }
}

pub fn Outcome.report(self, at: Size) -> Report {
  :report(report) = @events[at] else panic("that event isn't a report")
  report
}
