// Remembers the timings with which the search has reached one situation.
//
// Jobs that keep each other going come back to a situation thousands of times, a little later each
// time, and no visit can stand in for another. Comparing each with all the rest would take the
// square of their number, so similar ones are kept in bundles that can be ruled out at once.

import ./timings { Timing }

const bundle_size = 8

// One timing, or else some smaller bundles and a timing that's as loose as any in them.
data Bundle { loosest: Frozen<Timing>, members: List<Bundle> = [] }

pub type Rivals { timings: List<Frozen<Timing>> = [], bundles: List<Bundle> = [] }

pub fn Rivals.new() -> Rivals { Rivals {} }

// As the digits of their count carry, the newest timings are sorted and bundled afresh.
pub fn Rivals.add(edit self, take timing: Frozen<Timing>) {
  @timings.push(timing)
  var count = 1
  while @timings.size % (count * bundle_size) == 0 {
    count *= bundle_size
    @bundles.truncate(@bundles.size - (bundle_size - 1))
  }

  @bundles.push(Bundle.of(@timings.last_items(count).sorted_by(each => each.sort_key())))
}

// allow(may-not-terminate): each call gets an eighth of the timings, whose count is a power of 8.
fn Bundle.of(timings: [Frozen<Timing>]) -> Bundle {
  if timings.size == 1 { return Bundle { loosest: timings[0] } }
  members = timings.chunks(timings.size / bundle_size).map(chunk => Bundle.of(chunk))
  var loosest = copy members[0].loosest.value
  for member in members[1..] { loosest.loosen_to(member.loosest) }
  Bundle { loosest: Frozen.of(loosest), members }
}

// Whether any timing passes the test. If one does, a looser one has to as well.
pub fn Rivals.any(self, test: fn(Timing) -> Bool) -> Bool { any_in(@bundles, test) }

fn any_in(bundles: [Bundle], test: fn(Timing) -> Bool) -> Bool {
  bundles.any(
    bundle => test(bundle.loosest) and (bundle.members.is_empty() or any_in(bundle.members, test))
  )
}
