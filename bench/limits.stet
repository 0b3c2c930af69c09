// The owner's largest editions are laid out in time, and well enough. test/ has its script.
import pagefit { Options }
import ./jobs { long_stories, small_ads, time_allowed }

fn main() -> u8 {
  allowed = time_allowed()
  long = long_stories().measure(Options {})
  ads = small_ads().measure(Options {})
  unsearched = [long_stories(), small_ads()].map(job => job.measure(Options { budget: 0 }))

  var faults = List<Text>()
  if (unsearched + [long, ads]).any(outcome => outcome.time > allowed) {
    faults.push("each should take at most {allowed}")
  }

  if long.placed < 512 { faults.push("at least 512 long stories should run") }
  if ads.placed < 1_500 or ads.trimmed > 1_320 {
    faults.push("every small ad should run, with about 1,300 trimmed")
  }

  for fault in faults { Console.print(fault) }
  u8(not faults.is_empty())
}
