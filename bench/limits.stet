// The owner's largest editions are laid out in time, and well enough.
import pagefit { Options }
import ./jobs { long_stories, time_allowed }

fn main() -> u8 {
  allowed = time_allowed()
  unsearched = long_stories().measure(Options { budget: 0 })
  long = long_stories().measure(Options {})
  is_right = unsearched.time <= allowed and long.time <= allowed and long.placed >= 512
  if not is_right {
    Console.print("each may take {allowed}, and 512 long stories should run")
  }

  u8(not is_right)
}
