// Checks the time and the memory of requests at their full size, which takes an optimized build.
//
// Each file in this folder is named for the cost that it checks. A .tests file does so on small
// requests, with the other tests, and test/costs.sh runs the .stet files.

import ./answer_room
import ./long_lists

fn main() {
  long_lists.check()
  answer_room.check()
  Console.print("all requests keep to their limits")
}
