// Runs the tests of speed, one after the other.
//
// They're one program because `stet prove` looks at each program by itself. For one that left out
// some query, it would list that query's steps as not proved.
import ./large
import ./long_after

fn main() {
  large.try_all()
  long_after.try_all()
}
