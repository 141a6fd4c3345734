// What bench/merging and bench/sections share.
import io

// The program's three arguments, if each is a number from 1 to 65,536.
pub fn read_counts() -> (Int, Int, Int)? {
  [first, second, third] = Env.args() else return none
  (a, b, c) = (try first.to_int(), try second.to_int(), try third.to_int())
  if [a, b, c].all(count => 1 <= count <= 65_536) { (a, b, c) } else { none }
}

pub fn print_time(name: Str, time: Duration) {
  io.print_error("{name.pad_end(26)}{time.micros().with_commas().pad_start(10)} us")
}
