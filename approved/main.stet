// Prints what fingerprints.txt should hold.
import ./shots { fingerprint, shot, shot_count }

fn main() {
  for number in 0..shot_count { Console.print("{number} {fingerprint(shot(number))}") }
}
