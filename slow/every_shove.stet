// Tries all 2,217,960 shoves. README.md says how to run it.
import /test/shoves { sweep }

fn main() -> u8 { sweep(360) }
