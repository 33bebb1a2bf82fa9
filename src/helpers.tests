// Helpers that several modules' tests share.
import ./taps { Tap }

pub fn tap(interval: Int, first: Int) -> Tap { Tap { interval, first } }
