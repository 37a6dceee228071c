// What a call would know if it had been told that these files have gone.
pub fn told_of(gone: Set<Text>) -> Findings { Findings { passed_over: gone } }
