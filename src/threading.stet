// How many threads may share some work. It's an Int, since `--threads` has no upper limit.
pub type ThreadCount = Int where it >= 1
