// Keeps runs that share a file or a folder from using it at once.
import io

// Takes a lock, and says so if it has to wait for it.
pub fn acquire(path: Path) -> io.Lock {
  io.lock(path, wait: 0s) catch io.Error { reason: :busy, .. } {
    Log.line("tilefetch: waiting for another run to finish")
    io.lock(path)
  }
}
