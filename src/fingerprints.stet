// Tells a file that has only grown from one that was emptied. The size isn't enough, since a busy
// log soon grows back, and a writer that keeps its offset restores the size with one line.
import io
import system { FileTime }

const edge_bytes = 512

pub data Fingerprint { size: Size, modified: FileTime, head: List<u8>, tail: List<u8> }

// Fails with `changed` if the file shrinks meanwhile.
pub fn of(file: io.File) -> Fingerprint {
  stat = file.stat()
  count = min(stat.size, edge_bytes)
  Fingerprint {
    size: stat.size,
    modified: stat.modified,
    head: file.read_exact(0, count) else fail file.error(:changed),
    tail: file.read_exact(stat.size - count, count) else fail file.error(:changed),
  }
}

// Returns whether the file still begins and ends as it did, apart from what has been appended.
pub fn Fingerprint.holds(self, file: io.File) -> Bool {
  file.read_exact(0, @head.size) == @head
    and file.read_exact(@size - @tail.size, @tail.size) == @tail
}
