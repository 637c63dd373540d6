// The proofs assume that a file stays as it is. These are the cases in which it doesn't.
import system { FakeDisk }

with Fs, Disk, FileInfo, FileControl = FakeDisk.new()

// Reads the text whole, as a file whose size was `size` when it was opened.
fn read_as(text: Str, size: Size) -> List<Timing> {
  io.save("run", text, durable: false)
  read_timings(io.open("run"), size)
}

test "a file that shrinks is refused, and one that grows ends where it did" {
  count = each(1, piece_size / 4 - 1, piece_size / 4, piece_size / 2 + 1)
  text = "123\n".repeat(count)
  expect read_as(text, text.size + 1) fails io.Error { reason: :busy, .. }
  expect read_as(text + "5\n", text.size) == List.filled(count, 123)
}
