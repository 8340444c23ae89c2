// Mends arrow keys that a slow link has split. An arrow is Esc, then [ or O, then A, B, C or D.
// term_ui waits only 50 ms for the rest of one, and would then read its last byte as a capital.
//
// This works on the bytes, since a view isn't told of every key that may come between them.
import screen_io { ScreenIo }

const escape: u8 = 0x1b
const arrow_start = "\x1b["

// `recent` is the last two bytes that were read.
pub data Mender { recent: (u8, u8) = (0, 0) }

// Nothing is held back, so Esc by itself isn't delayed. Instead, an arrow that began in an earlier
// read is started again before its last byte. No screen has a use for its stray [ or O.
fn Mender.mend(edit self, bytes: [u8]) -> List<u8> {
  var mended = List<u8>()
  for at, byte in bytes {
    ends_arrow = @recent.0 == escape and @recent.1 is '[' | 'O' and byte is 'A'..='D'
    if ends_arrow and at < arrow_start.size { mended.extend(arrow_start) }
    mended.push(byte)
    @recent = (@recent.1, byte)
  }

  mended
}

// A provider that waits can't keep state for tasks to share, so that has its own port.
pub shared port Arrows = Mender { mend }

pub data MendedScreen {}

pub MendedScreen is ScreenIo {
  fn read(self, max_bytes: Size) -> ScreenIo.read {
    // This leaves room for what `mend` may add.
    room = Size.of(max_bytes - arrow_start.size) else panic("term_ui asks for many bytes at once")
    answer = ScreenIo.read(room)
    if answer is :bytes(bytes) { :bytes(Arrows.mend(bytes)) } else { answer }
  }

  forward size, palette, is_full_screen, hold, release, draw, write, wait_for_resize, suspend
}
