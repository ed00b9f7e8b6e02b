// How the terminal's bytes are read as keys. A terminal sends Alt as an Esc just before the key.
import screen_io { ScreenIo }
import extra/term_ui as ui

// Without `uses_alt`, Alt-F would close a form and then press f on the page behind it.
pub const options = ui.Options { uses_alt: true, uses_mouse: false }

// term_ui takes the first of two Escs for a key of its own, unless the second begins a key such as
// an arrow. This rewrites each run of them so that it's read as one key with Alt.
pub fn join_escapes(input: [u8]) -> List<u8> {
  var joined = List<u8>(), at = 0
  while at < input.size {
    end = input.skip(at, "\x1b")
    if end - at < 2 {
      joined.push(input[at])
      at += 1
      continue
    }

    joined.extend(match input.get(end) {
      none => "\x1b[27;3u"  // Alt-Esc
      some('[' | 'O') => "\x1b\x1b"
      else => "\x1b"
    })

    at = end
  }

  joined
}

// Wraps the terminal's provider, so that Alt-Esc doesn't close a form.
pub data AltEscape {}

pub AltEscape is ScreenIo {
  forward size, palette, is_full_screen, hold, release, draw, write, wait_for_resize, suspend

  fn read(self, max_bytes: Size) -> ScreenIo.read {
    answer = ScreenIo.read(max_bytes)
    if answer is :bytes(input) { :bytes(join_escapes(input)) } else { answer }
  }
}
