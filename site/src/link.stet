// A shove always ends alike, so its three numbers in the address are enough to share a whole
// history.
import browser
import router
import widgets/toasts
import ./rules/shove { Heading, Shove, Speed, Spin }

// It's none unless the address has all three numbers, each within its range.
pub fn shove_in_address() -> Shove? {
  Shove {
    heading: try Heading.of(try number("heading")),
    speed: try Speed.of(try number("speed")),
    spin: try Spin.of(try number("spin")),
  }
}

fn number(name: Str) -> Int? { (try router.query(name)).to_int() }

pub fn put_in_address(shove: Shove) {
  router.replace("?heading={shove.heading}&speed={shove.speed}&spin={shove.spin}")
}

pub action copy_address() {
  skip if running

  if await Clipboard.write(window.location.href) {
    toasts.show("Link copied. It gives anyone these same islands and finches.")
  } else {
    toasts.show("This browser wouldn't copy it. The link is in the address bar.", kind: :warning)
  }
}
