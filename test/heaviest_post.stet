// Puts all of heaviest.stet's old signs at one position, which makes their problems slow to
// describe.
import ./heaviest

fn main() { heaviest.run_every_check(posts: 1) }
