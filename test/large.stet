// Builds and renders a large file of each shape in shapes.stet, and checks what it costs.

import tasks
import ./shapes { Shape }

const count = 100_000

// These are several times what a file needs, and far too little for quadratic work.
const limits = tasks.Limits { cpu: :total(30s), memory: 2 << 30 }

data WrongText { shape: Shape }
data TooCostly { shape: Shape }

fn main() {
  for shape in Shape.all {
    start = Clock.monotonic()

    // Each file is made in a task, as a server would make it, since some values cost more to edit
    // there.
    is_right = tasks.isolated(
      limits,
      () => shape.sample(count).renders_rightly(),
    ) catch tasks.StopReport(_) {
      fail TooCostly { shape }
    }

    Console.print("{shape}: {Clock.monotonic() - start}")
    if not is_right { fail WrongText { shape } }
  }
}
