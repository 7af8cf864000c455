import ./helpers { line }
import ./plan { Setting }

fn sample_page() -> Text {
  plan = Plan {
    stencils: [Outline.of([line(1, 0, 5, 2)])],
    settings: [
      Setting { stencil: 0, pose: Pose {} },
      none,
      Setting { stencil: 0, pose: Pose { turns: 1 } },
      Setting { stencil: 0, pose: Pose { turns: 3, is_flipped: true } },
    ],
  }

  page(Wall { side: 4, columns: 2, rows: 2 }, plan, 100).text()
}

test "a stencil is drawn clipped, at its true size" {
  text = sample_page()
  expect text.contains("<h2>Stencil 1: paint 3 tiles, 2 face up and 1 face down</h2>")
  expect text.contains(`<svg width="124mm" height="124mm" viewBox="-12 -12 124 124">`)
  expect text.contains(`<path id="s1" d="M25.00 0.00L100.00 37.50"/>`)
}

test "the wall's picture lays each stencil as planned" {
  text = sample_page()
  expect text.count("<use ") == 3
  expect text.contains("<use href='#s1' transform='matrix(1 0 0 1 0 0)'/>")
  expect text.contains("<use href='#s1' transform='matrix(0 1 -1 0 100 100)'/>")
  expect text.contains("<use href='#s1' transform='matrix(0 1 1 0 100 100)'/>")
  expect text.contains("<text x='100' y='100' dx='0.2em' dy='1em'>1f&lt;</text>")
}
