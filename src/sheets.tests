import ./helpers { line }
import ./job { job_on }
import ./kinds { Placing }
import ./layered { LayeredPlan }
import ./plan { Plan }
import ./wall { Wall }

fn sample_page() -> Text {
  plan = Plan {
    stencils: [Outline.of([line(1, 0, 5, 2)])],
    settings: [
      Setting { stencil: 0, pose: Pose {} },
      none,
      Setting { stencil: 0, pose: Pose { turns: 1 } },
      Setting { stencil: 0, pose: Pose { turns: 3, is_flipped: true } },
    ],
  }

  page(job_on(Wall { side: 4, columns: 2, rows: 2 }, :flat(plan)), 100).text()
}

test "a stencil is drawn clipped, at its true size" {
  text = sample_page()
  expect text.contains("<h2>Stencil 1: paint 3 tiles, 2 face up and 1 face down</h2>")
  expect text.contains(`<svg width="124mm" height="124mm" viewBox="-12 -12 124 124">`)
  expect text.contains(`<path id="s1" d="M25.00 0.00L100.00 37.50"/>`)
}

test "the wall's picture lays each stencil as planned" {
  text = sample_page()
  expect text.count("<use ") == 3
  expect text.contains("<use href='#s1' transform='matrix(1 0 0 1 0 0)'/>")
  expect text.contains("<use href='#s1' transform='matrix(0 1 -1 0 100 100)'/>")
  expect text.contains("<use href='#s1' transform='matrix(0 1 1 0 100 100)'/>")
  expect text.contains("<text x='100' y='100' dx='0.2em' dy='1em'>1f&lt;</text>")
}

test "a page is sheets just if it's whole and unchanged through its first heading's line" {
  page = sample_page().into_bytes()
  heading_end = (page.find_bytes("</h1>\n") else panic("no heading")) + "</h1>\n".size
  for at in 0..page.size {
    var changed = copy page
    changed[at] ^= 1
    expect is_sheets(changed) == (at >= heading_end)
    expect is_sheets(page[..at]) == (at >= heading_end)
  }
}

fn layered_sample() -> Text {
  plan = LayeredPlan {
    stencils: [Outline.of([line(1, 0, 5, 2)]), Outline.of([line(0, 1, 2, 1)])],
    kinds: [
      [
        Setting { stencil: 0, pose: Pose {} },
        Setting { stencil: 1, pose: Pose { turns: 1, is_flipped: true } },
      ],
    ],
    placings: [Placing { kind: 0, turns: 0 }, none, Placing { kind: 0, turns: 1 }],
  }

  page(job_on(Wall { side: 4, columns: 3, rows: 1 }, :layered(plan, [])), 100).text()
}

test "a layered wall's picture turns all of a kind's stencils together" {
  text = layered_sample()
  expect text.contains("""
    <use href='#s1' transform='matrix(0 1 -1 0 300 0)'/>
    <use href='#s2' transform='matrix(1 0 0 -1 200 100)'/>
    """)
  expect text.contains("<text x='200' y='0' dx='0.2em' dy='1em'>A&gt;</text>")
}

test "each kind's line has a picture of its tile, before the stencils" {
  (front, some(stencils)) = layered_sample().cut_text("<section>") else panic("no stencils")
  (_, some(kind)) = front.cut_text(`<p class="kind">`) else panic("no kinds")
  expect kind.contains("""
    <use href='#s1' transform='matrix(1 0 0 1 0 0)'/>
    <use href='#s2' transform='matrix(0 -1 -1 0 100 100)'/>
    """)
  expect kind.ends_with("</svg> Kind A: paint 2 tiles through 1^ + 2f&gt;</p>\n")
  expect stencils.contains("<h2>Stencil 2: lay 2 times, 0 face up and 2 face down</h2>")
}
