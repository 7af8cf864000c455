// Designs and sheets that several files of tests use.

pub const roof = "tile 4\nwall 3 by 1\nline 1,3 4,1 7,3\n"

pub const delft: Str = embed "../../examples/delft.wall"

pub const hall: Str = embed "../../examples/hall.wall"

// Sheets that the first version of the program saved, for another wall.
pub const earlier_sheets = """
  <!DOCTYPE html>
  <html lang="en"><head><meta charset="utf-8"/><title>Stencils</title><style>
    body \{ font-family: sans-serif; \}
    section \{ break-before: page; break-inside: avoid; \}
    .wall \{ width: 100%; max-height: 80vh; \}
  </style></head><body>
  <h1>Setting plan</h1>
  <p>Wall of 1 by 1: 1 stencil, 1 tile to paint, 0 left blank.</p>
  <svg class="wall" viewBox="0 0 130 130">
  <g fill="#fbfaf4" stroke="#bbb" stroke-width="1.3"><rect x='0' y='0' width='130' height='130'/>
  </g>
  <g stroke="#1d3f8f" stroke-width="2.6" stroke-linecap="round"><use href='#s1' transform='matrix(1 0 0 1 0 0)'/>
  </g>
  <g fill="#b3401e" stroke="#fbfaf4" stroke-width="5.2" paint-order="stroke" font-size="26"><text x='0' y='0' dx='0.2em' dy='1em'>1^</text>
  </g>
  </svg>
  <p>Each tile shows its stencil&#39;s number, then f if it&#39;s painted with the stencil face down
  (turned over from left to right), then where the edge that was on top points: ^ &gt; v or &lt;.
  A dot is a blank tile.</p>
  <section><h2>Stencil 1: paint 1 tile</h2>
  <p>Print at 100%, so that the square is 130 mm wide. Prick the blue lines.</p>
  <svg width="154mm" height="154mm" viewBox="-12 -12 154 154">
  <text x="65" y="-4" font-size="5" text-anchor="middle">top of 1</text>
  <rect width="130" height="130" fill="none" stroke="#bbb" stroke-width="0.2"/>
  <g stroke="#1d3f8f" stroke-width="0.4" stroke-linecap="round"><path id="s1" d="M32.50 32.50L97.50 65.00"/></g>
  </svg></section>
  </body></html>

  """
