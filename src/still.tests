import ./helpers { run_small }

test "each pixel is drawn under the line that placed it" {
  svg = picture(run_small("""
    Keep 1 bean back for the <eye> & lash.
    Trade 3 beans for a red stick.
    Lay it at 1, 2, turned 90 right.
    Lay the <eye> & lash at 3, 2.  # Not shown
    """))
  expect svg.lines()[2..6] == [
    `<rect width="7" height="5" fill="#fbf3df"/>`,
    `<g id="pixels" shape-rendering="crispEdges">`,
    `<path fill="#c4283a" d="M0 1h2v1h-2z"><title>Line 5: Lay it at 1, 2, turned 90 right.</title></path>`,
    `<path fill="#6b3a1f" d="M2 1h1v1h-1z"><title>Line 6: Lay the &lt;eye&gt; &amp; lash at 3, 2.</title></path>`,
  ]
}
