import server/scenarios
import ./helpers { run_sentences }
import ./main { check_answer }

test "each pixel is drawn under the line that placed it" {
  svg = picture(run_sentences("""
    Keep 1 bean back for the <eye> & lash.
    Trade 3 beans for a red stick.
    Lay it at 1, 2, turned 90 right.
    Lay the <eye> & lash at 3, 2.  # Not shown
    """))
  expect svg.lines()[2..6] == [
    `<rect width="7" height="5" fill="#fbf3df"/>`,
    `<g id="pixels" shape-rendering="crispEdges">`,
    `<path fill="#c4283a" d="M0 1h2v1h-2z"><title>Line 5: Lay it at 1, 2, turned 90 right.</title></path>`,
    `<path fill="#6b3a1f" d="M2 1h1v1h-1z"><title>Line 6: Lay the &lt;eye&gt; &amp; lash at 3, 2.</title></path>`,
  ]
}

test "a still picture has the mat and its beans, and the rest is bare" with scenarios {
  errand = """
    Bring 7 beans.
    Unroll a blue mat 5 wide and 4 tall.
    Trade 4 beans for a red square.
    Lay it at 2, 2.
    Trade the rest for a green stick.
    Lay it at 5, 4.
    """
  check_answer("draw - --still", errand, """
    <svg xmlns="http://www.w3.org/2000/svg" viewBox="0 0 5 4" width="800" height="640">
    <desc>The prices are invented. They are not those of the real market of Tlatelolco.</desc>
    <rect width="5" height="4" fill="#3a9fc4"/>
    <g id="pixels" shape-rendering="crispEdges">
    <path fill="#c4283a" d="M1 1h2v1h-2zM1 2h2v1h-2z"><title>Line 4: Lay it at 2, 2.</title></path>
    <path fill="#2f8a57" d="M4 1h1v1h-1zM4 2h1v1h-1zM4 3h1v1h-1z"><title>Line 6: Lay it at 5, 4.</title></path>
    </g>
    </svg>

    """)
  check_answer(
    "why - 4 2",
    errand,
    "No bean lies at 4, 2. That's the bare mat, which line 2 unrolled.\n",
  )
}
