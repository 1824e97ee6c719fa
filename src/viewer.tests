// Plays an SVG as a browser would, knowing nothing of the program but its output. It finds the
// pouch, the booths and the mat where they're drawn, and expects that no bean jumps.
import ./ledger { Cell }

data Tag { name: Text, attributes: Map<Text, Text>, text: Text, parent: Size? }

fn Tag.has(self, attribute: Str, value: Str) -> Bool { @attributes.get(attribute) == value }

fn Tag.shows(self) -> Bool { @has("attributeName", "display") and @has("to", "inline") }

const separators = ascii_set_where(c => c is not '0'..='9' | '.' | '-')

fn Tag.numbers(self, attribute: Str) -> List<F64> {
  @attributes[attribute].split_in(separators).filter_map(word => word.to_float())
}

fn Tag.number(self, attribute: Str) -> F64 { @numbers(attribute)[0] }

fn whole(x: F64) -> Int { x.floor().to_int() else panic("it's on the stage") }

// The tags are in the order that they open.
pub type Svg { tags: List<Tag> }

pub fn Svg.new(source: Str) -> Svg {
  var tags = List<Tag>(), open = List<Size>()
  for piece in source.split('<') {
    (inside, some(text)) = piece.cut('>') else continue
    if inside.strip_prefix("/") is some(name) {
      expect open.pop().map(at => tags[at].name) == name
      continue
    }

    (name, rest) = inside.cut(' ')
    parts = (rest else "").split('"').list()
    var attributes = Map<Text, Text>()
    for at in 1..parts.size by 2 {
      attributes[parts[at - 1].trim().trim_suffix("=")] = parts[at]
    }

    tags.push(Tag { name, attributes, text, parent: open.last() })
    if not inside.ends_with("/") { open.push(tags.size - 1) }
  }

  expect open.is_empty()
  Svg { tags }
}

fn Svg.find(self, id: Str) -> Size {
  @tags.find_where(tag => tag.has("id", id)) else panic("there's no #{id}")
}

// Returns the positions of the tags that are directly in one and have this name.
fn Svg.inside(self, parent: Size, name: Str) -> List<Size> {
  var found = List<Size>()
  for at in parent + 1..@tags.size {
    if (@tags[at].parent else 0) < parent { break }
    if @tags[at].parent == parent and @tags[at].name == name { found.push(at) }
  }

  found
}

fn Svg.texts(self, parent: Size) -> List<Text> { @inside(parent, "text").map(at => @tags[at].text) }

// Returns the words beside and below the finished picture.
pub fn Svg.last_words(self) -> List<Text> { @texts(0) }

pub fn Svg.unspent(self) -> Int { @inside(@find("unspent"), "circle").size }

pub fn Svg.paints(self) -> Set<Text> {
  var paints = Set<Text>()
  for tag in @tags {
    for name, value in tag.attributes {
      is_paint = name is "fill" | "stroke" | "to" and value is not "none" | "freeze" | "inline"
      if is_paint { _ = paints.add(value) }
    }
  }

  paints
}

// Returns each pixel's color, and what's shown when it's pointed at.
pub fn Svg.pixels(self) -> Map<Cell, (Text, Text)> {
  var pixels = Map<Cell, (Text, Text)>()
  for at in @inside(@find("pixels"), "path") {
    (path, title) = (@tags[at], @tags[@inside(at, "title")[0]])
    for strip in path.numbers("d").map(whole).chunks(5) {
      (left, top, width) = (strip[0], strip[1], strip[2])
      expect strip[3..] == [1, -width]
      for column in left + 1..=left + width {
        cell = Cell { column, row: top + 1 }
        expect not pixels.has(cell)
        pixels[cell] = (path.attributes["fill"], title.text)
      }
    }
  }

  pixels
}

pub type Stop = pouch | booth(sign: Text) | mat(Cell)

fn Svg.stop_finder(self) -> StopFinder {
  var finder = StopFinder {}
  for at in @inside(@find("scenery"), "g") {
    frame = @tags[at].numbers("transform")
    if @inside(at, "ellipse").first() is some(mouth) {
      (across, down) = (@tags[mouth].number("rx"), @tags[mouth].number("ry"))
      finder.pouch = Area {
        left: frame[0] - across,
        top: frame[1] - down,
        wide: 2.0 * across,
        tall: 2.0 * down,
      }

      continue
    }

    rect = @tags[@inside(at, "rect")[0]]
    (scale, wide) = (frame[2], frame[2] * rect.number("width"))
    if @texts(at).first() is some(sign) {
      // A booth's rectangle is its counter, and it reaches up from there.
      (left, tall) = (frame[0] + scale * rect.number("x"), scale * rect.number("y"))
      finder.booths.push((sign, Area { left, top: frame[1], wide, tall }))
    } else {
      expect @tags[@tags[@find("pixels")].parent else 0].numbers("transform") == frame
      finder.mat = Area { left: frame[0], top: frame[1], wide, tall: scale * rect.number("height") }
      finder.cell_side = scale
    }
  }

  finder
}

data Area { left: F64 = 0.0, top: F64 = 0.0, wide: F64 = 0.0, tall: F64 = 0.0 }

fn Area.has(self, x: F64, y: F64) -> Bool {
  @left <= x < @left + @wide and @top <= y < @top + @tall
}

data StopFinder {
  pouch: Area = Area {},
  booths: List<(Text, Area)> = [],
  mat: Area = Area {},
  cell_side: F64 = 1.0,
}

fn StopFinder.at(self, x: F64, y: F64) -> Stop {
  var stops = @booths.filter(booth => booth.1.has(x, y)).map(booth => Stop.booth(booth.0))
  if @pouch.has(x, y) { stops.push(:pouch) }
  if @mat.has(x, y) {
    (right, down) = ((x - @mat.left) / @cell_side, (y - @mat.top) / @cell_side)
    stops.push(:mat(Cell { column: whole(right) + 1, row: whole(down) + 1 }))
  }

  expect stops.size == 1
  stops[0]
}

// Times are in milliseconds. `color` is the bean's as it flies.
pub data Hop { from: Stop, to: Stop, begins: Int, ends: Int, color: Text }

// `color` is the one that it's left with.
pub data Journey { hops: List<Hop>, color: Text }

// Returns what each bean does.
pub fn Svg.journeys(self) -> List<Journey> {
  var animations = Map<Text, List<Size>>()
  for at, tag in @tags {
    if tag.attributes.has("begin") and tag.attributes.get("href") is some(bean) {
      animations.get_or_insert(bean, []).push(at)
    }
  }

  (beans, finder) = (@find("beans"), @stop_finder())
  journeys = @inside(beans, "circle").map(at => {
    circle = @tags[at]
    its_own = animations.swap_remove("#{circle.attributes["id"]}") else []
    follow(circle, @tags[beans].attributes["fill"], its_own.map(index => @tags[index]), finder)
  })

  expect animations.is_empty()
  journeys
}

fn follow(
  circle: Tag,
  first_color: Str,
  take animations: List<Tag>,
  finder: StopFinder,
) -> Journey {
  (home_x, home_y) = (circle.number("cx"), circle.number("cy"))
  expect finder.at(home_x, home_y) == :pouch
  animations.sort_by(tag => (tag.number("begin"), tag.name != "set"))

  var journey = Journey { hops: [], color: first_color }, offset = (0.0, 0.0), free_at = 0
  for tag in animations {
    begins = whole(tag.number("begin"))
    expect begins >= free_at  // It neither hops nor changes color in the middle of a hop.
    if tag.name == "set" {
      if tag.has("attributeName", "fill") { journey.color = tag.attributes["to"] }
      continue
    }

    [x, y, _, _, right, down] = tag.numbers("path") else panic("a hop is one curve")
    expect tag.name == "animateMotion" and tag.has("fill", "freeze") and (x, y) == offset
    (offset, free_at) = ((x + right, y + down), begins + whole(tag.number("dur")))
    (from, to) =
      (finder.at(home_x + x, home_y + y), finder.at(home_x + offset.0, home_y + offset.1))
    journey.hops.push(Hop { from, to, begins, ends: free_at, color: journey.color })
  }

  journey
}

// The caption and the count, for as long as they're shown.
pub data Subtitle { words: List<Text>, begins: Int, ends: Int }

// Each follows the last with no gap, and the replay is over when they are.
pub fn Svg.subtitles(self) -> List<Subtitle> {
  replay = @find("replay")
  var subtitles = List<Subtitle>(), now = 0
  for at in @inside(replay, "g").filter(at => @tags[at].has("display", "none")) {
    shown = @tags[@inside(at, "set")[0]]
    expect shown.shows() and whole(shown.number("begin")) == now
    ends = now + whole(shown.number("dur"))
    subtitles.push(Subtitle { words: @texts(at), begins: now, ends })
    now = ends
  }

  showings = @inside(replay, "set").filter(at => @tags[at].shows())
  expect showings.map(at => whole(@tags[at].number("dur"))) == [now]
  subtitles
}

// Whether the pixels are drawn with hard edges, and not blended with what's around them.
pub fn Svg.is_sharp(self) -> Bool { @tags[@find("pixels")].has("shape-rendering", "crispEdges") }

// Returns how many of the screen's dots a cell of a replay is across, on a page of this size.
pub fn Svg.cell_dots(self, wide: F64, tall: F64) -> F64 {
  view = @tags[0].numbers("viewBox")
  @stop_finder().cell_side * min(wide / view[2], tall / view[3])
}

// With hard edges, a dot takes the color that's at its very middle. So a cell that's narrower than
// a dot can fall between two middles, and not be drawn.
pub fn Svg.shows_every_cell(self, wide: F64, tall: F64) -> Bool {
  not @is_sharp() or @cell_dots(wide, tall) >= 1.0
}
