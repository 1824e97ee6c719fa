// What the market sells: eight colors and a few shapes.

// Whatever shows the market or its prices says this.
pub const disclaimer =
  "The prices are invented. They are not those of the real market of Tlatelolco."

// `next` is the color that a stall gives for "the next color". The five bright ones make a wheel.
pub table Color | hex: Str  | next: Color {
  brown         | "#6b3a1f" | :red
  red           | "#c4283a" | :orange
  orange        | "#e57a24" | :yellow
  yellow        | "#f2c23e" | :green
  green         | "#2f8a57" | :blue
  blue          | "#3a9fc4" | :red
  black         | "#221a1c" | :white
  white         | "#fbf3df" | :black
}

// The color of a bean that hasn't been traded.
pub const cacao: Color = :brown

// The point of a shape that goes on the spot where it's laid.
pub type Anchor = middle | foot

// `aspect` is the length over the width, and `fill` is how much of that box the shape covers.
pub table Shape | plural: Str | anchor: Anchor | aspect: F64 | fill: F64 {
  disc          | "discs"     | :middle        | 1.0         | 0.785
  egg           | "eggs"      | :middle        | 1.4         | 0.785
  ring          | "rings"     | :middle        | 1.0         | 0.503
  square        | "squares"   | :middle        | 1.0         | 1.0
  diamond       | "diamonds"  | :middle        | 1.0         | 0.5
  triangle      | "triangles" | :foot          | 0.866       | 0.5
  feather       | "feathers"  | :foot          | 3.2         | 0.707
  leaf          | "leaves"    | :foot          | 2.4         | 0.667
  stick         | "sticks"    | :foot          | 8.0         | 1.0
}

pub fn Shape.is_boxy(self) -> Bool { self is :square | :stick }

// Returns the word for this many of the shape.
pub fn Shape.noun(self, count: Int) -> Text {
  if count == 1 { @name } else { @plural }
}

// Returns the shape that a word names, one or several. Any name can take an s, so "leafs" will do.
pub fn Shape.from_noun(word: Str) -> Shape? {
  Shape.from_name(word.trim_suffix("s")) else Shape.all.first_where(shape => shape.plural == word)
}

// A thin or wide shape has the same number of beans as a plain one, in other proportions.
pub table Build | stretch: F64 {
  plain         | 1.0
  thin          | 3.0
  wide          | 0.5
}

pub data Look { color: Color, shape: Shape, build: Build = :plain }

// Returns words such as "thin red feather", or "thin red feathers" for several.
pub fn Look.words(self, count: Int = 1) -> Text {
  noun = @shape.noun(count)
  if @build is :plain { "{@color.name} {noun}" } else { "{@build.name} {@color.name} {noun}" }
}
