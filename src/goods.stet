// What the market sells: eight colors and a few shapes.

// `next` is the color that a stall gives for "the next color". The five bright ones make a wheel.
pub table Color | hex: Str  | next: Color {
  brown         | "#6b3a1f" | :red
  red           | "#c4283a" | :orange
  orange        | "#e57a24" | :yellow
  yellow        | "#f2c23e" | :green
  green         | "#2f8a57" | :blue
  blue          | "#3a9fc4" | :red
  black         | "#221a1c" | :white
  white         | "#fbf3df" | :black
}

// The color of a bean that hasn't been traded.
pub const cacao: Color = :brown

// The point of a shape that goes on the spot where it's laid.
pub type Anchor = middle | foot

// `aspect` is the length over the width, and `fill` is how much of that box the shape covers.
pub table Shape | anchor: Anchor | aspect: F64 | fill: F64 {
  disc          | :middle        | 1.0         | 0.785
  egg           | :middle        | 1.4         | 0.785
  ring          | :middle        | 1.0         | 0.503
  square        | :middle        | 1.0         | 1.0
  diamond       | :middle        | 1.0         | 0.5
  triangle      | :foot          | 0.866       | 0.5
  feather       | :foot          | 3.2         | 0.707
  leaf          | :foot          | 2.4         | 0.667
  stick         | :foot          | 8.0         | 1.0
}

pub fn Shape.is_boxy(self) -> Bool { self is :square | :stick }

pub fn Shape.plural(self) -> Text {
  if self is :leaf { "leaves" } else { "{@name}s" }
}

// Returns the word for this many of the shape.
pub fn Shape.noun(self, count: Int) -> Text {
  if count == 1 { @name } else { @plural() }
}

// A thin or wide shape has the same number of beans as a plain one, in other proportions.
pub table Build | stretch: F64 {
  plain         | 1.0
  thin          | 3.0
  wide          | 0.5
}

pub data Look { color: Color, shape: Shape, build: Build = :plain }

// Returns words such as "thin red feather", or "thin red feathers" for several.
pub fn Look.words(self, count: Int = 1) -> Text {
  noun = @shape.noun(count)
  if @build is :plain { "{@color.name} {noun}" } else { "{@build.name} {@color.name} {noun}" }
}
