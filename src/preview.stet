// Draws the swatches as an SVG picture: a key, the colors under each condition before and after the
// replacements, and each unresolved pair under the condition that defeats it.
import markup
import unicode
import ./color { Rgb }
import ./design { Design }
import ./labels
import ./plan { Plan }
import ./vision { Condition }

// An earlier preview is known by how it starts and by its second line, which all previews share.
const blank = Sheet {}.svg()
pub const opening = blank.cut(' ').0 + " "
pub const title_line = blank.lines()[1]

const margin = 24
const swatch_width = 64
const swatch_height = 30
const row_height = 34

// The viewer chooses the font, so this is a generous guess.
const letter_width = 8

// What has been drawn so far, how far right it reaches, and where the next row goes.
type Sheet { shapes: Html = "", width: Int = 0, y: Int = 0 }

// A swatch with a label shows its color's number in the key.
data Swatch { color: Rgb, label: Int? = none }

pub fn draw(design: Design, plan: Plan) -> Text {
  needed = labels.of_roles(design.roles, plan.unresolved)
  proposed = List.filled_by(design.roles.size, i => Swatch {
    color: plan.colors[i],
    label: needed[i].map(_ => i + 1),
  })

  var sheet = Sheet {}
  sheet.heading("Colors, as designed and as proposed")
  for i, role in design.roles {
    var caption = "{i + 1}. {role.name}: {role.color}"
    if role.locked { caption += ", locked" }
    if plan.replacements[i] is some(replacement) {
      caption += " becomes {replacement.name}, {plan.colors[i]}"
    }

    if needed[i] is some(label) { caption += ". Needs a pattern or a label{label.reason}" }
    sheet.row([Swatch { color: role.color }, proposed[i]], caption)
  }

  sheet.grid("As designed", design, design.roles.map(role => Swatch { color: role.color }))
  sheet.grid("As proposed", design, proposed)
  if not plan.unresolved.is_empty() {
    sheet.heading("Unresolved, at a threshold of {design.threshold}")
  }

  for listed in plan.unresolved {
    (first, second) = (listed.pair.first, listed.pair.second)
    condition = design.conditions[listed.closest.condition]
    var caption =
      "{design.name_of(listed.pair)}: {listed.closest.distance} apart under {condition.name}"
    if listed.is_worse() { caption += ". It was {listed.as_designed} as designed" }
    if design.essential.has(listed.pair) { caption += ". Essential" }
    sheet.row([proposed[first].under(condition), proposed[second].under(condition)], caption)
  }

  sheet.svg()
}

fn Swatch.under(self, condition: Condition) -> Swatch {
  Swatch { ..self, color: condition.simulate(@color) }
}

// The swatches of a row touch, since that's how a map shows them.
fn Sheet.grid(edit self, title: Str, design: Design, swatches: [Swatch]) {
  @heading(title)
  for i in 0..swatches.size { @number(i + 1, center_of_column(i), @y + 10) }
  @y += 18
  for condition in design.conditions {
    @row(swatches.map(swatch => swatch.under(condition)), condition.name)
  }
}

fn center_of_column(column: Size) -> Int { margin + column * swatch_width + swatch_width / 2 }

fn Sheet.heading(edit self, title: Str) {
  @y += 48
  @shapes.add("<text x='{margin}' y='{@y - 14}' font-size='16' font-weight='bold'>{title}</text>")
  @width = max(@width, margin + title.size * (letter_width + 2))
}

fn Sheet.row(edit self, swatches: [Swatch], caption: Str) {
  for column, swatch in swatches {
    x = margin + column * swatch_width
    Rgb { red, green, blue } = swatch.color
    @shapes.add(
      "<rect x='{x}' y='{@y}' width='{swatch_width}' height='{swatch_height}' fill='rgb({red},{green},{blue})'/>"
    )
    label = swatch.label else continue
    center = center_of_column(column)
    @shapes.add(
      "<rect x='{center - 16}' y='{@y + 6}' width='32' height='18' rx='9' fill='white' stroke='black'/>"
    )
    @number(label, center, @y + 19)
  }

  // The outline shows where a white swatch ends.
  width = swatches.size * swatch_width
  @shapes.add(
    "<rect x='{margin}' y='{@y}' width='{width}' height='{swatch_height}' fill='none' stroke='silver'/>"
  )
  left = margin + width + 12
  @shapes.add("<text x='{left}' y='{@y + 20}'>{caption}</text>")
  @width = max(@width, left + unicode.display_width(caption) * letter_width)
  @y += row_height
}

fn Sheet.number(edit self, number: Int, x: Int, y: Int) {
  @shapes.add("<text x='{x}' y='{y}' font-size='12' text-anchor='middle'>{number}</text>")
}

// The first word and the second line mustn't change, or earlier previews would be refused.
fn Sheet.svg(self) -> Text {
  (width, height) = (@width + margin, @y + margin)
  picture: Html = """
    <svg xmlns='http://www.w3.org/2000/svg' width='{width}' height='{height}' viewBox='0 0 {width} {height}' font-family='sans-serif' font-size='14'>
    <title>Exhibit colors</title>
    <rect width='{width}' height='{height}' fill='white'/>
    {@shapes}
    </svg>

    """

  picture.xml()
}
