// Draws a country and its layout as SVG.

import labelplacer { Label, Layout, Point }
import markup
import ./made_up { Country }

pub fn svg(country: Country, layout: Layout) -> Html {
  unnamed = Set.of(layout.left_off)
  var symbols = List<Html>()
  for index, feature in country.features {
    match feature.shape {
      :river(river) => symbols.push("""
        <path d="{path_data(river.course)}" fill="none" stroke="#7ab3dd" stroke-width="{2 * river.half_width}"/>
        """)
      :town(town) => {
        color = if unnamed.has(index) { "#ccc4b4" } else { "#a8402e" }
        symbols.push("""
          <circle cx="{town.center.x}" cy="{town.center.y}" r="{town.radius}" fill="{color}"/>
          """)
      }
    }
  }

  names = layout.labels.map(label => lettering(country, label))
  """
    <svg xmlns="http://www.w3.org/2000/svg" viewBox="0 0 {country.width} {country.height}" font-family="monospace">
    <rect width="100%" height="100%" fill="#faf6ec"/>
    {symbols}
    {names}
    </svg>
    """
}

// `textLength` holds the name to the width that was reserved for it, whatever the viewer's font is.
fn lettering(country: Country, label: Label) -> Html {
  feature = country.features[label.feature]
  name = country.names[label.feature]
  if label.position.spine is some(spine) {
    return """
      <path id="spine{label.feature}" d="{path_data(spine)}" fill="none"/>
      <text font-size="{feature.height}" font-style="italic" fill="#26669b" dominant-baseline="central">
      <textPath href="#spine{label.feature}" textLength="{feature.width}">{name}</textPath>
      </text>
      """
  }

  box = label.position.boxes[0]
  baseline = box.top + feature.height * 4 / 5
  """
    <text x="{box.left}" y="{baseline}" font-size="{feature.height}" textLength="{feature.width}">{name}</text>
    """
}

fn path_data(points: [Point]) -> Text { "M" + points.map(point => "{point.x},{point.y}").join(" ") }
