import ./rules/verdicts { Mark }

pub view Legend(children: view()) {
  <ul class="legend" aria-label="Legend">children()</ul>
}

// `mark` is the name of a Mark or a Cover, or another that style.css has colors for.
pub view Swatch(mark: Str, children: view()) {
  <li><span class="swatch mark-{mark}"></span>children()</li>
}

pub view MarkLegend() {
  <Legend>
    for mark in Mark.all { <Swatch mark={mark.name}>{mark.label}</Swatch> }
    <Swatch mark="down">"Monitor down"</Swatch>
    <Swatch mark="recorded">"Recorded, up to the line"</Swatch>
  </Legend>
}
