import ./rules/verdicts { Shade }

pub view Legend(children: view()) {
  <ul class="legend" aria-label="Legend">children()</ul>
}

// `shade` is the name of a Shade or a Cover, or another that style.css has colors for.
pub view Swatch(shade: Str, children: view()) {
  <li><span class="swatch shade-{shade}"></span>children()</li>
}

pub view BoardLegend() {
  <Legend>
    for shade in Shade.all { <Swatch shade={shade.name}>{shade.label}</Swatch> }
    <Swatch shade="down">"Monitor down"</Swatch>
    <Swatch shade="recorded">"Recorded, up to the line"</Swatch>
  </Legend>
}
