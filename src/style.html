<style>
  @page { margin: 9mm }
  body { margin: 0 }
  svg { display: block; margin: 0 auto }
  svg + svg { break-before: page }
  @media screen { svg { margin: 10mm auto } }

  /* The layout counts characters, so every font here has to be a typewriter font. */
  text { font: 3px "DejaVu Sans Mono", Menlo, Consolas, monospace; white-space: pre }
  .right { text-anchor: end }
  .middle { text-anchor: middle }
  .title, .alert, .distance { font-weight: bold }
  .caption, .leg { fill: #555 }
  .place { fill: #0a6b35; font-weight: bold }
  .crossing { fill: #0b4f9e }
  .number { font-size: 5px; font-weight: bold }
  .sign { fill: none; stroke: #0a6b35; stroke-width: 0.5 }
  .highlight { fill: #ffe9a8 }
  .rule { stroke: #ccc; stroke-width: 0.15 }
  .cut { fill: none; stroke: #000; stroke-width: 0.2 }
  .fold { stroke: #000; stroke-width: 0.2; stroke-dasharray: 1.2 1.2 }
  .tab { fill: #ddd }
</style>
