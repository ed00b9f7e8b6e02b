<!doctype html>
<meta charset="utf-8">
<title>Pedigree labels</title>
<style>
  @page { size: A4; margin: 12mm }
  body { font: 9pt/1.35 Georgia, serif }
  h1 { font-size: 11pt; break-after: avoid }
  section { display: grid; grid-template-columns: repeat(auto-fill, 88mm); gap: 3mm }
  article { border: 0.2mm dashed #777; padding: 3mm; break-inside: avoid; overflow-wrap: anywhere }
  h2 { font-size: 12pt; margin: 0 }
  p { margin: 1mm 0 0 }
  .ancestry { font-style: italic }
</style>


