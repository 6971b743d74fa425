<style>
  @page { margin: 12mm; }
  body { margin: 0; color: #1c2623; font: 11pt/1.35 system-ui, sans-serif; }
  main { display: grid; grid-template-columns: repeat(auto-fill, minmax(85mm, 1fr)); gap: 6mm; }
  article { display: flex; flex-direction: column; gap: 3mm; min-height: 68mm; padding: 5mm;
    border: 2px solid #17654c; border-radius: 4mm; break-inside: avoid; overflow-wrap: anywhere; }
  header { display: flex; justify-content: space-between; gap: 4mm; font-size: 9pt; }
  header b { color: #17654c; letter-spacing: .05em; text-transform: uppercase; }
  h2 { margin: 0; font-size: 26pt; line-height: 1.1; }
  dl { display: flex; flex-wrap: wrap; gap: 2mm 6mm; margin: 0; }
  dt { color: #55635e; font-size: 7.5pt; letter-spacing: .05em; }
  dd { margin: 0; font-size: 10pt; font-weight: 600; }
  article p { margin: 0; padding-top: 3mm; border-top: 1px solid #b9c7c2; }
  article p:empty { display: none; }
  footer { margin-top: auto; color: #8a3b00; font-size: 8pt; }
  @media screen { body { margin: 8mm; } }
</style>
