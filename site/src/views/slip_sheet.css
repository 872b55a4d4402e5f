header { margin: 1.75rem 0; }
.row { margin-top: 1.25rem; }
.slips { margin: 0; padding: 0; list-style: none; }

/* An inline block is moved to the next page whole, even by a browser that would split a grid. */
li {
  display: inline-block;
  box-sizing: border-box;
  width: 44mm;
  margin: 0 2mm 2mm 0;
  padding: 1.5mm 2mm;
  border: 0.25mm solid var(--ink);
  background: var(--bright-paper);
  font: 8pt/1.25 var(--font-heading);
  vertical-align: top;
  overflow-wrap: anywhere;
  break-inside: avoid;
}

li > * { display: block; }
i { font-size: 10pt; }
small { margin-top: 1mm; color: inherit; font: 7pt/1.2 var(--font-sans); }

@media print {
  header { display: none; }
  li { background: none; }
}
