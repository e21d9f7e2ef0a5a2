.slip-screen { display: grid; gap: 1rem; max-width: 210mm; margin-inline: auto; padding: 1rem }
.slip { color: var(--foreground); background: var(--card); font-size: 10pt; line-height: 1.3 }
.slip h1 { margin: 0 0 5mm; font-size: 20pt }
.slip dl { display: grid; grid-template-columns: 25mm minmax(0, 1fr); gap: 2mm 4mm; align-items: baseline; margin: 0; padding-block: 4mm; border-top: 1px solid var(--border) }
.slip dt { color: var(--muted-foreground); font-weight: 400 }
.slip dd { margin: 0; overflow-wrap: anywhere }
.slip .due-back { font-weight: 700 }

@media screen {
  .slip { padding: clamp(1rem, 6vw, 15mm); border: 1px solid var(--border) }
}

/* The page has a name, so that other screens still print as they did. */
@page slip { size: A4; margin: 15mm }
@media print {
  .slip-screen { page: slip; display: block; padding: 0 }
  .slip-screen > nav { display: none }
}
