.sheet-form { max-width: none }
.card.stack { align-content: start }
h3 { font-size: 1.2rem }
.word-field { display: grid; grid-template-columns: auto 1fr; align-items: end; gap: .75rem }
.word-field input { font-family: ui-monospace, monospace }
