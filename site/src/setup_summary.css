.word-list { font: 1.15rem/1.6 var(--font-type); word-spacing: 0.35em }
