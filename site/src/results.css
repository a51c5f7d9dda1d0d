.winner { justify-items: center; padding-block: 1.5rem; text-align: center }
.winner > :global(svg) { width: 2.5rem; height: 2.5rem; color: #b38b3c }
.winner h2 { font-size: 1.5rem }
.winner .row { justify-content: center; margin-top: 0.5rem }
@media print { .wall { display: none } }
