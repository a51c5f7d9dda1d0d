.page-winner { display: flex; gap: 0.5rem; align-items: center }
.page-winner > :global(svg) { flex: none; color: #b38b3c }
@media print { .wall, .panel { display: none } }
