h1 { min-width: 0 }
.tools { --gap: 0.15rem }
@media print { .tools { display: none } }
