.findings ul { margin: 0; padding: 0 }
.findings li { display: inline }
.findings li:not(:last-child)::after { content: " · " }
