.wood { fill: #7b482d }
.yours { fill: #35c8ff; stroke: #1c0f09; stroke-width: 1.5 }
