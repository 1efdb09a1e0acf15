.paper { fill: #f3ecdc }
.pencil { fill: none; stroke: #33304a; stroke-linecap: round; stroke-linejoin: round }
img { display: block; width: 100%; height: 100%; pointer-events: none }
