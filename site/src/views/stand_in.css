.paper { fill: #f3ecdc }
.pencil { fill: none; stroke: #33304a; stroke-linecap: round; stroke-linejoin: round }
