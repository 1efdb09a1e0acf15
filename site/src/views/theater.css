.theater { width: min(96vw, (100dvh - 180px) * 2.35); max-width: none; padding: 6px }
.controls { --gap: 4px; padding: 0 10px 6px }
input { flex: 1 1 10rem; width: auto }
