.names { display: flex; flex-wrap: wrap; gap: 6px }
.names button { max-width: 100%; overflow: hidden; border-radius: 99px; color: var(--subject) }
.names [aria-pressed="true"] { color: white; background: var(--subject-line) }
.fields.area { grid-template-columns: repeat(4, 1fr) }
.row, p { margin: 6px 0 0 }
