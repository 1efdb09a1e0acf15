h1 { display: flex; align-items: center; gap: 8px; margin: 0 auto 0 0; font-size: 1rem; line-height: 1.1; color: var(--wide) }
h1 span { color: var(--foreground) }

@media (max-width: 560px) {
  h1 { flex-basis: 100%; padding: 6px 0 }
}
