.stage { position: relative; flex: 1; overflow: hidden; container-type: size; background: var(--well); user-select: none }
.stage :global(#stage) { display: block; width: 100%; height: 100%; touch-action: none; outline: none }

@media (max-width: 860px) {
  .stage { flex: none; height: 72vw }
}
