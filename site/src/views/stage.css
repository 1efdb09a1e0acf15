.stage { position: relative; flex: 1; overflow: hidden; container-type: size; background: var(--well); user-select: none }
.stage :global(#stage) { display: block; width: 100%; height: 100%; touch-action: none; outline: none }

/* These buttons sit beside the tabs, since on the stage they could cover a frame's handle. */
.magnifier { position: absolute; top: 0; right: 0; width: 130px; height: 44px }

@media (max-width: 860px) {
  .stage { flex: none; height: 64vw }
}
