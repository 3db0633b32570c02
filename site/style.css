@import "stet/look";

@palette { color: #f2d488; gray: cool }

:root {
  --font-heading: "Iowan Old Style", "Palatino Linotype", Palatino, Georgia, "Liberation Serif", serif;
  --radius: 10px;
  --night: #0a141b;
  --raised: #12222a;
  --line: #273c44;
  --moon: #f3eedd;
  --mist: #a3b8b8;
  --gold: #f2d488;
}

html, body { background: var(--night); }

/* The meadow is as large a square as will fit beside the panel. */
.game {
  --side: max(18rem, min(100dvh - 2.5rem, 100vw - 29rem));
  display: grid;
  grid-template: "stage masthead" auto "stage panel" 1fr / var(--side) 24rem;
  gap: 1rem 2rem;
  justify-content: center;
  padding: max(1.25rem, (100dvh - var(--side)) / 2) 1rem 1.25rem;
  background: var(--night);
  color: var(--moon);
}

.masthead { grid-area: masthead; }
.masthead h1 { font-size: 1.75rem; font-style: italic; font-weight: 500; color: var(--gold); }
.masthead p { margin: 0; color: var(--mist); }

.stage {
  grid-area: stage;
  position: relative;
  align-self: start;
  aspect-ratio: 1;
  overflow: hidden;
  border-radius: 18px;
  box-shadow: 0 0 0 1px var(--line), 0 20px 80px #0008;
  user-select: none;
  -webkit-user-select: none;
}

.stage canvas { position: absolute; inset: 0; width: 100%; height: 100%; }

@media (max-aspect-ratio: 1 / 1), (max-width: 47rem) {
  .game {
    grid-template: "masthead" "stage" "panel" / minmax(0, max(20rem, 66svh));
    gap: 0.75rem;
    padding: 0.75rem 0.5rem 1.5rem;
  }

  .masthead h1 { font-size: 1.4rem; }
}
