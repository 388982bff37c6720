@import "stet/look";

@palette { color: #17608f; gray: cool }

/* Each family of defects has a bright color for the drawing, and one that can be read as text. */
.family-gap, .leaky { --bright: #ff625c; --ink: light-dark(#c0271f, #ff8b86) }
.family-seam { --bright: #22d3ee; --ink: light-dark(#08738a, #5ee0f3) }
.family-facing, .flawed { --bright: #ffbe3c; --ink: light-dark(#935b00, #ffca61) }
.family-excess { --bright: #c084fc; --ink: light-dark(#7b35c4, #d2a8fd) }
.family-unread { --bright: #b4bfcc; --ink: light-dark(#4c5866, #b4bfcc) }
.family-note, .watertight { --bright: #4ade9a; --ink: light-dark(#12754a, #6ee7ae) }
.family-chosen { --bright: #6cb8ff; --ink: var(--primary-text) }

/* These are for what Mend does to a face or a line. */
.mark-new { --bright: #6ee096; --ink: light-dark(#12754a, #6ee7ae) }
.mark-changed { --bright: #ff9ccb; --ink: light-dark(#b0246b, #ff9ccb) }
.mark-removed, .mark-kept { --bright: #8b98a8; --ink: light-dark(#4c5866, #b4bfcc) }

h1, h2, p { margin: 0 }
.app { display: flex; flex-direction: column; min-height: 100dvh }

.app.dropping::after {
  content: "Drop it to check it";
  position: fixed;
  inset: 0;
  z-index: 10;
  display: grid;
  place-items: center;
  outline: 3px dashed;
  outline-offset: -1.5rem;
  color: white;
  background: #0e2238dd;
  font-size: 2rem;
  pointer-events: none;
}

/* A defect's number looks the same wherever it is. */
.pin {
  display: inline-grid;
  place-items: center;
  min-width: 1.5rem;
  height: 1.5rem;
  padding: 0 0.3rem;
  border-radius: 1rem;
  color: #0e2238;
  background: var(--bright);
  font: 700 0.8rem var(--font-sans);
}

/* The drawing is dark in both themes, like a blueprint. */
.stage {
  position: sticky;
  top: 0;
  z-index: 3;
  height: 44dvh;
  overflow: clip;
  background: radial-gradient(ellipse at 50% 42%, #21466b, #0e2238 85%);
}

.drawing { cursor: grab; touch-action: none; user-select: none; outline-offset: -3px }
.drawing:active { cursor: grabbing }
.drawing, .drawing > * { position: absolute; inset: 0; width: 100%; height: 100% }
.drawing path { fill: none; stroke-linecap: round }
.plain-edges .in-front { stroke: #1a3049; stroke-width: 1.2 }
.plain-edges .behind { stroke: #1a304966; stroke-dasharray: 2 4 }
.ground { stroke: #9fc8f01f }
.lit-edges { stroke: white; stroke-width: 2.5 }
.lit-edges.halo .in-front { stroke-width: 7 }
.lit-edges .behind { stroke-width: 1.5; stroke-dasharray: 3 5 }
.faulty-edges { stroke: var(--bright); stroke-width: 3.5 }
.faulty-edges .behind { stroke-width: 1.75; stroke-dasharray: 3 5 }

@media screen and (width >= 64rem) {
  .app { height: 100dvh }
  main { flex: 1; min-height: 0 }
  .stage { position: relative; z-index: 0; height: 100% }
}
