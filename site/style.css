@import "stet/look";
@palette { color: #4fe0c8; gray: cool }

html, body { height: 100%; overflow: hidden; background: #08142b; }
main { display: grid; height: 100dvh; }

/* The map */

.map { position: relative; overflow: hidden; min-height: 0; }
.map canvas { position: absolute; inset: 0; width: 100%; height: 100%; touch-action: none; }
.no-gpu { position: absolute; inset: 45% 1rem auto; text-align: center; }

.district {
  position: absolute;
  translate: -50% -50%;
  font-size: 0.68rem;
  font-weight: 600;
  letter-spacing: 0.22em;
  text-transform: uppercase;
  white-space: nowrap;
  color: #d9dff5c0;
  text-shadow: 0 0 4px #0b0e1c, 0 0 4px #0b0e1c, 0 0 10px #0b0e1c;
  pointer-events: none;
  user-select: none;
}
