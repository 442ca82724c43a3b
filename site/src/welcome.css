.entrance { display: grid; grid-template-columns: minmax(0, 6fr) minmax(0, 5fr); min-height: 100dvh }
main { align-content: center; justify-content: center; width: min(100%, 27rem); margin: auto; padding: 1.5rem }

.stage {
  position: relative;
  isolation: isolate;
  display: grid;
  align-content: end;
  gap: 1rem;
  padding: clamp(1.5rem, 5vw, 4rem);
  overflow: hidden;
  background: #100e16;
  color: #fff;
}
h1 { font-size: clamp(1.9rem, 4vw, 3.25rem); line-height: 1.05; letter-spacing: -0.03em }
p { max-width: 32rem; font-size: 1.1rem; color: #d4d0dc }

.rig { position: absolute; inset: 0; z-index: -1; width: 100%; height: 75%; mask: linear-gradient(#000 25%, transparent 95%) }
.truss { fill: none; stroke: #494456; stroke-width: 2.5; stroke-linejoin: round }
.lamp { fill: #2c2837; color: #ffb238 }
.lamp-0, .lamp-4 { color: #5b8cff }
.lamp-1, .lamp-3 { color: #ff5fa2 }
.lens { fill: currentColor }
.beam { fill: currentColor; opacity: 0.36; mix-blend-mode: screen }

@media (width < 48rem) {
  .entrance { grid-template: auto 1fr / minmax(0, 1fr) }
  .stage { padding-top: 8rem }
  p { font-size: 0.95rem }
}
