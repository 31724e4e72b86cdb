@import "stet/look";

@palette { color: #0f6f68; gray: warm }

/* Gold is always the bank, teal is money on its way up, and hatching is a debt that goes unpaid. */
:root {
  --font-heading: "Iowan Old Style", "Palatino Linotype", Charter, Georgia, "Liberation Serif", serif;
  --paper: light-dark(#f6f2ea, #151412);
  --line: light-dark(#ddd6c8, #3b3833);
  --soft-ink: light-dark(#524c42, #cfc8bb);
  --flow: light-dark(#0f766e, #4fd1c0);
  --bank: light-dark(#c98a0b, #e9b444);
  --bank-ink: light-dark(#875a00, #f2c666);
  --bank-wash: light-dark(#fbdf9a, #5c4410);
  --paid-wash: light-dark(#e6ebe9, #2e3836);
  --loss: light-dark(#b3372b, #ff9a8c);
  --loss-wash: light-dark(#f6d5cf, #4d2722);
  --hatch: repeating-linear-gradient(135deg, var(--loss-wash) 0 2px, transparent 2px 7px);
  --lift: 0 1px 2px rgb(60 45 20 / 6%), 0 6px 18px -8px rgb(60 45 20 / 16%);
}

html,
body {
  background: var(--paper);
  font-variant-numeric: tabular-nums;
}

.tint-0 { --tint: #5b84c4 }
.tint-1 { --tint: #cc6c96 }
.tint-2 { --tint: #d9714e }
.tint-3 { --tint: #5fa777 }
.tint-4 { --tint: #9573bd }
.tint-5 { --tint: #45a5b8 }
.tint-6 { --tint: #8f8f55 }
.tint-7 { --tint: #7d8794 }
.tint-8 { --tint: light-dark(#a3cc29, #b5e034) }
.tint-9 { --tint: light-dark(#3d35c9, #5c4dff) }
.tint-10 { --tint: light-dark(#7a4423, #e6c3a1) }
.tint-11 { --tint: light-dark(#d62bd6, #e83be8) }

.swatch {
  flex: none;
  display: inline-block;
  width: 0.65rem;
  height: 0.65rem;
  border-radius: 0.2rem;
  background: var(--tint);
}

.page {
  max-width: 104rem;
  margin-inline: auto;
  padding: 1rem clamp(0.75rem, 2vw, 2rem) 3rem;
}

.masthead {
  display: flex;
  flex-wrap: wrap;
  align-items: center;
  justify-content: space-between;
  gap: 0.5rem 1.5rem;
}

.masthead h1 {
  font-size: 1.9rem;
  letter-spacing: -0.01em;
}

.desk {
  display: grid;
  grid-template-columns: minmax(0, 1fr) clamp(21rem, 29vw, 28rem);
  align-items: start;
  gap: 1.25rem;
  margin-top: 0.75rem;
}

/* The chart stays in view beside a tall tree, and beside the payments. */
.desk > aside {
  position: sticky;
  top: 0.75rem;
  grid-area: 1 / 2 / span 2;
  display: grid;
  grid-template-columns: minmax(0, 1fr);
  gap: 1rem;
}

/* So whatever the window has no room for has to scroll. The padding is for the panels' shadows. */
@media screen and (width > 60rem) {
  .desk > aside {
    max-height: calc(100dvh - 1.5rem);
    margin-inline: -0.5rem;
    padding: 0 0.5rem 0.75rem;
    overflow-y: auto;
    scrollbar-width: thin;
  }

  .widened .desk > aside {
    max-height: calc(100dvh - 5rem);
  }
}

.above-tree {
  display: grid;
  grid-template-columns: minmax(0, 1fr) auto;
  align-items: center;
  gap: 0.5rem;
}

/* A widened tree takes both columns. The chart goes below it, and the dock needs room. */
@media (width > 60rem) {
  html:has(.page.widened) {
    scroll-padding-bottom: 4rem;
  }

  .page.widened {
    padding-bottom: 5rem;
  }

  .widened .stage {
    grid-column: 1 / -1;
  }

  .widened .desk > aside {
    grid-area: 2 / 2;
  }
}

.unreadable {
  margin-bottom: 0.5rem;
}

/* A message can quote a name or a key that has no spaces. */
.toast {
  overflow-wrap: anywhere;
}

.panel {
  padding: 0.9rem 1rem;
  border: 1px solid var(--line);
  border-radius: 0.9rem;
  background: var(--card);
  box-shadow: var(--lift);
}

@media (width <= 60rem) {
  html {
    scroll-padding-bottom: 4rem;
  }

  .page {
    padding-bottom: 5rem;
  }

  .desk {
    grid-template-columns: minmax(0, 1fr);
  }

  /* The tree already has the whole width. */
  .above-tree {
    display: block;
  }

  .above-tree .width {
    display: none;
  }

  .desk > aside {
    position: static;
    grid-area: auto;
    grid-template-columns: repeat(auto-fit, minmax(min(20rem, 100%), 1fr));
    align-items: start;
  }
}
