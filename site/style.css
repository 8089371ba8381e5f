@import "stet/look";

@palette { color: #3f7d4e; gray: warm }

:root {
  --paper: #fffaef;
  --ink: #3d3230;
  --radius: 0.7rem;
  --font-heading: "Iowan Old Style", "Palatino Linotype", Palatino, Georgia, serif;
}

body {
  min-height: 100dvh;
  background: linear-gradient(
    light-dark(#dff0f2, #17232e),
    light-dark(#eef5dc, #1c2b2a) 55%,
    light-dark(#bfdc96, #24392a)
  );
}

/* The sheet is as large as will fit, with room for the header above it and the goat below. */
.studio {
  display: grid;
  grid-template:
    "header header" 3.6rem
    "aside main" auto
    / 16.5rem minmax(0, max(30rem, (100dvh - 10rem) * 1.5));
  justify-content: center;
  gap: 0 1.1rem;
  padding: 0 1rem;
  overflow-x: clip;
}

.studio > header {
  grid-area: header;
  display: flex;
  align-items: center;
  gap: 0.35rem;
}

h1 {
  margin: 0 auto 0 0;
  font-size: 1.6rem;
}

/* A swipe on the sheet never scrolls, so however low the screen is, the sheet leaves room for one. */
main {
  grid-area: main;
  justify-self: center;
  width: min(100%, max(19rem, (100svh - 5rem) * 1.5));
}

.drop-zone {
  display: block;
  padding: 0;
  border: 0;
}

.drop-zone.dropping {
  outline: 3px dashed var(--primary);
  outline-offset: 4px;
}

aside {
  grid-area: aside;
  align-self: start;
  display: grid;
  gap: 1rem;
  padding: 0.85rem;
  border-radius: 1.1rem;
  background: var(--card);
  box-shadow: 0 0 0 1px rgb(61 50 48 / 0.1), 0 10px 28px -14px rgb(30 50 20 / 0.4);
}

aside h2 {
  margin: 0;
  font-size: 1.05rem;
}

.settings {
  display: grid;
  gap: 0.5rem;
}

.settings label,
.settings > span {
  font-size: 0.85rem;
  font-weight: 500;
}

/* The goat stands on the left, in a space that's a share of the sheet's width, as the goat is. */
.pasture {
  display: flex;
  align-items: center;
  min-height: 6.2rem;
  padding-left: calc(13% + 0.6rem);
}

.speech {
  position: relative;
  margin: 0;
  padding: 0.65rem 1rem;
  border-radius: 1.1rem;
  background: var(--card);
  box-shadow: 0 3px 12px -4px rgb(30 50 20 / 0.4);
  font: 1.1rem/1.3 var(--font-heading);
}

.speech::before {
  content: "";
  position: absolute;
  top: calc(50% - 0.5rem);
  right: calc(100% - 1px);
  border: 0.5rem solid transparent;
  border-right-color: var(--card);
}

/* With a small sheet, the title would wrap beside the buttons. */
@media (max-width: 54rem), (max-height: 34rem) {
  h1 {
    font-size: 1.25rem;
  }
}

@media (max-width: 50rem) {
  .studio {
    grid-template: "header" "main" "aside" / minmax(0, 1fr);
    padding: 0 0.5rem 1rem;
  }

  .studio > header {
    flex-wrap: wrap;
    justify-content: center;
    padding-block: 0.5rem;
  }

  h1 {
    width: 100%;
    font-size: 1.5rem;
    text-align: center;
  }

  .pasture {
    align-items: start;
    min-height: 5.2rem;
    padding-block: 0.6rem;
  }

  .speech {
    font-size: 0.95rem;
  }
}

/* Seven buttons that are a finger wide only just fit across the smallest phones. */
@media (max-width: 23rem) {
  .studio > header {
    column-gap: 0;
    margin-inline: -0.25rem;
  }
}
