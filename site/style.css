@import "stet/look";

@palette { color: #e9a820; gray: warm; buttons: ink }

/* The page fills the window, with the square as large as will fit beside the work order. */
.app {
  --panel-width: 19rem;
  --picture-ratio: calc(1056 / 656);
  display: grid;
  grid-template-rows: auto minmax(0, 1fr);
  gap: 0.75rem;
  min-height: 100dvh;
  padding: 0.75rem 1.25rem 1rem;
}

.app > header {
  display: flex;
  flex-wrap: wrap;
  align-items: center;
  justify-content: space-between;
  gap: 0.5rem 1.5rem;
}

main {
  display: grid;
  grid-template-columns: minmax(0, calc((100dvh - 9rem) * var(--picture-ratio))) var(--panel-width);
  justify-content: center;
  align-items: start;
  gap: 1.25rem;
}

#board {
  display: block;
  width: 100%;
  aspect-ratio: var(--picture-ratio);
  border-radius: 14px;
}
