.refusals { display: grid; gap: 0.4rem; }
p { display: flex; align-items: center; justify-content: space-between; gap: 0.6rem; }

/* It comes as a field is left, so it mustn't move what's being clicked, or take the click. */
.floating {
  position: fixed;
  inset: auto 1rem 1rem auto;
  z-index: 10;
  width: min(28rem, 100vw - 2rem);
  pointer-events: none;
}

.floating :global(button) { pointer-events: auto; }

@media print { .refusals { display: none; } }
