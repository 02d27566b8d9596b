.masthead {
  position: relative;
  display: flex;
  flex-wrap: wrap;
  align-items: center;
  gap: 0.4rem 1.5rem;
  padding: 0.6rem 1.5rem;
  background: var(--mud);
  color: #fbeedb;
}

/* Its lower edge is scalloped like a parapet. */
.masthead::after {
  content: "";
  position: absolute;
  inset: 100% 0 auto;
  height: 6px;
  background: radial-gradient(7px 6px at 50% 100%, transparent 95%, var(--mud)) 0 / 22px 6px;
}

h1 { display: flex; align-items: center; gap: 0.6rem; font-size: 1.35rem; letter-spacing: 0; color: inherit }
h1 svg { width: 1.8rem; height: 1.8rem; fill: #e9c898 }

.screens { gap: 0.2rem; margin: 0; border: 0; box-shadow: none }
.screens :global([role="tab"]) { margin: 0; padding: 0.3rem 1rem; min-height: 2.2rem; border: 0; border-radius: 2rem; color: inherit; box-shadow: none }
.screens :global([aria-selected="true"]) { background: #fbeedb; color: #3a2414 }
.screen { margin: 0; padding: 0 }

.actions { display: flex; gap: 0.2rem; margin-inline-start: auto }
.actions > :global(button) { color: inherit }
.actions > :global(button):is(:hover, [aria-expanded="true"]) { background: #ffffff22 }

main { max-width: 96rem; margin-inline: auto; padding: 1.4rem 1.5rem; outline: none }
.survey { display: grid; grid-template-columns: minmax(0, 1fr); gap: 1.5rem; align-items: start }

@media (min-width: 56rem) {
  .survey { grid-template-columns: minmax(0, 1fr) clamp(24rem, 35vw, 31rem) }
}

@media print {
  .masthead { display: none }
}

@media (max-width: 40rem) {
  .masthead, main { padding-inline: 0.75rem }
}
