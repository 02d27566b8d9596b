.meter {
  display: flex;
  align-items: end;
  min-width: 0;
  height: 100%;
  padding: 0 0.2rem;
  border-radius: 0;
  color: var(--ink);
  font-size: 0.65rem;
  white-space: nowrap;
  overflow: hidden;
}

.meter + .meter { border-inline-start: 1px dotted #5b3a1e66 }
.meter:hover { background: #ffffff38 }
.ends { display: flex; justify-content: space-between; gap: 0.5rem; margin-top: -0.4rem; text-align: center }
.ends span { flex: none }

/* On a phone, a crack's two choices go below its name and its button. */
@media (max-width: 28rem) {
  .entries li { display: grid; grid-template-columns: repeat(2, minmax(0, 1fr)); gap: 0 0.65rem }
  .entries select { width: 100% }
  .entries button { grid-area: 1 / 2; justify-self: end }
}
