.meter {
  display: flex;
  align-items: end;
  min-width: 0;
  height: 100%;
  padding: 0 0.2rem;
  border-radius: 0;
  color: var(--ink);
  font-size: 0.65rem;
  white-space: nowrap;
  overflow: hidden;
}

.meter + .meter { border-inline-start: 1px dotted #5b3a1e66 }
.meter:hover { background: #ffffff38 }
.ends { display: flex; justify-content: space-between; margin-top: -0.4rem }
