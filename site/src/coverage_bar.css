.bar {
  position: relative;
  width: 100%;
  min-width: 7rem;
  height: .8rem;
  overflow: hidden;
  border-radius: 2px;
  background: var(--unquoted);
  print-color-adjust: exact;
}

.bar.large { height: 2.75rem; border-radius: 4px }
.passage { position: absolute; inset-block: 0; min-width: 2px }

.rules {
  position: absolute;
  inset: 0;
  background-image: linear-gradient(to left, var(--card) 1px, transparent 1px);
  pointer-events: none;
}

figure { display: grid; gap: .35rem; margin: 0 }
.scale { display: flex; justify-content: space-between; color: var(--muted-foreground); font-size: .8rem }
figcaption { display: flex; flex-wrap: wrap; gap: .25rem 1.25rem; color: var(--foreground); font-size: .9rem }
figcaption:empty { display: none }
.key i { display: inline-block; width: .8rem; height: .8rem; margin-inline-end: .4rem; border-radius: 2px; vertical-align: -.08rem }
