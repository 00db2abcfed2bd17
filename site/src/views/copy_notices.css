#copies { display: grid; gap: 0.5rem; outline: none; }
#copies:not(:has(section)) { display: none; }

header { display: flex; flex-wrap: wrap; align-items: baseline; gap: 0 1rem; }
header .link { font-size: 0.8125rem; }

.stale {
  display: grid;
  gap: 0.5rem;
  border-color: var(--may-contain);
  border-inline-start-width: 4px;
}

h3, p, dl, dd { margin: 0; }
dl { display: grid; gap: 0.375rem; }
dl > div { display: flex; flex-wrap: wrap; align-items: baseline; gap: 0 1rem; }
dt { width: 11rem; color: inherit; font-weight: 600; }
dd { flex: 1 1 16rem; }

@media print {
  #copies { display: none; }
}
