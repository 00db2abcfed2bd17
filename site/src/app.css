.app { display: flex; flex-direction: column; height: 100dvh; }

main { flex: 1; min-height: 0; }

.panel { position: relative; height: 100%; margin: 0; padding: 0; overflow-y: auto; }

@media print {
  .app { display: block; height: auto; }
  .panel { height: auto; overflow: visible; }
}
