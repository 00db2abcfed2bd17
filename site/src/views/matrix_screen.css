.matrix-screen { display: grid; grid-template: minmax(0, 1fr) / minmax(0, 1fr) 24rem; height: 100%; }
