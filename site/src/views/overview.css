h2 { margin: 0; font-size: 1.4rem; }

ol, ul { display: grid; gap: 0.5rem; margin: 0; }
ol { padding-inline-start: 1.25rem; }
ul { padding: 0; list-style: none; }
li { margin: 0; }
