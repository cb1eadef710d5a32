form { display: flex; flex-direction: column; gap: 0.9rem; max-width: none; padding: clamp(1rem, 3vw, 1.75rem); }
form > * { margin: 0; }
ul { display: grid; gap: 0.5rem; padding: 0; outline: 0; list-style: none; }
li { display: grid; grid-template-columns: minmax(0, 1fr) minmax(0, 1.15fr) auto; gap: 0.4rem; margin: 0; }
input, select { width: 100%; min-width: 0; text-overflow: ellipsis; }
.add { align-self: start; margin-top: -0.4rem; }
.begin { width: 100%; min-height: 2.9rem; font-size: 1.05rem; }
