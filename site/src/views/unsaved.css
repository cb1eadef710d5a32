.unsaved { flex-basis: 100%; margin: 0.75rem 0 0; }
.unsaved p { margin: 0; }
