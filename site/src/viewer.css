.viewer { width: 40rem; text-align: center; }
.picture { display: block; width: min(100%, max(100dvh - 17rem, 12rem)); height: auto; margin: 0 auto; }
h2 { margin: 0.25rem 0 0; font: 400 1.8rem/1.2 var(--font-heading); }
p { margin: 0.2rem 0 0; color: var(--gold); }
.choices { display: flex; flex-wrap: wrap; justify-content: center; gap: 0.5rem; margin-top: 1rem; }
