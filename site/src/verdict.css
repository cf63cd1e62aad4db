.verdict { display: grid; gap: 0.5rem; outline: none; animation: appear 0.6s; }
h3 { margin: 0; font: italic 400 1.8rem/1.1 var(--font-heading); }
.grade-flawless h3 { color: var(--gold); }
p { margin: 0 var(--take-back-room) 0.3rem 0; color: var(--soft); }
.aid { margin: -0.8rem 0 0; }
.unaided { color: var(--gold); }

.choices { display: grid; grid-template-columns: 1fr 1fr; gap: 0.5rem; }
.choices > button { min-height: 2.75rem; }
small { color: var(--soft); text-align: center; }
.unstored { color: var(--alarm); }

.tie { display: grid; grid-template-columns: 1fr 1fr; align-items: center; gap: 0.5rem; }
.tie small { line-height: 1.25; text-wrap: balance; }

@keyframes appear { from { opacity: 0; } }
