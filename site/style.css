@import "stet/look";

@palette { color: #7fb4ff }

.stage { display: block; width: 720px; aspect-ratio: 1; }
