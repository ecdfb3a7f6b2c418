@import "stet/look";

@palette { color: #c2402b; gray: warm }

.board { width: 700px; }
canvas { display: block; width: 100%; aspect-ratio: 1; }
