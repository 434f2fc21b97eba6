@import "stet/look";

@palette { color: #e2b54f; gray: cool }

:root { --bench: #0a0f12; --gold: #edc565; --good: #6fdca4; --bad: #ff7b7b; --font-size: 14px; }

.app { display: flex; flex-direction: column; height: 100dvh; }
.app > main { flex: 1; min-height: 0; display: grid; }
