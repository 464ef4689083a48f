@import "stet/look";

@palette { color: #8fd96c }

body { margin: 0; overflow: hidden; background: #07110e; }

canvas { position: fixed; inset: 0; width: 100%; height: 100%; touch-action: none; outline: none; cursor: pointer; }
#steps { position: fixed; }
