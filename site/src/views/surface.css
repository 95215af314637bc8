#market { position: relative; user-select: none; -webkit-user-select: none; outline-offset: -2px; }
.writing { touch-action: none; }

[data-grip="draw"] { cursor: crosshair; }
[data-grip="move"] { cursor: grab; }
[data-grip="stretch"] { cursor: ew-resize; }
